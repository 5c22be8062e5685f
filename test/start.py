#!/usr/bin/env python3
"""Has the built program, $PROGRAM, start a daemon for each way that a worker can begin, and checks
what `start` says. It starts in an empty folder."""
import os
import subprocess

VAST = 10**4000  # It takes far more than two seconds to try all of this.


def nogaps(*arguments):
    command = [os.environ["PROGRAM"], *map(str, arguments)]
    return subprocess.run(command, capture_output=True, text=True, timeout=60)


def start(folder, last, worker):
    assert nogaps("init", folder, 1, last, "--", "sh", "-c", worker, "sh").returncode == 0
    try:
        return nogaps("start", folder, "--workers=2")
    finally:
        nogaps("stop", folder)


def check_started(folder, last, worker, warns):
    result = start(folder, last, worker)
    assert result.returncode == 0 and result.stdout.startswith("started as process"), result
    assert (f"{folder}/log" in result.stderr) if warns else (result.stderr == ""), result


check_started("syntax-error", VAST, "if", warns=True)
