#!/usr/bin/env python3
"""Has the built program, $PROGRAM, start a daemon for each way that a worker can begin, and checks
what `start` says. It starts in an empty folder."""
from helpers import nogaps

VAST = 10**4000  # It takes far more than two seconds to try all of this.


def start(folder, last, worker):
    nogaps("init", folder, 1, last, "--", "sh", "-c", worker, "sh", check=True)
    try:
        return nogaps("start", folder, "--workers=2")
    finally:
        nogaps("stop", folder)


def check_started(folder, last, worker, warns):
    result = start(folder, last, worker)
    assert result.returncode == 0 and result.stdout.startswith("started as process"), result
    assert (f"{folder}/log" in result.stderr) if warns else (result.stderr == ""), result


check_started("syntax-error", VAST, "if", warns=True)
check_started("dies-later", VAST, "sleep 0.2; exit 1", warns=True)
check_started("says-nothing", VAST, "exit 0", warns=True)
check_started("garbles", VAST, "echo hello; sleep 60", warns=True)
check_started("only-finds", VAST, "echo found $1", warns=True)
check_started("one-dies", VAST, "[ $1 = 1 ] && sleep 60", warns=True)
check_started("slow", VAST, "sleep 60", warns=False)
check_started("keeps-going", VAST, "echo done $1; sleep 60", warns=False)
check_started("deadly-first", VAST, "[ $1 != 1 ] && echo done $1 && sleep 60", warns=False)
check_started("soon-over", 1, "sleep 1; echo done $2", warns=False)

# If the daemon has tried everything and failed meanwhile, `start` fails too.
for folder, worker in [("fails-at-once", "exit 1"), ("fails-later", "sleep 0.05; exit 1")]:
    result = start(folder, 1, worker)
    assert result.returncode == 1 and result.stdout == "", result
    assert "no worker has confirmed" in result.stderr and f"{folder}/log" in result.stderr, result


def check_revised(folder, last, worker, warns):
    """Version 1 searches 1 and gives up the rest, which version 2 then tries again."""
    nogaps("init", folder, 1, last, "--", "sh", "-c", ONLY_FIRST, "sh")
    assert nogaps("run", folder).returncode == 3
    nogaps("revise", folder, "--", "sh", "-c", worker, "sh", check=True)
    result = nogaps("start", folder, "--retry")
    nogaps("stop", folder)
    assert (f"{folder}/log" in result.stderr) if warns else (result.stderr == ""), result


ONLY_FIRST = "[ $1 = 1 ] && echo done 1"
check_revised("revised-syntax-error", 9, "if", warns=True)
check_revised("revised-works", 9, "echo done $1; sleep 60", warns=False)
check_revised("revised-only-trials", 10**6, ONLY_FIRST, warns=True)

# This daemon is likely to have ended before `start` has asked it anything.
check_revised("revised-soon-over", 2, ONLY_FIRST, warns=True)
