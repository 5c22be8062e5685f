#!/usr/bin/env python3
"""Has the built program, $PROGRAM, interrupt a worker in each way that it can, while another program
is testing the worker's one finding. That test has to get no signal until it's killed along with its
worker, and the finding has to be in the end result. It starts in an empty folder."""
import itertools
import os
import signal
import subprocess
import time
from concurrent.futures import ThreadPoolExecutor
from pathlib import Path

from helpers import PROGRAM, wait_for

WORKER = """
trap 'stop=1' TERM
for n in $(seq $1 $2); do
  if $SHIELD sh check.sh $n; then echo "found $n"; fi
  echo "done $n"
  [ -z "$stop" ] || exit
done
"""

# Only 3 is a finding. Its first test goes on until it's released.
CHECK = """
[ $1 = 3 ] || exit 1
trap 'touch disturbed; exit 1' TERM INT HUP QUIT
if ! ln -s $$ testing; then touch repeated; exit 0; fi
for _ in $(seq 1200); do [ -e released ] || sleep 0.05; done
"""

# These are what her command does. Only the first has the worker get the signal.
LAUNCHERS = ['exec sh w.sh "$@"', 'sh w.sh "$@"; exit', 'setsid sh w.sh "$@" | cat']

# The test is in the worker's process group, or in one of its own.
SHIELDS = ["", "setsid"]

INTERRUPTIONS = ["split", "stop", "pause", "SIGTERM", "SIGINT", "SIGHUP", "SIGKILL"]


def is_gone(pid):
    try:
        return "\nState:\tZ" in Path(f"/proc/{pid}/status").read_text()
    except (FileNotFoundError, ProcessLookupError):
        return True


def check(folder, interruption, launcher, shield, outlasts_grace):
    def launch(*arguments):
        return subprocess.Popen(
            [PROGRAM, *arguments], cwd=folder, env={**os.environ, "SHIELD": shield}, text=True,
            stdout=subprocess.PIPE, stderr=subprocess.DEVNULL, start_new_session=True)

    def output(*arguments):
        return launch(*arguments).communicate(timeout=60)[0]

    folder.mkdir()
    (folder / "w.sh").write_text(WORKER)
    (folder / "check.sh").write_text(CHECK)
    output("init", "h", "1", "9", "--", "sh", "-c", launcher, "sh")
    options = ["--workers=1", "--grace=100ms" if outlasts_grace else "--grace=10m"]
    if interruption == "split":
        options += ["--piece-time=200ms", "--patience=1s"]

    run = launch("run", "h", *options)
    try:
        wait_for((folder / "testing").is_symlink)
        test = os.readlink(folder / "testing")
        if interruption.startswith("SIG"):
            os.killpg(run.pid, signal.Signals[interruption])
        elif interruption != "split":
            launch(interruption, "h")

        survives = launcher == LAUNCHERS[0] and not outlasts_grace and interruption != "SIGKILL"
        if survives:
            wait_for(lambda: is_gone(test) or "told to surrender" in output("status", "h"))
            time.sleep(0.2)  # A signal has this long to arrive.
            (folder / "released").touch()

        wait_for(lambda: is_gone(test))
        if interruption == "pause":
            output("resume", "h")
        run.wait(timeout=60)
    finally:
        run.kill()

    result = output("run", "h", "--workers=1")
    assert result.startswith("findings: 1\nnumbers: 9 = 9 searched"), result
    assert not (folder / "disturbed").exists(), "the test got a signal"
    assert (folder / "repeated").exists() != survives, "only a test that's killed is run again"


cases = list(itertools.product(INTERRUPTIONS, LAUNCHERS, SHIELDS, [False, True]))
with ThreadPoolExecutor(4) as pool:
    runs = [pool.submit(check, Path(str(at)), *case) for at, case in enumerate(cases)]

failures = [f"{case}: {run.exception()!r}" for case, run in zip(cases, runs) if run.exception()]
assert not failures, "\n".join([f"{len(failures)} of {len(cases)} failed", *failures])
