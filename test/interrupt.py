#!/usr/bin/env python3
"""Has the built program, $PROGRAM, interrupt a worker in each way that it can, while another program
is testing the worker's one finding. That test has to get no signal until it's killed along with its
worker, and the finding has to be in the end result. It starts in an empty folder."""
import itertools
import os
import signal
import subprocess
import time
from concurrent.futures import ThreadPoolExecutor
from pathlib import Path

from helpers import PROGRAM, nogaps, wait_for

WORKER = """
trap 'stop=1' TERM
for n in $(seq $1 $2); do
  if $SHIELD sh check.sh $n; then echo "found $n"; fi
  echo "done $n"
  [ -z "$stop" ] || exit
done
"""

SUSPENDED_WORKER = """
trap 'echo "found $1"' TERM
[ $1 = 1 ] && kill -STOP $$
echo "done $2"
"""

# Only 3 is a finding. Its first test goes on until it's released.
CHECK = """
[ $1 = 3 ] || exit 1
trap 'touch disturbed; exit 1' TERM INT HUP QUIT
if ! ln -s $$ testing; then touch repeated; exit 0; fi
for _ in $(seq 1200); do [ -e released ] || sleep 0.05; done
"""

# These are what her command does. Only the first has the worker get the signal.
LAUNCHERS = ['exec sh w.sh "$@"', 'sh w.sh "$@"; exit', 'setsid sh w.sh "$@" | cat']

# The test is in the worker's process group, or in one of its own.
SHIELDS = ["", "setsid"]

INTERRUPTIONS = ["split", "stop", "pause", "SIGTERM", "SIGINT", "SIGHUP", "SIGKILL"]


def is_gone(pid):
    try:
        return "\nState:\tZ" in Path(f"/proc/{pid}/status").read_text()
    except (FileNotFoundError, ProcessLookupError):
        return True


def complete_with_one_finding(last):
    return (f"findings: 1\nnumbers: {last} = {last} searched + 0 given up + 0 to do\n"
            f"Complete: searched 1 to {last} with no gaps.\n")


def check(folder, interruption, launcher, shield, outlasts_grace):
    def launch(*arguments):
        return subprocess.Popen(
            [PROGRAM, *arguments], cwd=folder, env={**os.environ, "SHIELD": shield}, text=True,
            stdout=subprocess.PIPE, stderr=subprocess.DEVNULL, start_new_session=True)

    def output(*arguments):
        return launch(*arguments).communicate(timeout=60)[0]

    folder.mkdir()
    (folder / "w.sh").write_text(WORKER)
    (folder / "check.sh").write_text(CHECK)
    output("init", "h", "1", "9", "--", "sh", "-c", launcher, "sh")
    options = ["--workers=1", "--grace=100ms" if outlasts_grace else "--grace=10m"]
    if interruption == "split":
        options += ["--piece-time=200ms", "--patience=1s"]

    run = launch("run", "h", *options)
    try:
        wait_for((folder / "testing").is_symlink)
        test = os.readlink(folder / "testing")
        if interruption.startswith("SIG"):
            os.killpg(run.pid, signal.Signals[interruption])
        elif interruption != "split":
            launch(interruption, "h")

        survives = launcher == LAUNCHERS[0] and not outlasts_grace and interruption != "SIGKILL"
        if survives:
            wait_for(lambda: is_gone(test) or "told to surrender" in output("status", "h"))
            time.sleep(0.2)  # A signal has this long to arrive.
            (folder / "released").touch()

        wait_for(lambda: is_gone(test))
        if interruption == "pause":
            output("resume", "h")
        printed = run.communicate(timeout=60)[0]
    finally:
        run.kill()

    if interruption == "split":
        assert (run.returncode, printed) == (0, complete_with_one_finding(9)), printed
    result = output("run", "h", "--workers=1")
    assert result == complete_with_one_finding(9), result
    assert not (folder / "disturbed").exists(), "the test got a signal"
    assert (folder / "repeated").exists() != survives, "only a test that's killed is run again"


def check_one_run(folder, last, launcher, *options):
    nogaps("init", folder, 1, last, "--", "sh", "-c", launcher, "sh", check=True)
    result = nogaps("run", folder, "--workers=1", *options, check=True)
    assert result.stdout == complete_with_one_finding(last), result


cases = list(itertools.product(INTERRUPTIONS, LAUNCHERS, SHIELDS, [False, True]))
with ThreadPoolExecutor(4) as pool:
    runs = [pool.submit(check, Path(str(at)), *case) for at, case in enumerate(cases)]

failures = [f"{case}: {run.exception()!r}" for case, run in zip(cases, runs) if run.exception()]
assert not failures, "\n".join([f"{len(failures)} of {len(cases)} failed", *failures])

# This test is slow every time, so it's cut short until its number is tried alone: by the end of the
# grace, or by a wrapper that dies of the signal.
Path("w.sh").write_text(WORKER)
Path("check.sh").write_text("[ $1 = 3 ] && sleep 1")
check_one_run("no-grace", 10, LAUNCHERS[0], "--piece-time=100ms", "--grace=100ms")
check_one_run("wrapped", 10, LAUNCHERS[1], "--piece-time=100ms")

# A worker that's suspended is woken to answer.
check_one_run("suspended", 2, SUSPENDED_WORKER, "--patience=1s", "--grace=10m")
