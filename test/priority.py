#!/usr/bin/env python3
"""Has the built program, $PROGRAM, search on one CPU beside other work, which has to get nearly all
of it. However the search is launched, only its own processes may lose priority. It starts in an
empty folder."""
import itertools
import os
import shutil
import signal
import subprocess
import time
from concurrent.futures import ThreadPoolExecutor
from pathlib import Path

from helpers import PROGRAM, nogaps, wait_for

# Each notes its process, and then keeps a CPU busy or sleeps, for a minute or two at most.
NOTE = "echo $$ > $0.new; mv $0.new $0.pid"
WORKER = f"ulimit -t 60; {NOTE}; while :; do :; done"
SLEEPER = f"{NOTE}; exec sleep 120"

# Linux makes users take turns to change a session's priority, unless they have this capability.
CAN_DROP = os.getuid() == 0 and shutil.which("setpriv")
UNPRIVILEGED = "setpriv --bounding-set=-sys_admin" if CAN_DROP else ""


def take_worker(folder):
    """Waits for a worker to start, and returns its process."""
    note = Path(f"{folder}.pid")
    wait_for(note.exists)
    pid = int(note.read_text())
    note.unlink()
    return pid


def cpu_time(pid):
    fields = Path(f"/proc/{pid}/stat").read_text().rpartition(")")[2].split()
    return (int(fields[11]) + int(fields[12])) / os.sysconf("SC_CLK_TCK")


def check_share():
    """Other tests may be using the CPU too, so this compares the loop with just the worker."""
    nogaps("init", "shared", "1", "9", "--", "sh", "-c", WORKER, "shared", check=True)
    nogaps("start", "shared", "--workers=1", check=True)
    loop = subprocess.Popen(["sh", "-c", WORKER, "loop"], start_new_session=True)
    try:
        worker = take_worker("shared")
        for pid in [worker, loop.pid]:
            os.sched_setaffinity(pid, [min(os.sched_getaffinity(0))])
        loop_before, worker_before = cpu_time(loop.pid), cpu_time(worker)
        while (hers := cpu_time(loop.pid) - loop_before) < 2:
            time.sleep(0.1)
        share = hers / (hers + cpu_time(worker) - worker_before)
        assert share > 0.9, f"her work got {share:.0%} of the CPU"
        nogaps("status", "shared", check=True)
    finally:
        loop.kill()
        nogaps("stop", "shared", check=True)


def niceness(pid):
    """Returns the process's own, and its session's. The session that the system boots in has none,
    and this script may be run in that one."""
    group = Path(f"/proc/{pid}/autogroup").read_text().split()
    return os.getpriority(os.PRIO_PROCESS, pid), int(group[-1]) if group else None


def check_launch(folder, command, launcher, is_interrupted=False):
    """A shell in a session of its own has another job, and launches the search."""
    nogaps("init", folder, "1", "9", "--", "sh", "-c", SLEEPER, folder, check=True)
    script = f'sleep 120 >&- & echo $!; {launcher} "$0" {command} {folder} --workers=1; :'
    shell = subprocess.Popen(
        ["sh", "-c", script, PROGRAM], stdout=subprocess.PIPE, start_new_session=True)
    job = int(shell.stdout.readline())
    try:
        first = take_worker(folder)
        if is_interrupted:
            os.killpg(shell.pid, signal.SIGINT)
        if command == "start":
            shell.stdout.read()  # This ends when `start` does.
        seen = [niceness(first)]
        nogaps("pause", folder, check=True)
        while Path(f"/proc/{first}").exists():
            time.sleep(0.05)
        nogaps("resume", folder, check=True)
        seen.append(niceness(take_worker(folder)))

        assert seen == [(19, 19 if command == "start" else 0)] * 2, (command, launcher, seen)
        assert niceness(job) == (USUAL[0], 0), (command, launcher)
        assert niceness(os.getpid()) == USUAL, (command, launcher)
    finally:
        os.kill(job, 9)
        nogaps("stop", folder, check=True)


# Without this file, Linux doesn't group processes by session.
if Path("/proc/self/autogroup").exists():
    USUAL = niceness(os.getpid())
    launchers = ["", "exec", "setsid -w", UNPRIVILEGED, f"exec {UNPRIVILEGED}"]
    cases = list(itertools.product(["start", "run"], launchers))
    cases.append(("start", "exec", True))  # She presses Ctrl-C while it waits for a number.
    with ThreadPoolExecutor(len(cases)) as pool:
        list(pool.map(lambda at: check_launch(f"h{at}", *cases[at]), range(len(cases))))

check_share()
