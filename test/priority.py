#!/usr/bin/env python3
"""Has the built program, $PROGRAM, search on one CPU beside other work, which has to get nearly all
of it. It starts in an empty folder."""
import os
import subprocess
import time
from pathlib import Path

PROGRAM = os.environ["PROGRAM"]

# It notes its process, and then keeps a CPU busy for a minute at most.
WORKER = "ulimit -t 60; echo $$ > $0.new; mv $0.new $0.pid; while :; do :; done"


def nogaps(*arguments):
    subprocess.run([PROGRAM, *arguments], check=True, stdout=subprocess.DEVNULL, timeout=60)


def take_worker(folder):
    """Waits for a worker to start, and returns its process."""
    note = Path(f"{folder}.pid")
    for _ in range(1200):
        if note.exists():
            pid = int(note.read_text())
            note.unlink()
            return pid
        time.sleep(0.05)
    raise TimeoutError(f"no worker started in {folder}")


def cpu_time(pid):
    fields = Path(f"/proc/{pid}/stat").read_text().rpartition(")")[2].split()
    return (int(fields[11]) + int(fields[12])) / os.sysconf("SC_CLK_TCK")


def check_share():
    """Other tests may be using the CPU too, so this compares the loop with just the worker."""
    nogaps("init", "shared", "1", "9", "--", "sh", "-c", WORKER, "shared")
    nogaps("start", "shared", "--workers=1")
    loop = subprocess.Popen(["sh", "-c", WORKER, "loop"], start_new_session=True)
    try:
        worker = take_worker("shared")
        for pid in [worker, loop.pid]:
            os.sched_setaffinity(pid, [min(os.sched_getaffinity(0))])
        loop_before, worker_before = cpu_time(loop.pid), cpu_time(worker)
        while (hers := cpu_time(loop.pid) - loop_before) < 2:
            time.sleep(0.1)
        share = hers / (hers + cpu_time(worker) - worker_before)
        assert share > 0.9, f"her work got {share:.0%} of the CPU"
        nogaps("status", "shared")
    finally:
        loop.kill()
        nogaps("stop", "shared")


check_share()
