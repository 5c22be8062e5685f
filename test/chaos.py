#!/usr/bin/env python3
"""Kills the built coordinator, $PROGRAM, at random moments while its workers crash, hang and repeat
themselves. After each kill, the audit has to match a second reading of the journal that shares no
code with it, and has to claim only what the workers really did. It starts in an empty folder."""
import json
import random
import subprocess
import sys
import time
import zlib

from helpers import PROGRAM, nogaps

FIRST = 10**40
LAST = FIRST + 3999
CRASHING = {FIRST + 500, *range(FIRST + 2000, FIRST + 2100)}
HANGING = FIRST + 3333

WORKER = f"""
import os, random, signal, sys, time
first, last = map(int, sys.argv[1:])
signal.signal(signal.SIGTERM, signal.SIG_IGN)
with open("visits", "a", buffering=1) as visits:
    for n in range(first, last + 1):
        if n in {CRASHING} or random.random() < 0.002: os.kill(os.getpid(), signal.SIGKILL)
        if n == {HANGING}: time.sleep(60)
        time.sleep(0.002)
        visits.write(f"{{n}}\\n")
        for _ in range(2):
            if n % 7 == 0: print("found", n, "by", os.getpid())
        if n % 5 == 0 or n == last: print("done", n, flush=True)
"""


def numbers(first, last):
    return range(int(first), int(last) + 1)


def read_journal():
    searched, found = set(), set()
    with open("hunt/journal", "rb") as journal:
        for line in journal.read().split(b"\n")[1:-1]:
            checksum, payload = line.split(b" ", 1)
            assert int(checksum, 16) == zlib.crc32(payload), line
            record = json.loads(payload)
            for change in [] if record == "end_of_snapshot" else record["changes"]:
                if report := change.get("searched"):
                    searched.update(numbers(**report["span"]))
                    found.update(map(int, report["found"]))
    return searched, found


def check_audit():
    audit = nogaps("audit", "hunt")
    assert audit.returncode == 3, audit
    listed, searched, found = [], set(), []
    for line in audit.stdout.splitlines():
        label, _, rest = line.partition(": ")
        if label == "found":
            found.append(int(rest.split()[0]))
        elif label == "searched" or label.startswith("UNSEARCHED"):
            ends = rest.split(" to ")
            listed += numbers(ends[0], ends[-1])
            if label == "searched":
                searched.update(numbers(ends[0], ends[-1]))

    assert listed == list(numbers(FIRST, LAST)), "each number is accounted for once"
    assert (searched, set(found)) == read_journal()
    assert found == sorted(n for n in searched if n % 7 == 0), "no finding is lost or doubled"
    with open("visits") as visits:
        assert searched <= set(map(int, visits)), "only what a worker visited counts"
    return searched


with open("worker.py", "w") as worker, open("visits", "w"):
    worker.write(WORKER)
worker_command = [sys.executable, "-S", "worker.py"]
nogaps("init", "hunt", FIRST, LAST, "--", *worker_command, check=True)
run = ["run", "hunt", "--workers=4", "--piece-time=200ms", "--grace=50ms", "--patience=3s"]

before = set()
for _ in range(12):
    coordinator = subprocess.Popen([PROGRAM, *run], stderr=subprocess.DEVNULL)
    time.sleep(random.uniform(0, 0.5))
    coordinator.kill()
    coordinator.wait()
    after = check_audit()
    assert before <= after, "what has counted stays counted"
    before = after

assert nogaps(*run, timeout=240).returncode == 3
assert set(numbers(FIRST, LAST)) - check_audit() == CRASHING | {HANGING}
