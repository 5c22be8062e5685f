#!/usr/bin/env python3
"""Has the built program, $PROGRAM, audit a journal of very many stretches, such as a `--retry` of
many scattered numbers leaves. That has to be quick wherever each change falls, and so do
revoking them and moving the range's end. It starts in an empty folder."""
import json
import random
import zlib

from helpers import nogaps

GAPS = 40_000
SECONDS = 30  # It takes about one.


def quick_output(command):
    return nogaps(*command.split(), timeout=SECONDS).stdout


def line(record):
    payload = json.dumps(record).encode()
    return b"%08x %s\n" % (zlib.crc32(payload), payload)


def searched(first, last, found=()):
    span = {"first": str(first), "last": str(last)}
    return line({"changes": [{"searched": {"span": span, "found": dict.fromkeys(found, "")}}]})


def unconfirmed(number):
    return line({"changes": [{"unconfirmed": {str(number): ""}}]})


def check_audit(folder, gaps):
    """Every tenth number starts as a gap with an unconfirmed finding, and they're filled in the
    order of `gaps`."""
    last = 10 * GAPS - 1
    nogaps("init", folder, 0, last, "worker", check=True)
    with open(f"{folder}/journal", "ab") as journal:
        journal.writelines(searched(10 * gap, 10 * gap + 8) for gap in range(GAPS))
        journal.writelines(unconfirmed(10 * gap + 9) for gap in range(GAPS))
        journal.writelines(searched(10 * gap + 9, 10 * gap + 9) for gap in gaps)

    report = quick_output(f"audit {folder}")
    assert report.endswith(f"Complete: searched 0 to {last} with no gaps.\n"), report[-200:]
    assert "unconfirmed" not in report


check_audit("upward", range(GAPS))
check_audit("downward", reversed(range(GAPS)))
check_audit("scattered", random.Random(1).sample(range(GAPS), GAPS))

nogaps("init", "faulty", 0, 10 * GAPS - 1, "worker", check=True)
with open("faulty/journal", "ab") as faulty:
    for start in range(0, 10 * GAPS, 10):
        faulty.write(unconfirmed(start + 8) + searched(start, start + 8, range(start, start + 5)))

assert quick_output("revise faulty mended") == "version: 2\n"
assert quick_output("revoke faulty 1") == f"numbers revoked: {9 * GAPS}\nfindings revoked: {5 * GAPS}\n"
assert quick_output("audit faulty").count("unconfirmed: ") == 5 * GAPS

for end, listed in [(9, 5), (10**30, 5 * GAPS)]:
    assert quick_output(f"until faulty {end}") == f"range: 0 to {end}\n"
    assert quick_output("audit faulty").count("unconfirmed: ") == listed
