#!/bin/sh
# Has the built program, $PROGRAM, move the range's end in journals from before it could. It starts
# in an empty folder.
set -eu
. "$(dirname "$0")/helpers.sh"
umask 077

mkdir h

# A complete search goes further, with its latest version.
cat > h/journal <<'END'
6d6ef359 {"search":{"range":{"first":"1","last":"100"},"command":["sh","old.sh"],"folder":".","revisions":[{"command":["sh","new.sh"],"folder":".","note":"faster"}]}}
79e2fdc7 "end_of_snapshot"
74ffc93a {"changes":[{"searched":{"span":{"first":"1","last":"100"},"found":{"7":"seven"}}}]}
END
cat > new.sh <<'END'
n=$1
while [ $n -le $2 ]; do
  case $n in 101|150|151) echo "found $n new";; esac
  echo "done $n"
  n=$((n+1))
done
END
expect 0 until h 1000000000000000000000000000000 <<'END'
range: 1 to 1000000000000000000000000000000
END
expect 0 until h 150 <<'END'
range: 1 to 150
END
expect 0 run h --workers 2 <<'END'
findings: 3
numbers: 150 = 150 searched + 0 given up + 0 to do
Complete: searched 1 to 150 with no gaps.
END
expect 0 audit h <<'END'
range: 1 to 150
version 1: sh old.sh
version 2: sh new.sh (faster)

searched by version 1: 1 to 100
searched by version 2: 101 to 150

found: 7 seven
found: 101 new
found: 150 new
findings: 3
numbers: 150 = 150 searched + 0 given up + 0 to do
Complete: searched 1 to 150 with no gaps.
END

# A lower end, which is negative, leaves all that's within the range as it was.
cat > h/journal <<'END'
9c900dd5 {"search":{"range":{"first":"-50","last":"50"},"command":["sh","old.sh"],"folder":"."}}
79e2fdc7 "end_of_snapshot"
8c126683 {"changes":[{"searched":{"span":{"first":"-50","last":"-31"},"found":{"-40":"kept"}}}]}
c5376d1b {"changes":[{"unconfirmed":{"-30":"ghost"}}]}
5feead7c {"changes":[{"given_up":{"first":"-30","last":"-30"}}]}
54d4c040 {"changes":[{"searched":{"span":{"first":"-29","last":"-20"},"found":{}}}]}
END
expect 0 until h -10 <<'END'
range: -50 to -10
END
expect 3 audit h <<'END'
range: -50 to -10
worker: sh old.sh

searched: -50 to -31
UNSEARCHED (kept killing workers): -30
searched: -29 to -20
UNSEARCHED (still to do): -19 to -10

found: -40 kept
unconfirmed: -30 ghost
findings: 1
numbers: 41 = 30 searched + 1 given up + 10 to do
Incomplete: searched -50 to -31 with no gaps, but not -30.
END

# The range may shrink to its first number, but no further.
cat > h/journal <<'END'
3e161368 {"search":{"range":{"first":"5","last":"90"},"command":["sh","old.sh"],"folder":"."}}
79e2fdc7 "end_of_snapshot"
END
expect 0 until h 5 <<'END'
range: 5
END
expect 1 until h 4 < /dev/null
grep -q 'first number' err

# LAST may have any number of digits.
vast=1$(printf '%020000d' 0)
echo "range: 5 to $vast" | expect 0 until h "$vast"
"$PROGRAM" audit h | grep -qxF "UNSEARCHED (still to do): 5 to $vast"

"$PROGRAM" --help | grep -q '^ *until '
