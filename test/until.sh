#!/bin/sh
# Has the built program, $PROGRAM, move the range's end in journals from before it could. It starts
# in an empty folder.
set -eu
. "$(dirname "$0")/helpers.sh"
umask 077

mkdir h

# A complete search goes further, with its latest version.
cat > h/journal <<'END'
6d6ef359 {"search":{"range":{"first":"1","last":"100"},"command":["sh","old.sh"],"folder":".","revisions":[{"command":["sh","new.sh"],"folder":".","note":"faster"}]}}
79e2fdc7 "end_of_snapshot"
74ffc93a {"changes":[{"searched":{"span":{"first":"1","last":"100"},"found":{"7":"seven"}}}]}
END
cat > new.sh <<'END'
n=$1
while [ $n -le $2 ]; do
  case $n in 101|150|151) echo "found $n new";; esac
  echo "done $n"
  n=$((n+1))
done
END
expect 0 until h 1000000000000000000000000000000 <<'END'
range: 1 to 1000000000000000000000000000000
END
expect 0 until h 150 <<'END'
range: 1 to 150
END
expect 0 run h --workers 2 <<'END'
findings: 3
numbers: 150 = 150 searched + 0 given up + 0 to do
Complete: searched 1 to 150 with no gaps.
END
expect 0 audit h <<'END'
range: 1 to 150
version 1: sh old.sh
version 2: sh new.sh (faster)

searched by version 1: 1 to 100
searched by version 2: 101 to 150

found: 7 seven
found: 101 new
found: 150 new
findings: 3
numbers: 150 = 150 searched + 0 given up + 0 to do
Complete: searched 1 to 150 with no gaps.
END

# A lower end, which is negative, leaves all that's within the range as it was.
cat > h/journal <<'END'
9c900dd5 {"search":{"range":{"first":"-50","last":"50"},"command":["sh","old.sh"],"folder":"."}}
79e2fdc7 "end_of_snapshot"
8c126683 {"changes":[{"searched":{"span":{"first":"-50","last":"-31"},"found":{"-40":"kept"}}}]}
c5376d1b {"changes":[{"unconfirmed":{"-30":"ghost"}}]}
5feead7c {"changes":[{"given_up":{"first":"-30","last":"-30"}}]}
54d4c040 {"changes":[{"searched":{"span":{"first":"-29","last":"-20"},"found":{}}}]}
END
expect 0 until h -10 <<'END'
range: -50 to -10
END
expect 3 audit h <<'END'
range: -50 to -10
worker: sh old.sh

searched: -50 to -31
UNSEARCHED (kept killing workers): -30
searched: -29 to -20
UNSEARCHED (still to do): -19 to -10

found: -40 kept
unconfirmed: -30 ghost
findings: 1
numbers: 41 = 30 searched + 1 given up + 10 to do
Incomplete: searched -50 to -31 with no gaps, but not -30.
END

# An unconfirmed finding past the end outlasts a run, and is listed once the range reaches it.
cat > h/journal <<'END'
0a051d7c {"search":{"range":{"first":"1","last":"35"},"command":["sh","w.sh"],"folder":"."}}
666500d5 {"changes":[{"searched":{"span":{"first":"1","last":"30"},"found":{"7":"seven"}}}]}
a8281973 {"changes":[{"unconfirmed":{"33":"a guess"}}]}
c74043ca {"unconfirmed_past_end":{"41":"a counterexample","90":"far off"}}
79e2fdc7 "end_of_snapshot"
END
cat > w.sh <<'END'
if [ $1 -le 33 ] && [ $2 -ge 33 ]; then echo "found 33 checked"; fi
echo "done $2"
END
expect 0 run h --workers 2 <<'END'
findings: 2
numbers: 35 = 35 searched + 0 given up + 0 to do
Complete: searched 1 to 35 with no gaps.
END
expect 1 until h 34 < /dev/null
grep -q 'searched' err
expect 0 until h 50 <<'END'
range: 1 to 50
END
expect 3 audit h <<'END'
range: 1 to 50
worker: sh w.sh

searched: 1 to 35
UNSEARCHED (still to do): 36 to 50

found: 7 seven
found: 33 checked
unconfirmed: 41 a counterexample
findings: 2
numbers: 50 = 35 searched + 0 given up + 15 to do
Incomplete: searched 1 to 35 with no gaps, but not 36.
END

# A finding that isn't past the end is damage, as are an unknown version and a second first line.
cat > h/journal <<'END'
055a7612 {"search":{"range":{"first":"1","last":"20"},"command":["sh","w.sh"],"folder":"."}}
79e2fdc7 "end_of_snapshot"
94250edb {"changes":[{"searched":{"span":{"first":"1","last":"5"},"found":{}}}]}
0e5972bc {"unconfirmed_past_end":{"20":"inside","21":"outside"}}
5e4f374c {"changes":[{"searched":{"span":{"first":"6","last":"10"},"found":{"8":"eight"},"version":2}}]}
7b60f50b {"changes":[{"searched":{"span":{"first":"11","last":"15"},"found":{"12":""}}}]}
055a7612 {"search":{"range":{"first":"1","last":"20"},"command":["sh","w.sh"],"folder":"."}}
END
expect 1 audit h <<'END'
range: 1 to 20
worker: sh w.sh

searched: 1 to 5
UNSEARCHED (still to do): 6 to 10
searched: 11 to 15
UNSEARCHED (still to do): 16 to 20

found: 12
findings: 1
numbers: 20 = 10 searched + 0 given up + 10 to do
DAMAGED: line 4 of the journal can't be read, and counts for nothing.
DAMAGED: line 5 of the journal can't be read, and counts for nothing.
DAMAGED: line 7 of the journal can't be read, and counts for nothing.
Incomplete: searched 1 to 5 with no gaps, but not 6.
END

# The range may shrink to its first number, but no further.
cat > h/journal <<'END'
3e161368 {"search":{"range":{"first":"5","last":"90"},"command":["sh","old.sh"],"folder":"."}}
79e2fdc7 "end_of_snapshot"
END
expect 0 until h 5 <<'END'
range: 5
END
expect 1 until h 4 < /dev/null
grep -q 'first number' err

# LAST may have any number of digits.
vast=1$(printf '%020000d' 0)
echo "range: 5 to $vast" | expect 0 until h "$vast"
"$PROGRAM" audit h | grep -qxF "UNSEARCHED (still to do): 5 to $vast"

"$PROGRAM" --help | grep -q '^ *until '
