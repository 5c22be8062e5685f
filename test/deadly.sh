#!/bin/sh
# Runs the built program, $PROGRAM, on 1 to 100 with real workers that die in various ways. It
# starts in an empty folder.
set -eu
. "$(dirname "$0")/helpers.sh"

new_search() {
  rm -rf h
  "$PROGRAM" init h 1 100 sh w.sh
}

# worker LINES: has the worker run LINES for each number, $n, before it confirms that number.
worker() {
  cat > w.sh <<END
n=\$1
while [ \$n -le \$2 ]; do
  $1
  echo "done \$n"
  n=\$((n+1))
done
END
}

# A counterexample that kills its worker is listed until its number is searched.
new_search
worker 'if [ $n = 7 ]; then echo "found 7 seven"; fi
  if [ $n = 41 ]; then echo "found 41 a counterexample"; exit 1; fi'
expect 3 run h --workers 1 <<'END'
findings: 1
numbers: 100 = 99 searched + 1 given up + 0 to do
Incomplete: searched 1 to 40 with no gaps, but not 41.
END
expect 3 audit h <<'END'
range: 1 to 100
worker: sh w.sh

searched: 1 to 40
UNSEARCHED (kept killing workers): 41
searched: 42 to 100

found: 7 seven
unconfirmed: 41 a counterexample
findings: 1
numbers: 100 = 99 searched + 1 given up + 0 to do
Incomplete: searched 1 to 40 with no gaps, but not 41.
END
worker 'if [ $n = 41 ]; then echo "found 41 checked"; fi'
expect 0 run h --retry <<'END'
findings: 2
numbers: 100 = 100 searched + 0 given up + 0 to do
Complete: searched 1 to 100 with no gaps.
END
expect 0 audit h <<'END'
range: 1 to 100
worker: sh w.sh

searched: 1 to 100

found: 7 seven
found: 41 checked
findings: 2
numbers: 100 = 100 searched + 0 given up + 0 to do
Complete: searched 1 to 100 with no gaps.
END

# A worker that can't confirm anything leaves the range to do, even once it has all been tried.
new_search
echo 'exit 1' > w.sh
expect 1 run h --workers 2 < /dev/null
grep -q 'no worker has confirmed a number' err
worker 'if [ $n -le 3 ] || [ $n -gt 20 ]; then exit 1; fi'
expect 3 run h --workers 1 <<'END'
findings: 0
numbers: 100 = 17 searched + 83 given up + 0 to do
Incomplete: 1 isn't searched.
END

# The worker isn't broken just because it now dies on the lowest number that was searched.
new_search
echo '108b73a3 {"changes":[{"searched":{"span":{"first":"1","last":"10"},"found":{}}}]}' \
  >> h/journal
worker 'if [ $n = 1 ] || [ $n = 41 ]; then exit 1; fi'
expect 3 run h --workers 1 --piece-time 200ms <<'END'
findings: 0
numbers: 100 = 99 searched + 1 given up + 0 to do
Incomplete: searched 1 to 40 with no gaps, but not 41.
END

# A passing fault kills the six samples of a piece that begins with the one deadly number.
new_search
worker 'if [ $n = 41 ]; then exit 1; fi'
cat - w.sh > faulty.sh <<'END'
if [ -e fault ] && [ $(wc -l < fault) -lt 6 ]; then echo x >> fault; exit 1; fi
if [ $1 = 41 ] && [ $2 -gt 41 ]; then touch fault; fi
END
mv faulty.sh w.sh
expect 3 run h --workers 1 <<'END'
findings: 0
numbers: 100 = 99 searched + 1 given up + 0 to do
Incomplete: searched 1 to 40 with no gaps, but not 41.
END

# A passing fault spares the trivial number 1, and kills thirty workers that are given any other.
rm -rf h fault
"$PROGRAM" init h 1 40 sh w.sh
cat > w.sh <<'END'
if [ $1 -gt 10 ]; then touch fault; fi
if [ $2 -gt 1 ] && [ -e fault ] && [ $(wc -l < fault) -lt 30 ]; then echo x >> fault; exit 1; fi
echo "done $1"
END
expect 0 run h --workers 1 --piece-time 100ms <<'END'
findings: 0
numbers: 40 = 40 searched + 0 given up + 0 to do
Complete: searched 1 to 40 with no gaps.
END

# Until the run has searched a number, it's enough that the worker manages the lowest.
new_search
echo '108b73a3 {"changes":[{"searched":{"span":{"first":"1","last":"10"},"found":{}}}]}' \
  >> h/journal
worker 'case $n in 10|11|41) exit 1;; esac'
expect 3 run h --workers 1 --piece-time 200ms <<'END'
findings: 0
numbers: 100 = 98 searched + 2 given up + 0 to do
Incomplete: searched 1 to 10 with no gaps, but not 11.
END

# If the daemon has soon tried the whole range in vain, `start` fails and points to the log.
cat > h/journal <<'END'
8c6ea855 {"search":{"range":{"first":"7","last":"7"},"command":["sh","w.sh"],"folder":"."}}
79e2fdc7 "end_of_snapshot"
END
echo 'exit 1' > w.sh
expect 1 start h --workers 1 < /dev/null
grep -q 'h/log' err

# A worker that garbles a line is replaced. A finding needs no note.
cat > h/journal <<'END'
28202dc3 {"search":{"range":{"first":"1","last":"9"},"command":["sh","w.sh"],"folder":"."}}
79e2fdc7 "end_of_snapshot"
END
cat > w.sh <<'END'
if [ ! -e once ]; then touch once; echo "fuond 1"; elif [ $1 = 1 ]; then echo "found 1"; fi
echo "done $2"
END
expect 0 run h --workers 1 <<'END'
findings: 1
numbers: 9 = 9 searched + 0 given up + 0 to do
Complete: searched 1 to 9 with no gaps.
END
grep -q 'printed' err
