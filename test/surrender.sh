#!/bin/sh
# Has the built program, $PROGRAM, split the piece of a worker while another program is testing its
# one finding. It starts in an empty folder.
set -eu

cat > w.sh <<'END'
trap 'stop=1' TERM
n=$1
while [ $n -le $2 ]; do
  if sh check.sh $n; then echo "found $n"; fi
  echo "done $n"
  [ -z "$stop" ] || exit
  n=$((n+1))
done
END

# expect_finding LAST SCRIPT OPTION...: a run over 1 to LAST has to complete, with one finding.
expect_finding() {
  last=$1
  rm -rf h
  "$PROGRAM" init h 1 "$last" sh "$2"
  shift 2
  timeout 60 "$PROGRAM" run h --workers 1 "$@" > out 2> err || { tail err; exit 1; }
  diff - out <<END
findings: 1
numbers: $last = $last searched + 0 given up + 0 to do
Complete: searched 1 to $last with no gaps.
END
}

# The test ends within the worker's grace.
echo '[ $1 = 41 ] && sleep 3' > check.sh
expect_finding 100 w.sh --piece-time 300ms

# It outlasts the grace.
echo '[ $1 = 3 ] && sleep 1' > check.sh
expect_finding 10 w.sh --piece-time 100ms --grace 100ms

# A wrapper dies of the signal, and doesn't pass it on.
printf 'sh w.sh "$@"\nexit\n' > wrap.sh
expect_finding 10 wrap.sh --piece-time 100ms

# A worker that's suspended is woken to answer.
cat > suspended.sh <<'END'
trap 'echo "found $1"' TERM
[ $1 = 1 ] && kill -STOP $$
echo "done $2"
END
expect_finding 2 suspended.sh --patience 1s --grace 10m
