#!/bin/sh
# Has the built program, $PROGRAM, revise and revoke with real workers, in journals from before there
# were versions. It starts in an empty folder.
set -eu
. "$(dirname "$0")/helpers.sh"
umask 077

# A mended worker takes over, and searches again some of what the faulty one did.
mkdir -m 700 h
cat > h/journal <<'END'
adccb316 {"search":{"range":{"first":"1","last":"100"},"command":["sh","old.sh"],"folder":"."}}
79e2fdc7 "end_of_snapshot"
71ba0c2b {"changes":[{"unconfirmed":{"33":"early","36":"ghost"}}]}
ce994f30 {"changes":[{"searched":{"span":{"first":"1","last":"40"},"found":{"7":"seven","33":"false"}}}]}
3632b339 {"changes":[{"given_up":{"first":"41","last":"41"}}]}
ff1841d9 {"changes":[{"searched":{"span":{"first":"42","last":"60"},"found":{"50":"fifty"}}}]}
END
cat > new.sh <<'END'
n=$1
while [ $n -le $2 ]; do
  case $n in 35|50|90) echo "found $n checked";; 80) exit 1;; esac
  echo "done $n"
  n=$((n+1))
done
END
expect 0 revise h --note 'overflow mended' -- sh new.sh <<'END'
version: 2
END
expect 3 run h --workers 1 <<'END'
findings: 4
numbers: 100 = 98 searched + 2 given up + 0 to do
Incomplete: searched 1 to 40 with no gaps, but not 41.
END
expect 0 revoke h 1 --from 30 <<'END'
numbers revoked: 30
findings revoked: 2
END
expect 3 audit h <<'END'
range: 1 to 100
version 1: sh old.sh
version 2: sh new.sh (overflow mended)

searched by version 1: 1 to 29
UNSEARCHED (still to do): 30 to 40
UNSEARCHED (kept killing workers): 41
UNSEARCHED (still to do): 42 to 60
searched by version 2: 61 to 79
UNSEARCHED (kept killing workers): 80
searched by version 2: 81 to 100

found: 7 seven
found: 90 checked
unconfirmed: 33 false
unconfirmed: 50 fifty
findings: 2
numbers: 100 = 68 searched + 2 given up + 30 to do
Incomplete: searched 1 to 29 with no gaps, but not 30.
END
expect 3 run h --workers 1 --retry <<'END'
findings: 4
numbers: 100 = 99 searched + 1 given up + 0 to do
Incomplete: searched 1 to 79 with no gaps, but not 80.
END
expect 1 revoke h 3 < /dev/null
grep -q 'no version 3' err
expect 3 audit h <<'END'
range: 1 to 100
version 1: sh old.sh
version 2: sh new.sh (overflow mended)

searched by version 1: 1 to 29
searched by version 2: 30 to 79
UNSEARCHED (kept killing workers): 80
searched by version 2: 81 to 100

found: 7 seven
found: 35 checked
found: 50 checked
found: 90 checked
findings: 4
numbers: 100 = 99 searched + 1 given up + 0 to do
Incomplete: searched 1 to 79 with no gaps, but not 80.
END

# A bound may be negative, and far outside the range.
cat > h/journal <<'END'
1df0efb6 {"search":{"range":{"first":"-10","last":"10"},"command":["sh","old.sh"],"folder":"."}}
79e2fdc7 "end_of_snapshot"
3593dd30 {"changes":[{"searched":{"span":{"first":"-10","last":"10"},"found":{"-10":"","0":"zero","1":"one"}}}]}
END
expect 0 revoke h 1 --from=-100000000000000000000000 --to=0 <<'END'
numbers revoked: 11
findings revoked: 2
END

# A version runs in the folder where its `revise` did, and the journal keeps its mode.
mkdir elsewhere
echo '[ $1 = -10 ] && echo "found -10 from elsewhere"; echo "done $2"' > elsewhere/new.sh
chmod 640 h/journal
(cd elsewhere && umask 0 && "$PROGRAM" revise ../h sh new.sh)
test "$(stat -c %a h/journal)" = 640
"$PROGRAM" run h
expect 0 audit h <<'END'
range: -10 to 10
version 1: sh old.sh
version 2: sh new.sh

searched by version 2: -10 to 0
searched by version 1: 1 to 10

found: -10 from elsewhere
found: 1 one
findings: 2
numbers: 21 = 21 searched + 0 given up + 0 to do
Complete: searched -10 to 10 with no gaps.
END

# The log says so if the latest version manages only its trial on another version's number.
cat > h/journal <<'END'
e6c572d0 {"search":{"range":{"first":"1","last":"2"},"command":["sh","w.sh"],"folder":".","revisions":[{"command":["sh","new.sh"],"folder":".","note":""}]}}
79e2fdc7 "end_of_snapshot"
9f8dd9dd {"changes":[{"searched":{"span":{"first":"1","last":"1"},"found":{}}}]}
END
echo '[ $1 = 1 ] && echo done 1' > new.sh
expect 3 run h --workers 1 <<'END'
findings: 0
numbers: 2 = 1 searched + 1 given up + 0 to do
Incomplete: searched 1 with no gaps, but not 2.
END
grep -q 'latest' err
