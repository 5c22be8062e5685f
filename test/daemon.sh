#!/bin/sh
# Runs the built program, $PROGRAM, as a daemon with real workers, signals and a socket. It starts in
# an empty folder.
set -eu
. "$(dirname "$0")/helpers.sh"

# wait_for TEST...: waits up to thirty seconds for the test to pass.
wait_for() {
  for _ in $(seq 300); do
    if "$@"; then return; fi
    sleep 0.1
  done
  echo "still not true: $*"
  exit 1
}

status_has() { "$PROGRAM" status "$1" | grep -q "$2"; }
is_gone() { ! grep -qs '^State:.[^Z]' "/proc/$1/status"; }
trap 'for each in sample stubborn; do "$PROGRAM" stop $each > /dev/null 2>&1 || true; done' EXIT

# The sample search, over a range that it will never finish, and whose numbers are 6,001 digits long.
first=1$(printf '%06000d' 0)
"$PROGRAM" init sample "$first" "${first}000" -- "$PROGRAM" sample
expect_exit 0 start sample --workers 2
expect_exit 1 start sample
expect_exit 1 run sample
grep -q 'another coordinator' err
wait_for status_has sample "^Incomplete: searched $first to "
python3 - <<'END'
import socket
for request in [b"dance\n", b"x" * 1000, b"stop"]:  # The last has no newline.
    with socket.socket(socket.AF_UNIX) as client:
        client.connect("sample/socket")
        client.sendall(request)
        client.shutdown(socket.SHUT_WR)
        assert client.recv(100).startswith(b"error: "), request
END
"$PROGRAM" workers sample 1
wait_for status_has sample '^workers: 1 of 1'
"$PROGRAM" pause sample
wait_for status_has sample '^workers: 0 of 1'
"$PROGRAM" resume sample
wait_for status_has sample '^workers: 1 of 1'
"$PROGRAM" stop sample
expect_exit 1 status sample
expect_exit 3 audit sample

# Of two starts at once, one wins, and the other says that it didn't.
python3 - <<'END'
import os, subprocess
program = os.environ["PROGRAM"]
command = [program, "start", "sample"]
for _ in range(5):
    starts = [subprocess.Popen(command, stdout=subprocess.PIPE) for _ in range(2)]
    codes = [start.wait() for start in starts]
    assert sorted(codes) == [0, 1], codes
    os.kill(int(starts[codes.index(0)].stdout.read().split()[-1]), 0)
    subprocess.run([program, "stop", "sample"], check=True)
END

# A daemon that can't get going says why.
"$PROGRAM" init typo 1 9 ./missing
expect_exit 1 start typo
grep -q "can't start the worker" err

# Whatever her umask, `init` doesn't make a journal that `run` would refuse.
(umask 0 && "$PROGRAM" init unmasked 1 1 -- sh -c 'echo done 1')
test "$(stat -c %a unmasked/journal)" = 664
expect_exit 0 run unmasked

# Nor does a run, when its journal is removed. Its workers still get her umask.
"$PROGRAM" init removed 1 2 -- sh -c 'rm -f removed/journal; umask > mask; echo done $0'
(umask 0 && expect_exit 0 run removed --workers 1)
test "$(stat -c %a removed/journal) $(cat mask)" = '664 0000'
expect_exit 0 start removed

# A worker that never ends its line is cut off.
"$PROGRAM" init endless 1 1 -- sh -c 'cat /dev/zero' sh
expect_exit 1 run endless
grep -q 'printed a line of over 1 MiB' err

# This worker ignores SIGTERM, and has a child. It runs where `init` did, wherever `start` does.
cat > stubborn.sh <<'END'
#!/bin/sh
trap '' TERM
sleep 100 &
echo "$$ $! $(nice)" > ids.new
mv ids.new ids
wait
END
chmod +x stubborn.sh
"$PROGRAM" init stubborn 1 9 ./stubborn.sh
daemon=$(cd stubborn && "$PROGRAM" start . --workers 1 --grace 200ms | tr -dc 0-9)
wait_for test -e ids
read -r worker child niceness < ids
test "$niceness" = 19

"$PROGRAM" pause stubborn
wait_for is_gone "$worker"
wait_for is_gone "$child"
wait_for grep -q 'ignored SIGTERM and was killed, leaving 1' stubborn/log

# Nothing outlives the coordinator, and neither its lock nor its socket is in the next one's way.
rm ids
"$PROGRAM" resume stubborn
wait_for test -e ids
read -r worker child niceness < ids
kill -KILL "$daemon"
wait_for is_gone "$worker"
wait_for is_gone "$child"
expect_exit 0 start stubborn --grace 200ms

# Once a stop is answered, another run can start, even while the last lingers for an idle client.
python3 - <<'END'
import os, socket, subprocess
with socket.socket(socket.AF_UNIX) as idle:
    idle.connect("stubborn/socket")
    for command in ["stop stubborn", "start stubborn --grace 200ms"]:
        subprocess.run([os.environ["PROGRAM"], *command.split()], check=True)
END
"$PROGRAM" stop stubborn
