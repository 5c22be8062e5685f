# What the shell scripts share. Each leaves the program's output in the files `out` and `err`.

# expect_exit CODE ARGUMENT...: runs the program, which has to exit with CODE.
expect_exit() {
  expected=$1
  shift
  code=0
  timeout 60 "$PROGRAM" "$@" < /dev/null > out 2> err || code=$?
  [ "$code" = "$expected" ] || { echo "$*: exit code $code, not $expected: $(tail err)"; exit 1; }
}

# expect CODE ARGUMENT...: the same, and it has to print just what this is given as input.
expect() {
  expect_exit "$@"
  diff - out
}
