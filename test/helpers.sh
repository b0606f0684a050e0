# Shared by the scripts, which run the built program, $PROGRAM, in an empty folder.

# Runs a command, saves what it prints in the files out and err, and checks its exit code.
expect_exit() {
  expected_code=$1
  shift
  code=0
  "$@" > out 2> err || code=$?
  if [ "$code" != "$expected_code" ]; then
    echo "$*: expected exit code $expected_code, but got $code: $(cat err)"
    exit 1
  fi
}

# Checks that a line of the file matches the regular expression.
expect_line() {
  grep -qE -- "$2" "$1" || { echo "expected '$2' in $1, but got: $(cat "$1")"; exit 1; }
}

# Checks that the file err has a report, and that just these lines follow it.
expect_warnings() {
  expect_line err '^With the wait for input'
  sed '1,/^With the wait for input/d' err > warnings
  for warning in "$@"; do echo "$warning"; done | diff - warnings
}
