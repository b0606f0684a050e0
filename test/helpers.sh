# Shared by the scripts, which run the built program, $PROGRAM, in an empty folder.

# The scripts name these filters as in `python3 fir.py`. Each says at its top what it does.
cp "$(dirname "$0")"/filters/*.py .

# Runs a command, saves what it prints in the files out and err, and checks its exit code.
expect_exit() {
  expected_code=$1
  shift
  code=0
  "$@" > out 2> err || code=$?
  if [ "$code" != "$expected_code" ]; then
    echo "$*: expected exit code $expected_code, but got $code: $(cat err)"
    exit 1
  fi
}

# Checks that a line of the file matches the regular expression.
expect_line() {
  grep -qE -- "$2" "$1" || { echo "expected '$2' in $1, but got: $(cat "$1")"; exit 1; }
}

# Checks that the file err has a report, and that just these lines follow it.
expect_warnings() {
  expect_line err '^With the wait for input'
  sed '1,/^With the wait for input/d' err > warnings
  for warning in "$@"; do echo "$warning"; done | diff - warnings
}

# Prints an s16 branch that passes $1 samples, drops $2 and passes the rest.
losing() {
  dd='dd bs=2 iflag=fullblock status=none'
  echo "$dd count=$1; $dd count=$2 > /dev/null; cat"
}

# Writes half an hour of s16 noise at 16 kHz to the file in. The file expected gets the same, $1
# samples later and $2 times as loud.
write_half_hour() {
  python3 - "$@" <<'END'
import random, sys
from array import array
delay, gain = map(int, sys.argv[1:])
random.seed(1)
sound = [random.randint(-10000, 10000) for _ in range(28_801)]
open("in", "wb").write(array("h", sound).tobytes() * 1000)
open("expected", "wb").write(bytes(2 * delay) + array("h", (gain * x for x in sound)).tobytes() * 1000)
END
}
