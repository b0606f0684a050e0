#!/bin/sh
# Mixes through real f32 branches that pass their probes, and then give NaN or infinity.
set -eu
. "$(dirname "$0")/helpers.sh"

cat > half.py <<'END'
# An f32 branch that halves the sound, but gives NaN for a sample over 1.
import math, sys
from array import array
while len(b := sys.stdin.buffer.read(256)) == 256:
    sys.stdout.buffer.write(array("f", [math.nan if v > 1 else v / 2 for v in array("f", b)]).tobytes())
    sys.stdout.buffer.flush()
END

printf '\0\0\0?\0\0\0@\0\0\0>' > in  # 0.5, 2, 0.125
expect_exit 1 "$PROGRAM" mix --format f32 dry=cat wet='python3 half.py' < in
expect_line err "^The output of wet wasn't finite during the mix.$"
printf '\0\0@?\0\0\0@\0\0@>' | cmp - out  # 0.75, 2, 0.1875

cat > burst.py <<'END'
# An f32 delay of 2, which also gives infinity at once for a sample over 4.
import math, sys
from array import array
past = [0.0, 0.0]
while len(b := sys.stdin.buffer.read(256)) == 256:
    x = list(array("f", b))
    past += x
    sys.stdout.buffer.write(array("f", [math.inf if v > 4 else p for v, p in zip(x, past)]).tobytes())
    sys.stdout.buffer.flush()
    del past[:64]
END

# The infinity is in what --trim leaves out.
printf '\0\0\0A\0\0\0?' > in  # 8, 0.5
expect_exit 1 "$PROGRAM" mix --trim --format f32 wet='python3 burst.py' < in
expect_line err "^The output of wet wasn't finite during the mix.$"
cmp in out
