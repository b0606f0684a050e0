#!/bin/sh
# Splits noise into three bands with real filters, and checks that the mix gives it back.
set -eu
. "$(dirname "$0")/helpers.sh"
cp "$(dirname "$0")/../examples/band.py" .

python3 - <<'END'
import random
from array import array
random.seed(1)
open("in", "wb").write(array("f", (random.uniform(-1, 1) for _ in range(20001))).tobytes())
END

expect_exit 0 "$PROGRAM" mix --format f32 --rate 16000 --window 1024 \
  low='python3 band.py low' mid='python3 band.py mid' high='python3 band.py high' < in
expect_line err '^low +48 +32 +0$'
expect_line err '^mid +48 +128 +0$'
expect_line err '^high +12 +16 +36$'
expect_line err '^Overall delay: 48 samples \(3.00 ms\), set by low.$'
expect_line err '^With the wait for input: at least 175 samples \(10.94 ms\), set by mid.$'

python3 - <<'END'
from array import array
sound, mix = (array("f", open(name, "rb").read()) for name in ("in", "out"))
assert len(mix) == 48 + len(sound) + 48, len(mix)  # The longest filters ring for 48 samples.
expected = [0] * 48 + list(sound) + [0] * 48
error = max(abs(a - b) for a, b in zip(mix, expected))
assert error < 1e-6, error
END

# The bands' ringing cancels, so the trimmed mix is no longer than the recording.
mv out untrimmed
expect_exit 0 "$PROGRAM" mix --trim --format f32 --window 1024 \
  low='python3 band.py low' mid='python3 band.py mid' high='python3 band.py high' < in
tail -c +$((4 * 48 + 1)) untrimmed | head -c $((4 * 20001)) | cmp - out
