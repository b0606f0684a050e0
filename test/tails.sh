#!/bin/sh
# Mixes one sample through real filters that ring for a long time, or never fall silent.
set -eu
. "$(dirname "$0")/helpers.sh"

printf '\200\076' > s16    # 16000
printf '\0\0\0\077' > f32  # 0.5

expect_size() {
  [ "$(wc -c < out)" = "$1" ] || { echo "expected $1 bytes, but got $(wc -c < out)"; exit 1; }
}

# This is still at 604 when the default window ends, and rounds to 0 after 103,730 samples.
expect_exit 1 "$PROGRAM" mix a=cat b='python3 ring.py exact 0.9999' < s16
expect_line err '^The probes heard b still sounding after --window.$'
expect_line err '^The end of b is cut off: it was still sounding after --window.$'
expect_exit 0 "$PROGRAM" mix --window 110000 a=cat b='python3 ring.py exact 0.9999' < s16
expect_size $((2 * 103730))

# Neither of these has reached 0 when the window ends, but the second is far too faint to matter.
expect_exit 1 "$PROGRAM" mix --format f32 a=cat b='python3 ring.py float 0.9999' < f32
expect_line err '^The end of b is cut off: '
expect_exit 0 "$PROGRAM" mix --format f32 a=cat b='python3 ring.py float 0.999' < f32

expect_exit 0 "$PROGRAM" mix a=cat b='python3 ring.py noisy 0.5' < s16
expect_exit 1 "$PROGRAM" mix --delay b=0 a=cat b='python3 ring.py noisy 0.9999' < s16
expect_line err '^The end of b is cut off: '

# Noise doesn't make a trimmed mix longer.
expect_exit 0 "$PROGRAM" mix --trim a=cat b='python3 ring.py noisy 0' < s16
expect_size 2

# Rounding holds this one at 50 for ever.
expect_exit 0 "$PROGRAM" mix a=cat b='python3 ring.py fixed 0.99' < s16
expect_line err '^The mix ends while b is stuck at a faint, steady level.$'

# A branch that holds all of its output until its input ends is checked too.
expect_exit 1 "$PROGRAM" mix a=cat b='cat > whole; python3 ring.py exact 0.9999 < whole' < s16
expect_line err '^The end of b is cut off: '

# This one scales its output by its input's peak, so a run of silence gives 0/0, which isn't noise.
expect_exit 1 "$PROGRAM" mix --format f32 b='python3 ring.py float 0.9999 | python3 scaled.py' < f32
expect_line err '^The end of b is cut off: '

# Sample 100 comes after the window, and before the silence in which the branch's noise is measured.
printf '\1\0\2\0\3\0' > in
expect_exit 0 "$PROGRAM" mix --window 64 wet='python3 tick.py -1' < in
expect_line err '^The mix ends while wet still flickers by one step.$'
cmp in out
expect_exit 1 "$PROGRAM" mix --window 64 wet='python3 tick.py 2' < in
expect_line err '^The end of wet is cut off: '
cmp in out
