#!/bin/sh
# Follows the advice for real Linkwitz-Riley banks, and checks that the mix is then flat.
set -eu
. "$(dirname "$0")/helpers.sh"

cat > band.py <<'END'
# One f32 band of a fourth-order bank: band.py RATE BAND BUFFER SIGN CROSSOVER...
import math, os, sys
from array import array
rate, band, buffer, sign, *crossovers = map(int, sys.argv[1:])
sections = []
for index, hz in enumerate(crossovers):
    cos, alpha = math.cos(math.tau * hz / rate), math.sin(math.tau * hz / rate) / math.sqrt(2)
    if index < band:
        tops = 2 * [[(1 + cos) / 2, -1 - cos, (1 + cos) / 2]]
    elif index == band:
        tops = 2 * [[(1 - cos) / 2, 1 - cos, (1 - cos) / 2]]
    else:
        tops = [[1 - alpha, -2 * cos, 1 + alpha]]
    sections += [([c / (1 + alpha) for c in top + [-2 * cos, 1 - alpha]], [0, 0]) for top in tops]
os.write(1, bytes(4 * buffer))
held = b""
while chunk := os.read(0, 65536):
    held += chunk
    whole = len(held) // 4 * 4
    sound, held = [sign * x for x in array("f", held[:whole])], held[whole:]
    for (b0, b1, b2, a1, a2), state in sections:
        for at, x in enumerate(sound):
            y = sound[at] = b0 * x + state[0]
            state[:] = b1 * x - a1 * y + state[1], b2 * x - a2 * y
    sys.stdout.buffer.write(array("f", sound).tobytes())
    sys.stdout.buffer.flush()
END

cat > hole.py <<'END'
# Prints the depth of the deepest hole in what became of a full-scale click: hole.py RATE < MIX
import cmath, math, sys
from array import array
rate, mix = int(sys.argv[1]), array("f", sys.stdin.buffer.read())
def transform(x):
    if len(x) == 1:
        return x
    step = next(n for n in range(2, len(x) + 1) if len(x) % n == 0)
    parts = [transform(x[n::step]) for n in range(step)]
    return [sum(part[k % len(part)] * cmath.rect(1, math.tau * n * k / len(x)) for n, part in enumerate(parts))
            for k in range(len(x))]
second = [sum(mix[n::rate]) for n in range(rate)]  # Each whole Hz repeats after a second.
gains = [abs(gain) for gain in transform(second)[125:min(20001, (rate + 1) // 2)]]
print(f"{abs(20 * math.log10(min(gains))):.1f}")
END

printf '\0\0\200?' > click

# Checks that a mix has the hole that the response shows, and none once the advice is followed.
expect_cure() {
  rate=$1
  shift
  set -- --format f32 --rate "$rate" --probes 2 --window 4096 "$@"
  expect_exit 0 "$PROGRAM" mix "$@" < click
  hole=$(python3 hole.py "$rate" < out)
  expect_exit 0 "$PROGRAM" response "$@"
  expect_line out "^Worst loss: $hole dB "
  expect_line out '^For a worst loss of 0.0 dB, use: '
  advice=$(sed -n 's/.*, use: //p' out)
  expect_exit 0 "$PROGRAM" mix $advice "$@" < click
  [ "$(python3 hole.py "$rate" < out)" = 0.0 ]
}

expect_cure 16000 low='python3 band.py 16000 0 10 1 500 2000' \
  mid='python3 band.py 16000 1 64 1 500 2000' high='python3 band.py 16000 2 0 1 500 2000'
[ "$hole" = 7.8 ]

set --
for band in 3 7 0 5 1 6 2 4; do
  sign=$((band % 3 ? 1 : -1))
  set -- "$@" "b$band=python3 band.py 48000 $band $((band * 377 % 1000)) $sign 125 250 500 1000 2000 4000 8000"
done
expect_cure 48000 "$@"
