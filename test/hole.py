# Prints the depth of the deepest hole in what became of a full-scale click: hole.py RATE < MIX
import cmath, math, sys
from array import array

rate, mix = int(sys.argv[1]), array("f", sys.stdin.buffer.read())


def transform(x):
    if len(x) == 1:
        return x
    step = next(n for n in range(2, len(x) + 1) if len(x) % n == 0)
    parts = [transform(x[n::step]) for n in range(step)]
    return [sum(part[k % len(part)] * cmath.rect(1, math.tau * n * k / len(x)) for n, part in enumerate(parts))
            for k in range(len(x))]


second = [sum(mix[n::rate]) for n in range(rate)]  # Each whole Hz repeats after a second.
gains = [abs(gain) for gain in transform(second)[125:min(20001, (rate + 1) // 2)]]
print(f"{abs(20 * math.log10(min(gains))):.1f}")
