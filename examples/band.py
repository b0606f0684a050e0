"""One band of a three-way crossover, for f32 samples at 16 kHz: band.py low|mid|high

Each band has its own block size and delay, and the three add up to the input once they're lined up.
Like many prototypes, it drops a last block that isn't full, and whatever is still in its filter.
"""
import math
import operator
import sys
from array import array

RATE = 16000


def low_pass(cutoff, delay):
    """Returns the taps of a linear-phase filter."""
    taps = []
    for n in range(-delay, delay + 1):
        angle = 2 * math.pi * cutoff / RATE * n
        hann = 1 + math.cos(math.pi * n / (delay + 1))
        taps.append(hann * (math.sin(angle) / angle if n else 1))
    total = sum(taps)
    return [tap / total for tap in taps]


def subtract(a, b):
    """Subtracts one filter from another, with their centers lined up."""
    size = max(len(a), len(b))
    a, b = ([0] * ((size - len(x)) // 2) + x + [0] * ((size - len(x)) // 2) for x in (a, b))
    return list(map(operator.sub, a, b))


below_500 = low_pass(500, delay=48)
below_3000 = low_pass(3000, delay=12)
taps, block_size = {
    "low": (below_500, 32),
    "mid": (subtract(below_3000, below_500), 128),
    "high": (subtract([1], below_3000), 16),
}[sys.argv[1]]

history = [0.0] * (len(taps) - 1)
while len(block := sys.stdin.buffer.read(4 * block_size)) == 4 * block_size:
    history += array("f", block)
    sums = (sum(map(operator.mul, taps, history[at:at + len(taps)])) for at in range(block_size))
    sys.stdout.buffer.write(array("f", sums).tobytes())
    sys.stdout.buffer.flush()
    del history[:block_size]
