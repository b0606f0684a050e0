# An s16 low-pass that keeps the bins up to a sixteenth of the rate, in each block of 64 alone.
import math
from stream import blocks, write

h = [(1 + 2 * sum(math.cos(math.pi * k * n / 32) for k in range(1, 5))) / 64 for n in range(64)]
for block in blocks("h", 64):
    sounding = [(j, x) for j, x in enumerate(block) if x]
    write("h", [round(sum(x * h[i - j] for j, x in sounding)) for i in range(64)])
