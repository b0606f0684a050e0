# An f32 delay of 2, which also gives infinity at once for a sample over 4.
import math
from stream import blocks, write

past = [0.0, 0.0]
for block in blocks("f", 64):
    past += block
    write("f", [math.inf if x > 4 else delayed for x, delayed in zip(block, past)])
    del past[:64]
