# An f32 filter that halves the sound, but gives NaN for a sample over 1.
import math
from stream import blocks, write

for block in blocks("f", 64):
    write("f", [math.nan if x > 1 else x / 2 for x in block])
