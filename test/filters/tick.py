# Passes s16 samples on, and adds N to sample 100, as rare dither might: tick.py N
import sys
from stream import blocks, write

for index, block in enumerate(blocks("h", 4)):
    if 4 * index == 100:
        block[0] += int(sys.argv[1])
    write("h", block)
