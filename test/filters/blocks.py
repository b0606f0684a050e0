# Passes s16 samples on N at a time, and drops a last block that isn't full: blocks.py N
import sys
from stream import blocks, write

for block in blocks("h", int(sys.argv[1])):
    write("h", block)
