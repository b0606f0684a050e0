# An s16 gain that turns a click of 16,384 into 8,000 at first, and into 9,000 from sample 8,192 on.
from stream import blocks, write

for index, block in enumerate(blocks("h", 64)):
    gain = (8000 if 64 * index < 8192 else 9000) / 16384
    write("h", [round(gain * x) for x in block])
