# Passes s16 samples on at once, and fills its last block of 1,024 when its input ends.
from stream import chunks, write

count = 0
for sound in chunks("h"):
    write("h", sound)
    count += len(sound)
write("h", [0] * (-count % 1024))
