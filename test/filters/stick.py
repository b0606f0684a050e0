# Passes s16 samples on, and adds 4 to each from its first sound on.
from stream import chunks, write

offset = 0
for sound in chunks("h"):
    for at, x in enumerate(sound):
        if x:
            offset = 4
        sound[at] = x + offset
    write("h", sound)
