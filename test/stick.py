# Passes s16 samples on, and adds 4 to each from its first sound on.
import os, sys
from array import array
offset, held = 0, b""
while chunk := os.read(0, 65536):
    held += chunk
    whole = len(held) // 2 * 2
    x, held = array("h", held[:whole]), held[whole:]
    for n, v in enumerate(x):
        if v: offset = 4
        x[n] = v + offset
    sys.stdout.buffer.write(x.tobytes())
    sys.stdout.buffer.flush()
