# An s16 filter: fir.py TAP...
import os, sys
from array import array
taps = [float(word) for word in sys.argv[1:]]
past, held = [0] * (len(taps) - 1), b""
while chunk := os.read(0, 65536):
    held += chunk
    size = len(held) // 2
    past += array("h", held[:2 * size])
    held = held[2 * size:]
    sums = [0.0] * size
    for k, tap in enumerate(reversed(taps)):
        sums = [s + tap * x for s, x in zip(sums, past[k:])]
    sys.stdout.buffer.write(array("h", [max(-32768, min(32767, round(s))) for s in sums]).tobytes())
    sys.stdout.buffer.flush()
    del past[:size]
