# An s16 filter: fir.py TAP...
import sys
from stream import chunks, write

taps = [float(word) for word in sys.argv[1:]]
past = [0] * (len(taps) - 1)
for sound in chunks("h"):
    past += sound
    sums = [0.0] * len(sound)
    for k, tap in enumerate(reversed(taps)):
        sums = [s + tap * x for s, x in zip(sums, past[k:])]
    write("h", [max(-32768, min(32767, round(s))) for s in sums])
    del past[:len(sound)]
