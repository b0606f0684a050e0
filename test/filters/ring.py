# Gives y[n] = x[n] + POLE * y[n-1]: ring.py KIND POLE
#   exact  is s16, and rounds only its output
#   fixed  is s16, and rounds what it feeds back too
#   noisy  is s16, and adds noise to its output
#   float  is f32
import random, sys
from stream import chunks, write

kind, pole = sys.argv[1], float(sys.argv[2])
code = "f" if kind == "float" else "h"
y = 0
for sound in chunks(code):
    for at, x in enumerate(sound):
        y = x + pole * y
        if kind == "fixed":
            y = round(y)
        noise = random.gauss(0, 3) if kind == "noisy" else 0
        sound[at] = y if kind == "float" else round(y + noise)
    write(code, sound)
