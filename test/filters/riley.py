# One f32 band of a fourth-order Linkwitz-Riley bank: riley.py RATE BAND BUFFER SIGN CROSSOVER...
import math, sys
from stream import chunks, write

rate, band, buffer, sign, *crossovers = map(int, sys.argv[1:])
sections = []
for index, hz in enumerate(crossovers):
    cos, alpha = math.cos(math.tau * hz / rate), math.sin(math.tau * hz / rate) / math.sqrt(2)
    if index < band:
        tops = 2 * [[(1 + cos) / 2, -1 - cos, (1 + cos) / 2]]
    elif index == band:
        tops = 2 * [[(1 - cos) / 2, 1 - cos, (1 - cos) / 2]]
    else:
        tops = [[1 - alpha, -2 * cos, 1 + alpha]]
    sections += [([c / (1 + alpha) for c in top + [-2 * cos, 1 - alpha]], [0, 0]) for top in tops]

write("f", [0] * buffer)
for chunk in chunks("f"):
    sound = [sign * x for x in chunk]
    for (b0, b1, b2, a1, a2), state in sections:
        for at, x in enumerate(sound):
            y = sound[at] = b0 * x + state[0]
            state[:] = b1 * x - a1 * y + state[1], b2 * x - a2 * y
    write("f", sound)
