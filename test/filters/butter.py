# An s16 Butterworth filter at 7,000 Hz of 16,000, which reads all its input first:
# butter.py SIGN ORDER, where SIGN is 1 for a low-pass and -1 for a high-pass
import math, sys
from stream import read_all, write

sign, order = map(int, sys.argv[1:])
k = math.tan(math.pi * 7000 / 16000)
x = list(read_all("h"))
for i in range(1, order, 2):
    d, u, v = 2 * k * math.sin(math.pi * i / 2 / order), 0, 0
    for n in range(len(x)):
        w = (x[n] - 2 * (k * k - 1) * u - (1 - d + k * k) * v) / (1 + d + k * k)
        x[n], u, v = k ** (1 + sign) * (w + 2 * sign * u + v), w, u
write("h", map(round, x))
