"""Writes a recording to try band.py on: one second of a tone, as f32 samples at 16 kHz."""
import math
import sys
from array import array

sys.stdout.buffer.write(array("f", (0.5 * math.sin(n / 5) for n in range(16000))).tobytes())
