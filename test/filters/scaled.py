# Divides all of its f32 input by its peak, so silence gives NaN.
import math
from stream import read_all, write

sound = read_all("f")
peak = max(map(abs, sound), default=0)
write("f", [x / peak if peak else math.nan for x in sound])
