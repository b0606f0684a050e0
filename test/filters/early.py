# Adds to each s16 sample half of the one that comes 5,000 later.
from stream import read_all, write

sound = list(read_all("h"))
write("h", [x + later // 2 for x, later in zip(sound, sound[5000:] + [0] * 5000)])
