# Reads and writes raw samples for the filters here. `code` is "h" for s16, or "f" for f32.
import os, sys
from array import array


def chunks(code):
    """Yields the samples as soon as they come."""
    width, held = array(code).itemsize, b""
    while chunk := os.read(0, 65536):
        held += chunk
        whole = len(held) // width * width
        yield array(code, held[:whole])
        held = held[whole:]


def blocks(code, size):
    """Yields `size` samples at a time, and drops a last block that isn't full."""
    size *= array(code).itemsize
    while len(block := sys.stdin.buffer.read(size)) == size:
        yield array(code, block)


def read_all(code):
    return array(code, sys.stdin.buffer.read())


def write(code, samples):
    sys.stdout.buffer.write(array(code, samples).tobytes())
    sys.stdout.buffer.flush()
