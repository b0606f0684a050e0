# Passes s16 samples on six at a time, in a way that makes its need hard to see: awkward.py KIND
#   thinks    is busy for 0.3 s before its first answer
#   threads   has a second thread, which is idle
#   restless  polls its input, and so never waits for it
import os, sys, threading, time

kind = sys.argv[1]
if kind == "threads":
    threading.Thread(target=threading.Event().wait, daemon=True).start()
if kind == "restless":
    os.set_blocking(0, False)
is_first = True
while (block := sys.stdin.buffer.read(12)) != b"":
    if block is None:
        time.sleep(0.001)
        continue
    if kind == "thinks" and is_first:
        end = time.monotonic() + 0.3
        while time.monotonic() < end:
            pass
    is_first = False
    os.write(1, block)
