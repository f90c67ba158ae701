#!/usr/bin/env python3
"""Has the built program, $PROGRAM, move a stored path past the limit of its 4-byte length.

It needs 4 GB in this folder, and 17 GB of memory.
"""
import os
import struct
import subprocess

SIZE = 2**32 - 1

with open("long.scene", "wb") as out:
    out.write(struct.pack("<4sQ4sQI", b"SCN1", SIZE + 16, b"STRS", SIZE + 4, SIZE) + b"/a/")
    for at in range(3, SIZE, 1 << 20):
        out.write(b"x" * min(1 << 20, SIZE - at))
with open("long.map", "wb") as out:
    out.write(b"/a => /ab\n")
open("long.listing", "wb").close()

arguments = "move long.scene --map long.map --listing long.listing --out longer.scene".split()
run = subprocess.run([os.environ["PROGRAM"], *arguments], capture_output=True)
os.remove("long.scene")
assert run.stderr == b"scenemove: long.scene: byte 28: the moved path is too long to store\n", run
assert run.returncode == 2 and not os.path.exists("longer.scene")
