#!/usr/bin/env python3
"""A disk lookup's time includes its read.

This needs no particular disk, and never skips. A busy machine can only make a lookup longer, so it
can't fail right code. To pass wrong code, it would have to hold up every one of the lookups.
"""
import os, shutil, subprocess

HELD_MILLIS = 50

# The copy keeps out a src/stet.h, which `stet foreign` may have left beside the library.
here = os.path.dirname(__file__)
shutil.copytree(f"{here}/held_read", "test/held_read")
os.mkdir("src")
shutil.copy(f"{here}/../src/lookups.c", "src")
subprocess.run(["cc", "-Itest/held_read", "test/held_read/main.c", "-o", "lookup"], check=True)

os.makedirs("top/orders")
with open("top/orders/1", "w") as file:
    file.write("soup")

# A named reference is the place itself, and one that the walk found is below it.
for place, below in [("top/orders/1", ""), ("top", "orders/1")] * 10:
    reads, nanos = map(int, subprocess.check_output(["./lookup", place, below, str(HELD_MILLIS)]).split())
    assert reads == 1, f"the lookup made {reads} reads by pread"
    assert nanos >= HELD_MILLIS * 1_000_000, f"its read took {HELD_MILLIS} ms, but the lookup's time is {nanos} ns"
