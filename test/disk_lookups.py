#!/usr/bin/env python3
"""Progress says "disk lookups" just when the kernel sees the lookups reach a disk."""
import os, subprocess, sys

SIZE = 1 << 20


def blocks_read(pid):
    counts = dict(line.split(": ") for line in open(f"/proc/{pid}/io"))
    return int(counts["read_bytes"]) // 4096


def child_of(pid):
    return int(open(f"/proc/{pid}/task/{pid}/children").read())


def second_round(*arguments):
    """Returns its line of progress, and how many blocks the lookups read from a disk during it."""
    command = [os.environ["PROGRAM"], *arguments, "--progress-every", "0s"]
    with subprocess.Popen(command, stdout=subprocess.DEVNULL, stderr=subprocess.PIPE, text=True) as walk:
        try:
            walk.stderr.readline()
            lookups = child_of(child_of(walk.pid))
            before = blocks_read(lookups)
            return walk.stderr.readline(), blocks_read(lookups) - before
        finally:
            walk.kill()


if not os.path.exists("/proc/self/io"):
    open(os.environ["SKIP_FILE"], "w").write("this kernel doesn't count a process's reads")
    sys.exit(0)

os.makedirs("top/orders")
for number in range(1000):
    open(f"top/orders/{number}", "w").close()
with open("top/journal", "wb") as file:
    os.posix_fallocate(file.fileno(), 0, SIZE)

line, blocks = second_round("top")
assert ("disk lookups" in line) == (blocks > 10), (line, blocks)
