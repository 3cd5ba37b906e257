#!/usr/bin/env python3
"""Progress says "disk lookups" just when the kernel sees the lookups reach a disk."""
import concurrent.futures, itertools, os, subprocess, sys
from kernel import child_of

PART_SIZE = 1 << 16


def blocks_read(pid):
    counts = dict(line.split(": ") for line in open(f"/proc/{pid}/io"))
    return int(counts["read_bytes"]) // 4096


def second_round(*arguments):
    """Returns its line of progress, and how many blocks the lookups read from a disk during it."""
    command = [os.environ["PROGRAM"], *arguments, "--ceiling", "250", "--progress-every", "0s"]
    with subprocess.Popen(command, stdout=subprocess.DEVNULL, stderr=subprocess.PIPE, text=True) as walk:
        try:
            walk.stderr.readline()
            lookups = child_of(child_of(walk.pid))
            before = blocks_read(lookups)
            return walk.stderr.readline(), blocks_read(lookups) - before
        finally:
            walk.kill()


def make_file(path, parts):
    with open(path, "wb", 0) as file:
        for number, part in enumerate(parts):
            at = number * PART_SIZE
            if part == "hole":
                file.truncate(at + PART_SIZE)
            elif part == "preallocated":
                os.posix_fallocate(file.fileno(), at, PART_SIZE)
            else:
                os.pwrite(file.fileno(), {"byte": b"x", "zeros": bytes(PART_SIZE)}[part], at)


def check(parts):
    """Returns a line for each walk that's wrong."""
    top = "-".join(["top", *parts])
    os.makedirs(f"{top}/orders")
    for number in range(700):  # The first round takes 240 of them, and the second up to 420.
        os.link("empty", f"{top}/orders/{number}")
    make_file(f"{top}/journal", parts)

    wrong = ""
    for options in [[], ["--reference", f"{top}/journal"]]:
        line, blocks = second_round(top, *options)
        if ("disk lookups" in line) != (blocks > 10):
            wrong += f"{top} {options}: {blocks} blocks were read in {line}"
    return wrong


if not os.path.exists("/proc/self/io"):
    open(os.environ["SKIP_FILE"], "w").write("this kernel doesn't count a process's reads")
    sys.exit(0)

open("empty", "w").close()
kinds = ["byte", "zeros", "hole", "preallocated"]
layouts = [parts for count in range(3) for parts in itertools.product(kinds, repeat=count)]
with concurrent.futures.ThreadPoolExecutor(6) as pool:
    wrong = "".join(pool.map(check, layouts))
assert not wrong, wrong
