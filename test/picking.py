#!/usr/bin/env python3
"""A walk times the disk even if its oldest files are no use for that, or one stops being."""
import os, subprocess, sys
from kernel import is_on_disk

if not is_on_disk("."):
    open(os.environ["SKIP_FILE"], "w").write("this folder isn't on a disk")
    sys.exit(0)


def make_tree(top):
    """Returns the oldest file of each of its folders."""
    oldest = []
    for customer in range(100):
        os.makedirs(f"{top}/{customer:02}")
        for name in ["key", *range(20)]:
            with open(f"{top}/{customer:02}/{name}", "w") as file:
                file.write("soup")
        oldest.append(f"{top}/{customer:02}/key")
        os.utime(oldest[-1], (0, 0))
    return oldest


def check(top, after_two_rounds=lambda: None):
    options = ["--ceiling", "300", "--max-slowdown", "1000000", "--progress-every", "0s"]
    command = [os.environ["PROGRAM"], top, *options]
    with subprocess.Popen(command, stdout=subprocess.DEVNULL, stderr=subprocess.PIPE, text=True) as walk:
        lines = [walk.stderr.readline() for _ in range(2)]
        after_two_rounds()
        lines += walk.stderr.readlines()
    last_round = [line for line in lines if "; pace " in line][-1]
    is_right = walk.returncode == 0 and "disk lookups" in last_round and "may have missed" not in lines[-1]
    assert is_right, "".join([f"{top}:\n", *lines])


# Even root's lookups can't read these.
for path in make_tree("private"):
    os.chmod(path, 0)
check("private")

# A log that's rotated by copying is emptied in place.
log = make_tree("rotated")[0]
check("rotated", lambda: os.truncate(log, 0))
