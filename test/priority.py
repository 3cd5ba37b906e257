#!/usr/bin/env python3
"""Asks the kernel about the priorities of a walk that's under way."""
import os, subprocess

os.mkdir("top")
for number in range(5000):
    open(f"top/{number}", "w").close()

walk = subprocess.Popen([os.environ["PROGRAM"], "top"], stdout=subprocess.PIPE)
try:
    assert walk.stdout.readline()
    assert os.getpriority(os.PRIO_PROCESS, walk.pid) == 19
    assert subprocess.check_output(["ionice", "-p", str(walk.pid)]) == b"best-effort: prio 7\n"

    # The lookups' process has to wait as the server's own work does.
    [helper] = open(f"/proc/{walk.pid}/task/{walk.pid}/children").read().split()
    assert os.getpriority(os.PRIO_PROCESS, int(helper)) == os.getpriority(os.PRIO_PROCESS, 0)
    assert subprocess.check_output(["ionice", "-p", helper]) == subprocess.check_output(["ionice"])
finally:
    walk.kill()
    walk.wait()
