#!/usr/bin/env python3
"""Kills the lookups' process in the middle of one. The walk has to give up in good order."""
import contextlib, os, signal, subprocess, time
from kernel import child_of

ENTRIES = 10_000

os.mkdir("top")
for number in range(ENTRIES):
    open(f"top/{number}", "w").close()

with open("inventory", "wb") as inventory:
    walk = subprocess.Popen([os.environ["PROGRAM"], "top"], stdout=inventory, stderr=subprocess.PIPE, bufsize=0)
first = walk.stderr.readline()
assert b"; pace " in first, first

# About half of these come between two lookups, and then the process is just started again.
helper = child_of(walk.pid)
while walk.poll() is None:
    with contextlib.suppress(ValueError, FileNotFoundError, ProcessLookupError):  # It isn't running.
        os.kill(child_of(helper), signal.SIGKILL)
    time.sleep(0.3)

output, messages = open("inventory", "rb").read(), walk.stderr.read()
assert walk.returncode == 3, (walk.returncode, messages)
assert b"the inventory is incomplete: a lookup got no answer" in messages, messages
assert output.endswith(b"}\n") and output.count(b"\n") < ENTRIES
