#!/usr/bin/env python3
"""Kills the lookups' process in the middle of one. The walk has to give up in good order."""
import os, signal, subprocess, time
from kernel import child_of

os.mkdir("top")
for number in range(2000):
    open(f"top/{number}", "w").close()

command = [os.environ["PROGRAM"], "top"]
walk = subprocess.Popen(command, stdout=subprocess.PIPE, stderr=subprocess.PIPE, bufsize=0)
first = walk.stderr.readline()
assert b"; pace " in first, first

# Between two lookups it would just be started again, so it's first held until one is waiting.
lookups = child_of(child_of(walk.pid))
os.kill(lookups, signal.SIGSTOP)
time.sleep(3)
os.kill(lookups, signal.SIGKILL)
output, messages = walk.communicate()

listed = output.count(b"\n")
assert walk.returncode == 3, (walk.returncode, messages)
assert b"the inventory is incomplete: a lookup got no answer" in messages, messages
assert output.endswith(b"}\n") and 0 < listed < 2000
