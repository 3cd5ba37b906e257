#!/usr/bin/env python3
"""Asks the kernel about the priorities of a walk that's under way."""
import os, subprocess

os.mkdir("top")
for number in range(5000):
    open(f"top/{number}", "w").close()


def is_running(pid):
    return "zombie" not in open(f"/proc/{pid}/status").read()


# The folder is beside the home folder, is the home folder, and is above it.
for home in ["beside", "top", "top/home"]:
    os.makedirs(home, exist_ok=True)
    variables = {**os.environ, "HOME": os.path.abspath(home)}
    walk = subprocess.Popen([os.environ["PROGRAM"], "top"], stdout=subprocess.PIPE, env=variables)
    try:
        assert walk.stdout.readline()
        assert os.getpriority(os.PRIO_PROCESS, walk.pid) == 19
        assert subprocess.check_output(["ionice", "-p", str(walk.pid)]) == b"best-effort: prio 7\n"

        # The lookups' process has to wait as the server's own work does.
        children = open(f"/proc/{walk.pid}/task/{walk.pid}/children").read().split()
        [helper] = filter(is_running, children) if home == "top" else children
        assert os.getpriority(os.PRIO_PROCESS, int(helper)) == os.getpriority(os.PRIO_PROCESS, 0)
        assert subprocess.check_output(["ionice", "-p", helper]) == subprocess.check_output(["ionice"])

        # That one starts the process that runs the C code, in the sandbox.
        [confined] = open(f"/proc/{helper}/task/{helper}/children").read().split()
        assert os.getpriority(os.PRIO_PROCESS, int(confined)) == os.getpriority(os.PRIO_PROCESS, 0)
        assert "Seccomp:\t2" in open(f"/proc/{confined}/status").read()
    finally:
        walk.kill()
        walk.wait()
