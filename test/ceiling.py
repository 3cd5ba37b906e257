#!/usr/bin/env python3
"""Counts the operations that the kernel really sees, in a walk that's frozen for a while midway."""
import bisect, os, re, shutil, signal, subprocess, sys, time

CEILING = 200

if not shutil.which("strace") or subprocess.run(["strace", "-o", "trace", "true"]).returncode:
    open(os.environ["SKIP_FILE"], "w").write("strace can't run here")
    sys.exit(0)

for folder in range(30):
    os.makedirs(f"top/{folder}")
    for number in range(20):
        with open(f"top/{folder}/{number}", "w") as file:
            file.write("soup")

tracer = ["strace", "-f", "-ttt", "-o", "trace", "-e", "trace=%file,getdents64"]
options = ["--ceiling", str(CEILING), "--max-slowdown", "1000000", "--deadline", "1s"]
walk = subprocess.Popen(tracer + [os.environ["PROGRAM"], "top"] + options, stdout=subprocess.PIPE)
lines = [walk.stdout.readline()]
pid = int(open(f"/proc/{walk.pid}/task/{walk.pid}/children").read())
time.sleep(0.8)
os.kill(pid, signal.SIGSTOP)
time.sleep(2)
os.kill(pid, signal.SIGCONT)
lines += walk.stdout.readlines()
assert walk.wait() == 0 and len(lines) == 630

# The walk opens, lists and examines. Each lookup begins by opening the top folder.
operation = re.compile(r'openat2\(|getdents64\(|(newfstatat|statx)\(\d+, "\d|openat\(AT_FDCWD, "top"')
trace = open("trace").read().splitlines()
start = next(at for at, line in enumerate(trace) if re.search(r'openat2\(AT_FDCWD, "top/?"', line))
times = sorted(float(line.split()[1]) for line in trace[start:] if operation.search(line))
assert len(times) > 630 + 31 * 3, len(times)

busiest = max(bisect.bisect_right(times, first + 1) - at for at, first in enumerate(times))
print(f"the busiest second had {busiest} operations")
assert busiest <= CEILING
