#!/usr/bin/env python3
"""Resumes after a million files in 1,000 folders, with one more folder of 1,000 left to walk."""
import bisect, json, os, re, shutil, signal, subprocess, sys

LINE = '{"path":"%s","kind":"%s","size":4,"modified":1700000000}\n'
CEILING = 100

for folder in ["0999", "1000"]:  # The earlier ones mustn't be looked at, so they needn't be there.
    os.makedirs(f"top/{folder}")
    for number in range(1000):
        open(f"top/{folder}/{number:04}", "w").close()
with open("part.jsonl", "w") as file:
    file.writelines(LINE % (f"{folder:04}", "folder") for folder in range(1001))
    for folder in range(1000):
        file.writelines(LINE % (f"{folder:04}/{number:04}", "file") for number in range(1000))
earlier = open("part.jsonl", "rb").read()


def start(file, *options, tracer=()):
    command = [*tracer, os.environ["PROGRAM"], "top", "--resume", file, "--max-slowdown", "1000000", *options]
    return subprocess.Popen(command, stdout=subprocess.PIPE, stderr=subprocess.PIPE, bufsize=0)


def stop_after(walk, size, pid):
    """Returns all that the walk printed, and its messages."""
    printed = bytearray()
    while len(printed) < size:
        piece = walk.stdout.read(1 << 20)
        assert piece, walk.stderr.read()
        printed += piece
    os.kill(pid(), signal.SIGTERM)
    rest, messages = walk.communicate()
    return printed + rest, messages


walk = start("part.jsonl")
whole, messages = walk.communicate()
assert walk.returncode == 0 and whole.startswith(earlier), messages
assert [json.loads(line)["path"] for line in whole[len(earlier) :].splitlines()] == [f"1000/{number:04}" for number in range(1000)]
assert re.search(rb"Complete: listed 1,002,001 entries in \S+ 1,001,001 came from the earlier inventory\.\n", messages), messages

# What it has printed when it's stopped in the copying is whole lines of FILE, but not all of them.
walk = start("part.jsonl")
printed, messages = stop_after(walk, 1 << 20, lambda: walk.pid)
assert walk.returncode == -signal.SIGTERM and b"--resume can go on" not in messages, messages
assert b"It was stopped while copying. Keep the earlier inventory, and resume from that." in messages, messages
assert len(printed) < len(earlier) and earlier.startswith(printed) and printed.endswith(b"\n")

if not shutil.which("strace") or subprocess.run(["strace", "-o", "trace", "true"]).returncode:
    open(os.environ["SKIP_FILE"], "w").write("strace can't run here, so the reads weren't counted")
    sys.exit(0)

tracer = ["strace", "-f", "-y", "-ttt", "-o", "trace", "-e", "trace=%file,read,pread64,preadv,preadv2"]
walk = start("part.jsonl", "--ceiling", str(CEILING), "--deadline", "1s", tracer=tracer)
stop_after(walk, 300 << 16, lambda: int(open(f"/proc/{walk.pid}/task/{walk.pid}/children").read()))

# Each lookup begins by opening the top folder.
trace = open("trace").read().splitlines()
reads = [line for line in trace if re.search(r"read\w*\(\d+<[^>]*part\.jsonl>", line)]
lookups = [line for line in trace if re.search(r'openat\(AT_FDCWD[^,]*, "top"', line)]
sizes = [int(size) for line in reads for size in re.findall(r"= (\d+)$", line)]
assert len(reads) >= 300 and lookups and max(sizes) <= 1 << 16, (len(reads), len(lookups))

times = sorted(float(line.split()[1]) for line in reads + lookups)
busiest = max(bisect.bisect_right(times, first + 1) - at for at, first in enumerate(times))
print(f"the busiest second had {busiest} operations")
assert busiest <= CEILING
