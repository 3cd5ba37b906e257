#!/usr/bin/env python3
"""Walks 200,000 files beside a spinning process on each processor, with the limit and without.

It takes 13 minutes, and needs the machine to itself. Run it in an empty folder on a disk, with the
built program's path in PROGRAM.
"""
import os, re, subprocess

SECONDS, WALKS = 120, 3


def walk(*options):
    """Returns the number of entries, and the seconds of each kind of waiting for its pace."""
    spin = ["sh", "-c", "while :; do :; done"]
    spinners = [
        subprocess.Popen(["timeout", str(SECONDS + 2), "taskset", "-c", str(processor), *spin])
        for processor in os.sched_getaffinity(0)
    ]
    command = ["timeout", str(SECONDS), os.environ["PROGRAM"], "top", *options]
    done = subprocess.run(command, capture_output=True, text=True)
    for spinner in spinners:
        spinner.wait()
    print(*options, done.stderr[done.stderr.index("INCOMPLETE") :], flush=True)
    waits = re.findall(r"(?:(\d+)m)?([\d.]+)s  waiting, (.*)", done.stderr)
    return done.stdout.count("\n"), {cause: int(minutes or 0) * 60 + float(rest) for minutes, rest, cause in waits}


for number in range(200_000):
    os.makedirs(f"top/{number // 1000}", exist_ok=True)
    with open(f"top/{number // 1000}/{number}", "w") as file:
        file.write("soup")
os.sync()

limited, unlimited = zip(*[(walk(), walk("--max-slowdown", "1000000")) for _ in range(WALKS)])
listed, most = (sum(count for count, _ in walks) for walks in (limited, unlimited))
waiting = sum(sum(waits.values()) for _, waits in limited)
own = sum(waits.get("to keep my own slowdown under the limit", 0) for _, waits in limited)
print(f"It listed {listed:,} against {most:,}, and put {own:.0f}s of {waiting:.0f}s of waiting down to itself.")
assert listed * 2 >= most and own * 2 < waiting
