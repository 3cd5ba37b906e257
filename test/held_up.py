#!/usr/bin/env python3
"""Keeps a walk from running, as busy processors do. Its account mustn't blame its own pace."""
import os, re, signal, subprocess, time

ENTRIES, RATE = 400, 200  # That's the walk's share of a ceiling of 250, and it starts at that.

os.mkdir("top")
for number in range(ENTRIES):
    open(f"top/{number}", "w").close()

command = [os.environ["PROGRAM"], "top", "--ceiling", "250", "--max-slowdown", "1000000"]
walk = subprocess.Popen(command, stdout=subprocess.DEVNULL, stderr=subprocess.PIPE, text=True)
while walk.poll() is None:
    walk.send_signal(signal.SIGSTOP)
    time.sleep(0.08)
    walk.send_signal(signal.SIGCONT)
    time.sleep(0.02)

account = walk.stderr.read()
assert walk.returncode == 0, account
minutes, seconds = re.search(r"(?:(\d+)m)?([\d.]+)s  waiting, at the ceiling", account).groups()
assert minutes is None and float(seconds) <= 1.5 * ENTRIES / RATE, account
assert "waiting for a processor, or suspended" in account, account
