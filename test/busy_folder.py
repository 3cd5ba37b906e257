#!/usr/bin/env python3
"""Walks a huge folder in which orders keep arriving, being renamed and being removed."""
import collections, json, os, subprocess, threading

staying = [f"menu-{number}" for number in range(50_000)]
os.mkdir("top")
for name in staying:
    open(f"top/{name}", "w").close()

is_over = threading.Event()


def take_orders(kitchen):
    number = 0
    while not is_over.wait(0.001):
        order = f"top/order-{kitchen}-{number}"
        os.mkdir(f"{order}.new")
        os.rename(f"{order}.new", order)
        if number >= 200:
            os.rmdir(f"top/order-{kitchen}-{number - 200}")
        number += 1


kitchens = [threading.Thread(target=take_orders, args=[kitchen]) for kitchen in range(2)]
for kitchen in kitchens:
    kitchen.start()
try:
    command = [os.environ["PROGRAM"], "top", "--ceiling", "100000", "--max-slowdown", "1000000"]
    done = subprocess.run(command + ["--deadline", "1s"], stdout=subprocess.PIPE, check=True)
finally:
    is_over.set()

counts = collections.Counter(json.loads(line)["path"] for line in done.stdout.splitlines())
assert all(counts[name] == 1 for name in staying)
assert set(counts.values()) == {1}
