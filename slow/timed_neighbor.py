#!/usr/bin/env python3
"""Walks beside a neighbor that reads 512 MiB past the cache every 2 s, and then with random gaps.

It takes 10 minutes, and needs the machine to itself. Run it in an empty folder on a disk, with the
built program's path in PROGRAM.
"""
import contextlib, mmap, multiprocessing, os, random, re, select, statistics, subprocess, sys, time

sys.path.append(os.path.join(os.path.dirname(os.path.abspath(__file__)), "../test"))
from kernel import OPEN, Watcher

PERIOD, BURST = 2, 512 << 20
HEAD, TAIL = bytes(4 << 20), bytes(128 << 20)


def sleep_until_tick(lead=0):
    time.sleep(PERIOD - (time.monotonic() + lead) % PERIOD)


def neighbor(is_timed):
    file, buffer = os.open("unrelated", os.O_RDONLY | os.O_DIRECT), mmap.mmap(-1, BURST)
    while True:
        sleep_until_tick() if is_timed else time.sleep(random.uniform(0.5, 1.5) * PERIOD)
        os.preadv(file, [buffer], 0)


def server():
    """As in test/real_load.py, it holds up the readers of its orders whenever a folder is opened."""
    watcher, orders = Watcher("audited", OPEN), os.open("orders", os.O_WRONLY)
    while select.select([watcher.queue], [], []) and watcher.events():
        os.pwrite(orders, TAIL, len(HEAD))


@contextlib.contextmanager
def running(job, *arguments):
    process = multiprocessing.get_context("fork").Process(target=job, args=arguments, daemon=True)
    process.start()
    time.sleep(2 * PERIOD)
    yield
    process.kill()
    process.join()


def start_walk(seconds, *arguments):
    command = ["timeout", str(seconds), os.environ["PROGRAM"], *arguments, "--ceiling", "200", "--progress-every", "0s"]
    return subprocess.Popen(command, stdout=subprocess.DEVNULL, stderr=subprocess.PIPE, text=True)


def harmless_walks(is_timed):
    """Returns how many entries each of four walks listed."""
    with running(neighbor, is_timed):
        walks = [time.sleep(0.5) or start_walk(200, "top") for _ in range(4)]
        accounts = [walk.communicate()[1] for walk in walks]
    return [int(re.search(r"listed ([\d,]+)", account)[1].replace(",", "")) for account in accounts]


def harmful_walk(is_timed):
    """Returns the average pace of its last 20 rounds."""
    with running(neighbor, is_timed), running(server):
        sleep_until_tick(lead=0.2)
        messages = start_walk(80, "audited", "--reference", "orders").communicate()[1]
    return statistics.mean(int(pace) for pace in re.findall(r"pace (\d+)/s", messages)[-20:])


for name, size in [("unrelated", BURST), ("orders", len(HEAD)), ("top/!old", 8192)]:
    os.makedirs(os.path.dirname(name) or ".", exist_ok=True)
    with open(name, "wb") as file:
        file.write(os.urandom(size))
for number in range(200_000):
    os.makedirs(f"top/{number // 1000}", exist_ok=True)
    open(f"top/{number // 1000}/{number}", "w").close()
for number in range(15_000):
    os.makedirs(f"audited/{number // 100}/{number}")
os.sync()

timed, untimed = harmless_walks(True), harmless_walks(False)
print(f"Harmless walks listed {timed} beside the timer, and {untimed} with random gaps.", flush=True)
timed_pace, untimed_pace = harmful_walk(True), harmful_walk(False)
print(f"A harmful walk ended at {timed_pace:.0f} a second beside the timer, and {untimed_pace:.0f} with random gaps.")
assert min(timed) * 2 >= statistics.mean(untimed)
assert timed_pace * 3 <= 160  # That's its share of the ceiling.
