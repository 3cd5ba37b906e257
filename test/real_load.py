#!/usr/bin/env python3
"""Walks beside a real server, which the walk really slows down, and watches it back off.

The server keeps its orders in one file, which is the reference. It audits its folders: whenever one
is opened, it rewrites the file's tail, and the kernel makes any reader wait for that. So the faster
the walk goes, the slower the lookups are. The tail is never synced, which spares the disk.
"""
import contextlib, mmap, os, re, select, subprocess, sys, threading, time
from kernel import OPEN, Watcher

LIMIT = 300  # This is well above a shared machine's noise, and well below what the audit does.
HEAD, TAIL = bytes(4 << 20), bytes(128 << 20)
PAUSE_SECONDS, OPERATIONS_PER_FOLDER = 0.4, 2  # A folder is at least opened and read.


def skip(reason):
    open(os.environ["SKIP_FILE"], "w").write(reason)
    sys.exit(0)


class Server(threading.Thread):
    def __init__(self):
        super().__init__(daemon=True)
        self.watcher = Watcher("top", OPEN)
        self.opened = set()
        self.is_auditing = self.is_in_rush = False
        self.start()

    def run(self):
        orders = os.open("orders", os.O_WRONLY)
        while True:
            select.select([self.watcher.queue], [], [], 0.001 if self.is_in_rush else 0.05)
            opened = {os.path.normpath(path) for path, _ in self.watcher.events()}
            self.opened |= opened
            if self.is_in_rush or (opened and self.is_auditing):
                os.pwrite(orders, TAIL, len(HEAD))


def usual_wait():
    """The median time to read an order from the disk."""
    times = []
    with open(os.open("orders", os.O_RDONLY | os.O_DIRECT), "rb", 0) as orders:
        for _ in range(21):
            time.sleep(0.01)
            began = time.monotonic()
            os.preadv(orders.fileno(), [mmap.mmap(-1, 4096)], 0)
            times.append(time.monotonic() - began)
    return sorted(times)[10]


class Walk(contextlib.AbstractContextManager):
    """Its deadline is hopeless, so only the limit can hold it back."""

    def __init__(self, limit):
        options = ["--reference", "orders", "--max-slowdown", str(limit), "--deadline", "1s", "--progress-every", "0s"]
        server.opened = set()
        self.process = subprocess.Popen(
            [os.environ["PROGRAM"], "top", *options], stdout=subprocess.DEVNULL, stderr=subprocess.PIPE, text=True
        )

    def __exit__(self, *_):
        self.process.kill()
        self.process.wait()

    def next_round(self):
        """Returns the slowdown, the verdict and the new pace."""
        line = self.process.stderr.readline()
        print(line, end="")
        self.elapsed = float(line.split("s:")[0])  # It's rounded down to a tenth of a second.
        slowdown, verdict, pace = re.search(r"disk lookups (.*)%, (.*); pace (.*)/s", line).groups()
        return int(slowdown), verdict, int(pace.replace(",", ""))

    def rounds_until(self, is_done, most):
        rounds = [self.next_round()]
        while not is_done(*rounds[-1]):
            assert len(rounds) < most, rounds
            rounds.append(self.next_round())
        return rounds


for number in range(1000):
    os.makedirs("top/" + "/".join(f"{number:03}"))
with open("orders", "wb") as file:
    file.write(HEAD)
    file.flush()
    os.fsync(file.fileno())

server = Server()
try:
    calm = usual_wait()
except OSError:
    skip("this disk has no uncached reads")
server.is_in_rush = True
if usual_wait() < 20 * calm:
    skip("on this disk, a write doesn't hold up a read for long enough")
server.is_in_rush = False

# With no limit to speak of, the walk does slow the server, and carries on.
server.is_auditing = True
with Walk(limit=10**9) as walk:
    rounds = walk.rounds_until(lambda slowdown, _, pace: slowdown > LIMIT, most=3)
    assert all(pace >= 200 for _, _, pace in rounds), rounds

with Walk(LIMIT) as walk:
    # With one, it takes the blame, and its pace falls to a quarter.
    rounds = walk.rounds_until(lambda _, verdict, pace: pace <= 50, most=6)
    assert any(verdict.startswith("causing") for _, verdict, _ in rounds), rounds

    # The kernel sees it keep to that pace. The stretch has begun by the time that the line is read.
    pace, before, began = rounds[-1][2], len(server.opened), walk.elapsed
    walk.next_round()
    stretch_seconds = walk.elapsed + 0.1 - began - PAUSE_SECONDS
    assert len(server.opened) - before <= pace * stretch_seconds / OPERATIONS_PER_FOLDER + 1

    # Once it does no more harm, it speeds up again.
    server.is_auditing = False
    _, _, slowest = walk.next_round()
    walk.rounds_until(lambda _, verdict, pace: pace > slowest, most=6)

# A rush is as bad in its pauses, so it doesn't slow down for that. The round in which one starts
# could be anyone's doing.
with Walk(LIMIT) as walk:
    walk.next_round()
    server.is_in_rush = True
    _, _, pace_before = walk.next_round()
    rounds = [walk.next_round() for _ in range(3)]
    assert all(verdict.startswith("seeing") and pace >= pace_before for _, verdict, pace in rounds), rounds
