#!/usr/bin/env python3
"""A walk doesn't go on timing a file that it picked once that's written to. It keeps a named one."""
import concurrent.futures, itertools, mmap, os, subprocess, sys, threading
from kernel import ACCESS, IS_FOLDER, OPEN, Watcher, is_on_disk

if not is_on_disk("."):
    open(os.environ["SKIP_FILE"], "w").write("this folder isn't on a disk")
    sys.exit(0)


def make_tree(top, empty_files, photos):
    for folder, count, contents in [("orders", empty_files, ""), ("photos", photos, "x")]:
        os.makedirs(f"{top}/{folder}")
        for number in range(count):
            with open(f"{top}/{folder}/{number}", "w") as file:
                file.write(contents)
            os.utime(f"{top}/{folder}/{number}", (10**9, 10**9))
    with open(f"{top}/orders.db", "wb") as file:
        file.write(bytes(64 << 10))


def in_place(path):
    file = os.open(path, os.O_WRONLY)
    return lambda: os.pwrite(file, bytes(100), 0)


def appending(path):
    file = os.open(path, os.O_WRONLY | os.O_APPEND)
    return lambda: os.write(file, b"x")


def through_memory(path):
    memory = mmap.mmap(os.open(path, os.O_RDWR), 0)
    return lambda: memory.__setitem__(0, 1)


def keeping_its_date(path):
    write, about = in_place(path), os.stat(path)
    return lambda: (write(), os.utime(path, ns=(about.st_atime_ns, about.st_mtime_ns)))


def by_replacing(path):
    def write():
        with open(f"{path}.new", "wb") as file:
            file.write(bytes(100))
        os.rename(f"{path}.new", path)

    return write


def walk_beside(top, write, *options, calm_rounds=0, is_once=False):
    """Returns each round's line of progress, and what the walk did to which files before the next."""
    watcher, is_over, rounds = Watcher(top, OPEN | ACCESS), threading.Event(), []

    def serve():
        while not is_over.wait(0.001):
            if len(rounds) >= calm_rounds:
                write()
                if is_once:
                    return

    threading.Thread(target=serve, daemon=True).start()
    command = [os.environ["PROGRAM"], top, "--max-slowdown", "1000000", "--progress-every", "0s", *options]
    with subprocess.Popen(command, stdout=subprocess.DEVNULL, stderr=subprocess.PIPE, text=True) as walk:
        for line in walk.stderr:
            events = {(os.path.relpath(path, top), mask) for path, mask in watcher.events() if not mask & IS_FOLDER}
            if rounds:
                rounds[-1][1].update(events)
            if "; pace " in line:
                rounds.append((line, set()))
    is_over.set()
    assert walk.returncode == 0, (top, rounds)
    return rounds


def ends_up_on_a_photo():
    make_tree("live", empty_files=300, photos=3000)
    line, events = walk_beside("live", in_place("live/orders.db"))[-1]
    assert "disk lookups" in line and {os.path.dirname(path) for path, _ in events} == {"photos"}, (line, events)


def with_no_other_file(top, is_named):
    make_tree(top, empty_files=5000, photos=0)
    options = ["--reference", f"{top}/orders.db"] if is_named else []
    rounds = walk_beside(top, in_place(f"{top}/orders.db"), *options)
    assert all(("disk lookups" if is_named else "name lookups") in line for line, _ in rounds[2:]), rounds


def leaves_it(writer, calm_rounds, is_once):
    """The live file is the oldest, and the only other one is found in the same round."""
    top = f"{writer.__name__}-{calm_rounds}-{is_once}"
    make_tree(top, empty_files=2000, photos=0)
    with open(f"{top}/menu", "w") as file:
        file.write("soup")
    os.utime(f"{top}/menu", (2**32, 2**32))
    write = writer(f"{top}/orders.db")
    rounds = walk_beside(top, write, "--ceiling", "300", calm_rounds=calm_rounds, is_once=is_once)

    assert not calm_rounds or ("orders.db", ACCESS) in rounds[0][1], (top, rounds)
    assert not any(path == "orders.db" for _, events in rounds[2:] for path, _ in events), (top, rounds)
    assert ("menu", ACCESS) in rounds[2][1], (top, rounds)


writers = [in_place, appending, through_memory, keeping_its_date, by_replacing]
with concurrent.futures.ThreadPoolExecutor(9) as pool:
    checks = [pool.submit(ends_up_on_a_photo)]
    checks += [pool.submit(with_no_other_file, *case) for case in [("picked", False), ("named", True)]]
    for writer, timing in itertools.product(writers, [(0, False), (2, False), (2, True)]):
        checks.append(pool.submit(leaves_it, writer, *timing))
    failures = [check.exception() for check in checks if check.exception()]
assert not failures, f"{len(failures)} of {len(checks)} walks were wrong, such as {failures[0]!r}"
