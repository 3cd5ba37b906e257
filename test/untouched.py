#!/usr/bin/env python3
"""A real walk leaves every file as it was, and reads none but its reference."""
import multiprocessing, os, subprocess
from kernel import ACCESS, CLOSE_NOWRITE, IS_FOLDER, OPEN, Watcher, is_on_disk, snapshot

# The second round is the first to time a file that the walk picked, and it only gets a line of progress
# if the walk goes on after it. The first round takes 240 entries, and the second up to 525.
ORDERS = 1000


def check(place, home, options, reference):
    for folder in ["top/orders/empty", "beside"]:
        os.makedirs(f"{place}/{folder}")
    files = ["top/oldest", "top/named", "beside/named"] + [f"top/orders/{number}" for number in range(ORDERS)]
    for age, name in enumerate(files):
        with open(f"{place}/{name}", "w") as file:
            file.write("soup")
        os.utime(f"{place}/{name}", (0, age))  # A plain read would update so old a time of access.
    os.mkfifo(f"{place}/top/pipe")
    os.symlink("../beside/named", f"{place}/top/link")
    os.link(f"{place}/top/named", f"{place}/top/second-name")

    before, watcher = snapshot(place), Watcher(place)
    command = [os.environ["PROGRAM"], "top", "--max-slowdown", "1000000", "--progress-every", "1s", *options]
    variables = {**os.environ, "HOME": os.path.abspath(f"{place}/{home}")}
    done = subprocess.run(command, cwd=place, env=variables, capture_output=True, text=True)
    events = watcher.events()
    assert done.returncode == 0 and len(done.stdout.splitlines()) == ORDERS + 7, done.stderr

    # Nothing is changed even for a moment, or opened to write.
    assert all(mask & ~(OPEN | ACCESS | CLOSE_NOWRITE | IS_FOLDER) == 0 for _, mask in events), events
    assert all(os.stat(f"{place}/{name}").st_atime == 0 for name in files)
    assert snapshot(place) == before

    opened = {os.path.relpath(path, place) for path, mask in events if not mask & IS_FOLDER}
    keeps_trying = reference == {"top/oldest"} and not is_on_disk(place)  # No file will do there.
    assert opened >= reference if keeps_trying else opened == reference, (place, opened)
    was_read = any(mask == ACCESS for _, mask in events)
    assert ("disk lookups" in done.stderr) == (was_read and is_on_disk(place)), done.stderr


cases = [
    ("beside-home", "beside", [], {"top/oldest"}),
    ("home", "top", [], {"top/oldest"}),
    ("above-home", "top/orders", [], set()),
    ("named-inside", "beside", ["--reference", "top/named"], {"top/named"}),
    ("named-outside", "top", ["--reference", "beside/named"], {"beside/named"}),
    ("named-folder", "beside", ["--reference", "top/orders"], set()),
]

# Threads won't do. A child that one starts briefly holds any file that another's snapshot has open,
# and that case's watcher would take the child's closing of it for the walk's.
with multiprocessing.get_context("fork").Pool(len(cases)) as pool:
    pool.starmap(check, cases, chunksize=1)
