#!/usr/bin/env python3
"""YIELDWALK_HOME is refused unless it's empty, or the real path of the folder that's named."""
import os, subprocess
from kernel import is_on_disk


def run(folder, value, home="beside"):
    variables = {**os.environ, "HOME": os.path.abspath(home)}
    if value is not None:
        variables["YIELDWALK_HOME"] = value
    command = [os.environ["PROGRAM"], folder, "--max-slowdown", "1000000"]
    return subprocess.run(command, env=variables, capture_output=True, text=True)


for folder, count in [("top", 300), ("other", 1), ("beside", 1), ("line\nbreak", 1), ("top/below", 1)]:
    os.mkdir(folder)
    for number in range(count):  # The first round takes 240 of them.
        with open(f"{folder}/{number}", "w") as file:
            file.write("soup")
os.symlink("top", "link")
real = os.path.realpath

others = ["other", "gone", " ", "top", real("other"), real("top/below"), real("top/0"), os.path.abspath("link")]
for folder, value in [("top", value) for value in others] + [("gone", real("gone")), ("/proc/sys/fs", real("top"))]:
    done = run(folder, value)
    assert (done.returncode, done.stdout) == (2, "") and "YIELDWALK_HOME" in done.stderr, (value, done)

# Stet refuses to grant these before the program begins, so the message is its own.
for value in ["/", "/proc", real(".")]:
    done = run("top", value)
    assert (done.returncode, done.stdout) == (2, "") and f" {value}, " in done.stderr, (value, done)

for folder, value, home in [
    ("top", None, "top"),
    ("top", "", "top"),
    ("top", "", "beside"),
    ("link", real("top"), "top"),
    ("top", real("top"), "beside"),
]:
    done = run(folder, value, home)
    assert done.returncode == 0 and len(done.stdout.splitlines()) == 302, (value, done.stderr)
    assert ("may have missed" not in done.stderr) == is_on_disk("."), done.stderr

# Its own value is accepted even where the sandbox can't use it.
assert run("line\nbreak", None, home="line\nbreak").returncode == 0
