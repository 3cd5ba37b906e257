#!/usr/bin/env python3
"""Swaps folders and the reference for links in the middle of a real walk, and watches outside."""
import json, os, signal, subprocess
from kernel import OPEN, Watcher

SLOW = 1500  # This many entries keep the walk in top/a/b for several rounds.
for tree in ["top", "outside"]:
    for folder in ["a/b", "a/c", "relative", "absolute", "chained", "parent"]:
        os.makedirs(f"{tree}/{folder}")
        open(f"{tree}/{folder}/{'secret' if tree == 'outside' else 'dish'}", "w").close()
    for number in range(SLOW):
        open(f"{tree}/a/b/{number}", "w").close()
os.symlink("../outside", "top/hop")
open("top/recipe", "w").close()  # It's empty, so only a link could lead the lookups to it.
for path in ["top/menu", f"outside/a/b/{SLOW - 1}"]:
    with open(path, "w") as file:
        file.write("soup")
os.utime("top/menu", (0, 0))  # The oldest file becomes the reference.

swaps = {
    "a": "../outside/a",  # The walk is below this one, and has yet to enter a/c.
    "relative": "../outside/relative",
    "absolute": os.path.abspath("outside/absolute"),
    "chained": "hop/chained",
    "parent": "..",
    "menu": "recipe",  # The sandbox would refuse a link that led outside, but not this one.
}
outside, inside = Watcher("outside"), Watcher("top", OPEN)

options = ["--ceiling", "300", "--max-slowdown", "1000000"]
walk = subprocess.Popen([os.environ["PROGRAM"], "top", *options], stdout=subprocess.PIPE, stderr=subprocess.PIPE, bufsize=0)
output = b""
while b'"a/b/' not in output:
    piece = walk.stdout.read(1 << 20)
    assert piece
    output += piece

walk.send_signal(signal.SIGSTOP)
try:
    for name, target in swaps.items():
        os.rename(f"top/{name}", f"moved-{name}")
        os.symlink(target, f"top/{name}")
finally:
    walk.send_signal(signal.SIGCONT)
rest, messages = walk.communicate()

lines = [json.loads(line) for line in (output + rest).splitlines()]
entries = {line["path"]: line for line in lines if "unread" not in line}
assert outside.events() == []
assert "top/recipe" not in dict(inside.events())
assert entries[f"a/b/{SLOW - 1}"]["size"] == 0
assert {path for path in entries if "/" in path and not path.startswith("a/b/")} == {"a/b", "a/c"}
assert "a/b/secret" not in entries

# It says which folders it missed, and doesn't call the inventory complete.
missed = [line.split('"')[1] for line in messages.decode().splitlines() if "can't read" in line]
assert missed == ["a/c", "absolute", "chained", "parent", "relative"], messages
assert [line for line in lines if "unread" in line] == [{"unread": path, "error": "denied"} for path in missed]
assert walk.returncode == 1 and b"INCOMPLETE" in messages

# The watcher would have seen a link being followed.
os.listdir("top/relative")
assert outside.events()
