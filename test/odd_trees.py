#!/usr/bin/env python3
"""Walks real trees with odd names and kinds, and one that's deeper than a path can be."""
import json, os, resource, subprocess


def walk(folder):
    few_files = lambda: resource.setrlimit(resource.RLIMIT_NOFILE, (100, 100))
    command = [os.environ["PROGRAM"], folder]
    done = subprocess.run(command, stdout=subprocess.PIPE, check=True, preexec_fn=few_files)
    return [json.loads(line) for line in done.stdout.split(b"\n")[:-1]]


os.mkdir("odd")
for name in [b"new\nline", b"caf\xc3\xa9", b"bad\xff", b"bad\xfe", b"n" * 255]:
    open(b"odd/" + name, "w").close()
os.mkfifo("odd/pipe")
os.symlink(".", "odd/loop")
os.symlink("nowhere", "odd/dangling")
os.symlink("odd", "link-to-odd")
entries = walk("odd")
assert [(entry["path"], entry["kind"]) for entry in entries] == [
    ("bad\U0010fefe", "file"),
    ("bad\U0010feff", "file"),
    ("café", "file"),
    ("dangling", "link"),
    ("loop", "link"),
    ("new\nline", "file"),
    ("n" * 255, "file"),
    ("pipe", "pipe"),
], entries
assert walk("link-to-odd") == entries

# Each level has a folder that's walked after the deep one, so the walk has to find its way back.
start, deep, prefix, expected = os.getcwd(), "d" * 60, "", []
os.mkdir("deep")
os.chdir("deep")
for _ in range(200):
    os.makedirs("later/inside")
    os.mkdir(deep)
    os.chdir(deep)
    expected += [prefix + "later", prefix + "later/inside", prefix + deep]
    prefix += deep + "/"
os.chdir(start)
try:
    assert sorted(entry["path"] for entry in walk("deep")) == sorted(expected)
finally:
    subprocess.run(["rm", "-rf", "deep"], check=True)
