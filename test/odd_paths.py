#!/usr/bin/env python3
"""Names the folder and the reference by paths that aren't UTF-8."""
import os, subprocess


def walk(*arguments):
    done = subprocess.run([os.environ["PROGRAM"], *arguments], capture_output=True)
    return done.returncode, done.stdout.count(b"\n"), done.stderr.decode()


for path in [b"caf\xe9/f", b"top/f", b"./r\xe9f"]:
    os.makedirs(os.path.dirname(path), exist_ok=True)
    with open(path, "w") as file:
        file.write("soup")

for options in [[], ["--reference", b"caf\xe9/f"]]:
    code, listed, messages = walk(b"caf\xe9", *options)
    assert (code, listed) == (0, 1) and "found nothing" not in messages, messages
    assert "they only time its name" in messages.splitlines()[0], messages

assert walk("top", "--reference", b"r\xe9f") == (2, 0, "yieldwalk: can't time the reference: its path isn't UTF-8\n")
