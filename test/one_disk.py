#!/usr/bin/env python3
"""Walks the mounts that the machine already has, with --one-disk. It makes none of its own."""
import json, os, re, subprocess, sys, tempfile
from kernel import IS_FOLDER, Watcher


def plain_walk(folder, disk, prefix=""):
    """Returns the paths, and those of them that are folders on another disk."""
    entries = sorted(os.scandir(folder), key=lambda entry: os.fsencode(entry.name))
    paths, others = [prefix + entry.name for entry in entries], []
    for entry in entries:
        if not entry.is_dir(follow_symlinks=False):
            continue
        if entry.stat(follow_symlinks=False).st_dev != disk:
            others.append(prefix + entry.name)
            continue
        below = plain_walk(entry.path, disk, f"{prefix}{entry.name}/")
        paths, others = paths + below[0], others + below[1]
    return paths, others


def walk(folder, *options):
    """Returns the inventory, its paths, and the folders that weren't entered."""
    command = [os.environ["PROGRAM"], folder, "--one-disk", "--max-slowdown", "1000000", *options]
    done = subprocess.run(command, capture_output=True, text=True)
    assert done.returncode == 0 and "Complete" in done.stderr, done
    assert "vanished" not in done.stderr, done
    paths = [json.loads(line)["path"] for line in done.stdout.splitlines()]
    named = re.findall(r"""^yieldwalk: not entering "(.*)": it's on another disk$""", done.stderr, re.M)
    return done.stdout, paths, named


def resume(folder, earlier):
    with open("part.jsonl", "w") as file:
        file.write(earlier)
    return walk(folder, "--resume", "part.jsonl")


if os.stat("/dev/shm").st_dev == os.stat("/dev").st_dev or os.path.islink("/dev/shm"):
    open(os.environ["SKIP_FILE"], "w").write("/dev/shm isn't a disk of its own")
    sys.exit(0)

with open("reference", "w") as file:
    file.write("soup")
os.symlink("/dev", "link")
try:
    expected = plain_walk("/dev", os.stat("/dev").st_dev)
except PermissionError:
    open(os.environ["SKIP_FILE"], "w").write("some of /dev can't be read")
    sys.exit(0)

with tempfile.TemporaryDirectory(dir="/dev/shm") as beyond:
    os.makedirs(f"{beyond}/old/x")
    watcher = Watcher(beyond)
    for folder, options in [("/dev", []), ("link", []), ("/dev", ["--reference", "reference"])]:
        inventory, *found = walk(folder, *options)
        assert tuple(found) == expected and "shm" in found[1], (folder, found)

    # This earlier walk had got as far as the other disk.
    name = os.path.basename(beyond)
    earlier = "".join(
        json.dumps({"path": path, "kind": "folder", "size": 0, "modified": 0}) + "\n"
        for path in ["shm", f"shm/{name}", f"shm/{name}/a", f"shm/{name}/old"]
    )
    inventory, _, named = resume("/dev", earlier)
    assert (inventory, named) == (earlier, ["shm"]), (inventory, named)
    assert watcher.events() == []

    # Named itself, that disk is the one to stay on, and the watcher does see it being read.
    assert walk(beyond)[1:] == (["old", "old/x"], [])
    assert any(mask & IS_FOLDER for _, mask in watcher.events())
