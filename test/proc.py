#!/usr/bin/env python3
"""Walks folders in /proc, which Stet can list but can't open."""
import json, os, subprocess

RANDOM = "/proc/sys/kernel/random"


def run(*arguments):
    return subprocess.run([os.environ["PROGRAM"], *arguments], capture_output=True, text=True)


for options in [[], ["--one-disk"]]:
    done = run(RANDOM, *options)
    assert done.returncode == 0, done.stderr
    assert [json.loads(line)["path"] for line in done.stdout.splitlines()] == sorted(os.listdir(RANDOM))

if os.path.isdir("/proc/tty/ldisc"):
    done = run("/proc/tty/ldisc", "--one-disk")
    assert (done.returncode, done.stdout) == (0, "") and "Complete: listed 0 entries" in done.stderr, done

# It's the disk that a named link leads to that counts.
os.symlink("/proc/sys/kernel", "link")
done = run("link", "--one-disk")
assert done.returncode == 0 and '"random/uuid"' in done.stdout and "not entering" not in done.stderr, done

for arguments, message in [
    (["/proc/version"], "it isn't a folder"),
    (["/proc/version", "--one-disk"], "it isn't a folder"),
    (["/proc/gone"], "no such file or folder"),
    ([RANDOM, "--reference", "gone"], "the reference can't be opened"),
    ([RANDOM, "--ceiling", "1"], "--ceiling must be at least 2"),
]:
    done = run(*arguments)
    assert (done.returncode, done.stdout) == (2, "") and message in done.stderr, done
    assert len(done.stderr.splitlines()) == 1, done
