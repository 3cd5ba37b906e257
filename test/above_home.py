#!/usr/bin/env python3
"""Walks a small server that has the home folder inside it, which the lookups may not read."""
import json, os, subprocess

for path in ["srv/data/menu", "srv/home/app/orders/1"]:
    os.makedirs(os.path.dirname(path))
    with open(path, "w") as file:
        file.write("soup")
os.symlink("srv", "link")
os.environ["HOME"] = os.path.abspath("srv/home/app")


def run(*arguments, inside="."):
    command = [os.environ["PROGRAM"], *arguments]
    return subprocess.run(command, cwd=inside, capture_output=True, text=True)


def walk(*arguments, inside="."):
    """Returns the paths, and the lines of standard error."""
    done = run(*arguments, inside=inside)
    assert done.returncode == 0, (arguments, done.stderr)
    paths = [json.loads(line)["path"] for line in done.stdout.splitlines()]
    assert f"Complete: listed {len(paths):,} entries" in done.stderr, done.stderr
    return paths, done.stderr.splitlines()


def notices(messages):
    return [line for line in messages if "--reference" in line]


def kinds_of_lookup(messages):
    return {line.split("; ")[2].split()[0] for line in messages if " listed; " in line}


everything = ["data", "home", "data/menu", "home/app", "home/app/orders", "home/app/orders/1"]
for folder, inside in [("srv", "."), (".", "srv"), ("link", ".")]:
    paths, messages = walk(folder, inside=inside)
    assert paths == everything, paths
    assert notices(messages) == messages[:1], messages
assert walk("srv/home")[0] == ["app", "app/orders", "app/orders/1"]
assert walk("srv", "--reference", "srv")[0] == everything

for arguments, message in [
    (["/dev/null"], "it isn't a folder"),
    (["srv", "--reference", "gone"], "the reference can't be opened"),
    (["srv/data", "--reference", "/proc/version"], "the reference can't be opened"),
    (["srv", "--ceiling", "1"], "--ceiling must be at least 2"),
]:
    done = run(*arguments)
    assert (done.returncode, done.stdout) == (2, "") and message in done.stderr, done
    assert len(done.stderr.splitlines()) == 1, done

for number in range(2000):
    with open(f"srv/data/{number}", "w") as file:
        file.write("soup")

# A disk's noise mustn't slow these walks.
options = ["--progress-every", "1s", "--max-slowdown", "1000000"]
try:
    os.close(os.open("srv/data/menu", os.O_RDONLY | os.O_DIRECT))
    usual = {"disk"}
except OSError:
    usual = {"name"}  # Not every kind of disk has uncached reads.

for arguments, count, kinds, notice_count in [
    (["srv", "--reference", "srv/data/menu"], 2006, usual, 0),
    (["srv"], 2006, {"name"}, 1),
]:
    paths, messages = walk(*arguments, *options)
    assert len(paths) == count
    assert kinds_of_lookup(messages) == kinds and len(notices(messages)) == notice_count, messages

# If the reference is lost, no other file can be read, and it says so.
command = [os.environ["PROGRAM"], "srv", "--reference", "srv/data/menu", *options]
with subprocess.Popen(command, stdout=subprocess.DEVNULL, stderr=subprocess.PIPE, text=True) as walker:
    assert " listed; " in walker.stderr.readline()
    os.remove("srv/data/menu")
    messages = walker.stderr.read().splitlines()
assert walker.returncode == 0 and len(notices(messages)) == 1, messages
assert kinds_of_lookup(messages[messages.index(notices(messages)[0]) :]) == {"name"}, messages

# In the home folder itself it picks its own file, after the first round.
for number in range(1000):
    os.rename(f"srv/data/{number}", f"srv/home/app/{number}")
_, messages = walk("srv/home/app", *options)
assert kinds_of_lookup(messages[1:]) == usual and not notices(messages), messages

# So it does beside the home folder.
_, messages = walk("srv/data", *options)
assert kinds_of_lookup(messages[1:]) == usual and not notices(messages), messages
