#!/usr/bin/env python3
"""Any folder that can be read is listed as Python lists it, wherever it and the home folder are.

The lookups fall back to names only in the folders that README.md gives.
"""
import concurrent.futures, itertools, json, os, subprocess, tempfile

FOLDERS = ["top", "top/a", "top/a/b", "top/c"]


def plain_walk(folder, prefix=""):
    entries = sorted(os.scandir(folder), key=lambda entry: os.fsencode(entry.name))
    paths = [prefix + entry.name for entry in entries]
    for entry in entries:
        if entry.is_dir(follow_symlinks=False):
            paths += plain_walk(entry.path, f"{prefix}{entry.name}/")
    return paths


def is_barred(folder, home):
    """Whether README.md says that the lookups may not read this folder."""
    folder = os.path.realpath(folder)
    is_above_home = os.path.exists(home) and os.path.realpath(home).startswith(folder + "/")
    return is_above_home or folder.split("/")[1] in ["dev", "proc", "sys"] or os.path.relpath(folder).startswith("private")


def check(folder, home, options):
    command = [os.environ["PROGRAM"], folder, *options]
    done = subprocess.run(command, env={**os.environ, "HOME": home}, capture_output=True, text=True)
    assert done.returncode == 0, (command, home, done.stderr)
    paths = [json.loads(line)["path"] for line in done.stdout.splitlines()]
    assert paths == plain_walk(folder), (command, home, paths)

    # It only gives up on reading a file where it has to, and then says so once.
    expected = 1 if is_barred(folder, home) and not options else 0
    assert done.stderr.count("--reference") == expected, (command, home, done.stderr)


def make_tree(place):
    """Returns its folders. Each has a file, and a link that leads out of the tree."""
    folders = [os.path.join(place, folder) for folder in FOLDERS]
    for folder in folders:
        os.mkdir(folder)
        os.symlink(os.path.abspath("outside"), f"{folder}/out")
        with open(f"{folder}/menu", "w") as file:
            file.write("soup")
    return folders


def spellings(folder):
    link = tempfile.mkdtemp(dir=".") + "/link"
    os.symlink(folder, link)
    return [folder, os.path.relpath(folder) + "/", folder + "/.", link]


os.makedirs("outside/secret")
with open("reference", "w") as file:
    file.write("soup")

with tempfile.TemporaryDirectory(dir="/dev/shm") as in_memory:
    on_disk = make_tree(os.getcwd())
    cases = [
        (name, home, [])
        for folder, home in itertools.product(on_disk, on_disk + ["/", "/nowhere"])
        for name in spellings(folder)
    ]

    in_memory = make_tree(in_memory)[0]
    cases += [(in_memory, in_memory, []), ("/proc/sys/kernel/random", "/proc/sys/kernel/random", [])]
    cases += [(on_disk[0], home, []) for home in spellings(on_disk[0]) + ["", "/dev/null"]]

    folders = [on_disk[0], in_memory, "/sys/class/mem", "/proc/sys/kernel"]
    if os.geteuid() == 0:  # Root can read a folder whatever its mode, but the lookups can't.
        private = tempfile.mkdtemp(prefix="private", dir=os.getcwd())
        folders += [private, make_tree(private)[0]]
        os.chmod(private, 0)

    for folder in filter(os.path.isdir, folders):
        for name, options in itertools.product(spellings(folder), [[], ["--reference", "reference"]]):
            cases.append((name, on_disk[1], options))

    with concurrent.futures.ThreadPoolExecutor(6) as pool:
        list(pool.map(lambda case: check(*case), cases))
