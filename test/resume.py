#!/usr/bin/env python3
"""Cuts real inventories short, and resumes them."""
import concurrent.futures, json, os, resource, subprocess, tempfile
from kernel import Watcher, obey_modes

FOLDER = b'{"path":"%s","kind":"folder","size":4096,"modified":1700000000}\n'

obey_modes()
resource.setrlimit(resource.RLIMIT_NOFILE, (100, 100))


def walk(*arguments, stdout=subprocess.PIPE):
    command = [os.environ["PROGRAM"], *arguments, "--max-slowdown", "1000000"]
    return subprocess.run(command, stdout=stdout, stderr=subprocess.PIPE)


def resume(folder, earlier):
    with tempfile.NamedTemporaryFile(dir=".", buffering=0) as file:
        file.write(earlier)
        return walk(folder, "--resume", file.name)


def check_cuts(folder, whole, cuts):
    with concurrent.futures.ThreadPoolExecutor(4) as pool:
        for cut, done in zip(cuts, pool.map(lambda cut: resume(folder, whole.stdout[:cut]), cuts)):
            assert (done.returncode, done.stdout) == (whole.returncode, whole.stdout), (cut, done.stderr)


def odd_tree():
    for folder in ["a/k", "a-b", "empty", "forbidden/inside"]:
        os.makedirs(f"odd/{folder}")
    for name in [b'a/"', b"a/new\nline", "a/k/é".encode(), b"a-b/\x80", b"a-b/\xff", "a-b/é".encode()]:
        open(b"odd/" + name, "w").close()
    os.symlink("a", "odd/link")
    os.chmod("odd/forbidden", 0)
    try:
        whole = walk("odd")
        assert whole.returncode == 1 and whole.stdout.count(b'"unread"') == 1, whole
        cuts = [0]
        for line in whole.stdout.splitlines(keepends=True):
            cuts += [cuts[-1] + len(line) // 2, cuts[-1] + len(line) - 1, cuts[-1] + len(line)]
        check_cuts("odd", whole, cuts)
    finally:
        os.chmod("odd/forbidden", 0o700)


def deep_tree():
    """Each level has a folder that's walked after the deep one, so the walk has to find its way back."""
    start, deep, levels = os.getcwd(), "d" * 200, 50
    os.mkdir("deep")
    os.chdir("deep")
    for _ in range(levels):
        os.makedirs("later/inside")
        os.mkdir(deep)
        os.chdir(deep)
    os.chdir(start)
    try:
        whole = walk("deep")
        assert whole.returncode == 0, whole.stderr
        bottom = whole.stdout.index(f"{deep}/".encode() * (levels - 1))
        check_cuts("deep", whole, [bottom, whole.stdout.index(b"inside") + 100, len(whole.stdout) - 1])

        # The deep folders that were still to be walked have vanished, however far down they were.
        os.rename(f"deep/{deep}", "deep-moved")
        done = resume("deep", whole.stdout[:bottom])
        assert done.returncode == 0 and b" %d vanished" % levels in done.stderr, done.stderr

        os.symlink("../deep-moved", f"deep/{deep}")
        done = resume("deep", whole.stdout[:bottom])
        assert done.returncode == 1 and done.stdout.count(b'"unread"') == levels, done.stderr
    finally:
        subprocess.run(["rm", "-rf", "deep", "deep-moved"], check=True)


def changed_tree():
    os.makedirs("changed/c")
    os.makedirs("outside/secret")
    os.symlink("../outside", "changed/b")
    open("changed/c/new", "w").close()
    earlier, outside = FOLDER % b"a" + FOLDER % b"b" + FOLDER % b"c", Watcher("outside")
    done = resume("changed", earlier)
    assert done.returncode == 1 and done.stdout.startswith(earlier + b'{"unread":"b","error":"denied"}\n'), done
    assert [json.loads(line)["path"] for line in done.stdout.splitlines()[4:]] == ["c/new"]
    assert b"INCOMPLETE: listed 4 entries" in done.stderr and b"s  copying the earlier inventory\n" in done.stderr
    assert b"3 came from the earlier inventory. 1 couldn't be read. 1 vanished" in done.stderr, done.stderr
    assert resume("changed", FOLDER % b"b" + FOLDER % b"b/secret").stdout.count(b'"unread"') == 2
    assert outside.events() == []

    with open("part.jsonl", "ab", buffering=0) as file:
        file.write(earlier)
        os.link("part.jsonl", "second-name")
        for name in ["part.jsonl", "second-name"]:
            done = walk("changed", "--resume", name, stdout=file)
            assert done.returncode == 2 and b"can't resume" in done.stderr, done
    assert open("part.jsonl", "rb").read() == earlier

    os.mkfifo("pipe")
    done = walk("changed", "--resume", "pipe")
    assert (done.returncode, done.stdout) == (2, b"") and b"can't resume" in done.stderr, done


def tree_in_proc():
    """Its folders can't be opened, and /proc/self/root is a link that leads out."""
    whole = walk("/proc/sys/kernel/random")
    done = resume("/proc/sys/kernel/random", whole.stdout[:150])
    paths = [[json.loads(line)["path"] for line in it.stdout.splitlines()] for it in [done, whole]]
    assert done.returncode == 0 and paths[0] == paths[1], done

    earlier = FOLDER % b"root" + FOLDER % b"root/usr"
    done = resume("/proc/self", earlier)
    assert [json.loads(line)["unread"] for line in done.stdout.splitlines()[2:]] == ["root", "root/usr"], done


odd_tree()
deep_tree()
changed_tree()
tree_in_proc()
