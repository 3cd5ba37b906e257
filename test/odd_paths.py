#!/usr/bin/env python3
"""However the folder and the reference are spelled, the lookups do what README.md says."""
import concurrent.futures, itertools, os, subprocess, tempfile
from kernel import IS_FOLDER, OPEN, Watcher

# Stet's text has the character U+10FEE9 for the byte 0xE9, so each of those two is the other's decoy.
UTF8 = [b"cafe", "café".encode(), "caf\U0010fee9".encode()]
NOT_UTF8 = [b"caf\xe9", b"\xed\xa0\x80", b"\xf4\x8f\xbb.\xff", "\U0010fe80".encode() + b"\x80"]
NAMES = UTF8 + NOT_UTF8


def check(folder, reference, is_home):
    place = os.fsencode(tempfile.mkdtemp(dir=os.getcwd()))
    for name in NAMES:
        os.mkdir(b"%s/%s" % (place, name))
        for path in [name + b"/f", name + b".db"]:
            with open(b"%s/%s" % (place, path), "w") as file:
                file.write("soup")

    watcher = Watcher(os.fsdecode(place), OPEN)
    command = [os.environ["PROGRAM"], folder, *(["--reference", reference] if reference else [])]
    home = b"%s/%s" % (place, folder) if is_home else b"/nowhere"
    done = subprocess.run(command, cwd=place, env={**os.environb, b"HOME": home}, capture_output=True)
    opened = {os.path.relpath(os.fsencode(path), place) for path, mask in watcher.events() if not mask & IS_FOLDER}
    os.close(watcher.queue)
    seen = done.returncode, done.stdout.count(b"\n"), done.stderr.decode()
    case = folder, reference, is_home, seen, opened

    is_usable = reference is not None and not any(name in reference for name in NOT_UTF8)
    if reference and reference.endswith(b"gone"):
        assert seen == (2, 0, "yieldwalk: the reference can't be opened\n"), case
    elif reference and not is_usable and folder in UTF8:
        assert seen == (2, 0, "yieldwalk: can't time the reference: its path isn't UTF-8\n"), case
    else:
        assert seen[:2] == (0, 1) and "found nothing" not in seen[2], case
        assert seen[2].count("they only time its name") == (folder in NOT_UTF8 and not is_usable), case
        assert opened == ({reference} if is_usable else set()), case


cases = [
    (folder, reference, is_home)
    for folder, is_home in itertools.product(NAMES, [False, True])
    for reference in [None, folder + b"/f", folder + b"/gone", *(name + b".db" for name in NAMES)]
]
with concurrent.futures.ThreadPoolExecutor(6) as pool:
    checks = [pool.submit(check, *case) for case in cases]
    failures = [check.exception() for check in checks if check.exception()]
assert not failures, f"{len(failures)} of {len(checks)} walks were wrong, such as {failures[0]!r}"
