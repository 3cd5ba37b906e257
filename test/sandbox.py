#!/usr/bin/env python3
"""Runs a copy of the program whose lookups try to write, in the sandbox that the real ones get."""
import glob, os, shutil, subprocess, sys
from kernel import snapshot

FOLDERS = [os.path.abspath(name) for name in ["srv/top", "srv/top/below", "srv/beside", "srv"]]
TOP, BELOW, BESIDE, ABOVE = FOLDERS
for folder in FOLDERS:
    os.makedirs(f"{folder}/folder")
    for name in "read write append empty cut link rename unlink chmod chown touch".split():
        with open(f"{folder}/{name}", "w") as file:
            file.write("soup")

# The intruder is linked to the real library, so the walk goes on as usual.
shutil.copy(os.environ["PROGRAM"], "yieldwalk")
shutil.copytree(os.environ["PROGRAM"] + ".foreign", "yieldwalk.foreign")
[library] = glob.glob("yieldwalk.foreign/*lookups*/*.so")
place = os.path.dirname(library)
os.rename(library, f"{place}/libreal.so")
source = os.path.join(os.path.dirname(__file__), "intruder.c")
folders = "-DFOLDERS=" + ",".join(f'"{folder}"' for folder in FOLDERS)
linking = [f"-L{place}", "-Wl,--no-as-needed", "-lreal", f"-Wl,-rpath,{os.path.abspath(place)}"]
subprocess.run(["cc", "-shared", "-fPIC", folders, source, "-o", library, *linking], check=True)


def attempts(command, home=BESIDE):
    """Returns all that the intruder tried, and the part that was allowed."""
    done = subprocess.run(command, env={**os.environ, "HOME": home}, capture_output=True, text=True)
    assert done.returncode == 0, done.stderr
    reports = [line.split("intruder: ")[1].rsplit(" ", 2) for line in done.stderr.splitlines() if "intruder: " in line]
    tried = {(folder, attempt) for folder, attempt, _ in reports}
    return tried, {(folder, attempt) for folder, attempt, outcome in reports if outcome == "allowed"}


before = snapshot("srv")
for arguments, home, readable in [
    ([TOP], BESIDE, [TOP, BELOW]),
    ([TOP], TOP, [TOP, BELOW]),  # It starts again, with a grant of its own.
    ([TOP], ABOVE, [TOP, BELOW]),
    ([TOP], BELOW, []),
    ([TOP, "--reference", f"{BESIDE}/read"], TOP, [TOP, BELOW, BESIDE]),
    ([TOP, "--reference", f"{BESIDE}/write"], TOP, [TOP, BELOW]),
]:
    tried, allowed = attempts(["./yieldwalk", *arguments], home)
    assert len(tried) == 20 * len(FOLDERS), tried
    assert allowed == {(folder, "read") for folder in readable}, (arguments, home, allowed)
    assert snapshot("srv") == before

# Outside the sandbox the same attempts succeed, though not every disk has extended attributes.
load = f"import ctypes, os; ctypes.CDLL({os.path.abspath(library)!r}, os.RTLD_LAZY)"
tried, allowed = attempts([sys.executable, "-c", load])
assert {attempt for _, attempt in tried - allowed} <= {"xattr"}, tried - allowed
assert allowed and snapshot("srv") != before
