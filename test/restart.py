#!/usr/bin/env python3
"""Asks the kernel which programs a walk starts, and with what."""
import os, re, shutil, subprocess, sys

if not shutil.which("strace") or subprocess.run(["strace", "-o", "trace", "true"]).returncode:
    open(os.environ["SKIP_FILE"], "w").write("strace can't run here")
    sys.exit(0)

PROGRAM = os.environb[b"PROGRAM"]


def strings(text):
    return [bytes.fromhex(found.replace("\\x", "")) for found in re.findall(r'"(.*?)"', text)]


def starts(arguments, home):
    """Returns the path, the arguments and the variables of each program, in order."""
    tracer = ["strace", "-f", "-v", "-xx", "-s", "4096", "-o", "trace", "-e", "trace=execve"]
    variables = {b"HOME": os.path.abspath(home), b"PATH": os.environb[b"PATH"]}
    subprocess.run([*tracer, PROGRAM, *arguments], env=variables, capture_output=True, check=True)
    calls = re.findall(r"execve\((.*?), \[(.*?)\], \[(.*?)\]", open("trace").read())
    return [(strings(path)[0], strings(words), set(strings(names))) for path, words, names in calls]


def is_helper(path):
    return os.path.basename(path) == b"ionice" or b".foreign/" in path


os.mkdir("beside")
with open("a reference", "w") as file:
    file.write("soup")

for folder in [b"top", b"--top", b"a, b:$c\t ", b"bad\xff"]:
    os.mkdir(folder)
    os.symlink(folder, folder + b"-link")
    for name in [folder, folder + b"-link"]:
        arguments = [b"--reference", b"a reference", b"--ceiling=500", b"--", name]
        first, *later = starts(arguments, home=folder)
        [(path, words, variables)] = [start for start in later if not is_helper(start[0])]
        assert path == b"/proc/self/exe" and words == [PROGRAM, *arguments], (path, words)
        assert variables == first[2] | {b"YIELDWALK_HOME=" + os.path.realpath(folder)}, variables

# Any other folder is walked without starting again.
os.mkdir("top/below")
for folder, home in [(b"top", b"beside"), (b"top", b"top/below"), (b"top/below", b"top")]:
    _, *later = starts([folder], home)
    assert later and all(is_helper(path) for path, _, _ in later), later
