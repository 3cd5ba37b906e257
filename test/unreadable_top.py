#!/usr/bin/env python3
"""A top folder that can't be read is refused, whatever else its mode allows."""
import json, os, subprocess
from kernel import obey_modes

EARLIER = "".join(
    json.dumps({"path": path, "kind": kind, "size": 0, "modified": 1700000000}) + "\n"
    for path, kind in [("f", "file"), ("s", "folder"), ("s/a", "file")]
)


def walk(mode, *options):
    os.chmod("drop", mode)
    try:
        return subprocess.run([os.environ["PROGRAM"], "drop", *options], capture_output=True, text=True)
    finally:
        os.chmod("drop", 0o700)


obey_modes()
os.makedirs("drop/s")
for path in ["f", "s/a", "s/g"]:
    open(f"drop/{path}", "w").close()
with open("part.jsonl", "w") as file:
    file.write(EARLIER)

for mode in [0o100, 0o300]:
    for options in [[], ["--resume", "part.jsonl"]]:
        done = walk(mode, *options)
        assert (done.returncode, done.stdout, done.stderr) == (2, "", 'yieldwalk: "drop": access is denied\n'), done

done = walk(0o500, "--resume", "part.jsonl")
assert done.returncode == 0 and done.stdout.startswith(EARLIER), done
assert json.loads(done.stdout.removeprefix(EARLIER))["path"] == "s/g", done

done = walk(0o400)
assert (done.returncode, done.stdout) == (1, '{"path":"f","error":"denied"}\n{"path":"s","error":"denied"}\n'), done
