#!/usr/bin/env python3
"""Signals a walk's whole process group, as Ctrl-C and a service manager do."""
import os, signal, subprocess

os.mkdir("top")
for number in range(5000):
    open(f"top/{number}", "w").close()

for kind in [signal.SIGINT, signal.SIGTERM]:
    walk = subprocess.Popen(
        [os.environ["PROGRAM"], "top"],
        stdout=subprocess.PIPE,
        stderr=subprocess.PIPE,
        bufsize=0,
        start_new_session=True,
        preexec_fn=lambda: signal.signal(signal.SIGINT, signal.SIG_DFL),
    )
    first = walk.stdout.read(1)
    os.killpg(walk.pid, kind)
    rest, account = walk.communicate()
    listed = (first + rest).count(b"\n")
    assert walk.returncode == -kind, (walk.returncode, account)
    assert rest.endswith(b"}\n") and f"INCOMPLETE: listed {listed:,} entries" in account.decode(), account
