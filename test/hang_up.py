#!/usr/bin/env python3
"""Hangs up the terminal that the built program, $PROGRAM, is decoding, after a line with no ending.

It runs in an empty folder.
"""

import os
import pty
import subprocess
import tty

PROGRAM = os.environ["PROGRAM"]
FRAMES = [b"valve 3 is open", b"valve 3 is shut"]

lines = [subprocess.check_output([PROGRAM, "encode"], input=frame) for frame in FRAMES]
sender, receiver = pty.openpty()
tty.setraw(receiver)
os.write(sender, b"".join(lines).rstrip())
process = subprocess.Popen(
    [PROGRAM, "decode", "--out", "frames"], stdin=receiver, stdout=subprocess.PIPE, stderr=subprocess.PIPE, bufsize=0
)

# Both lines came in one read, so once the first frame is named, the second has been read too.
first_name = process.stdout.readline()
os.close(sender)
other_names, errors = process.communicate(timeout=60)

assert process.returncode == 2 and errors.startswith(b'chunker: "standard input": '), (process.returncode, errors)
saved = [open(f"frames/{name}", "rb").read() for name in (first_name + other_names).decode().split()]
assert saved == FRAMES, saved
