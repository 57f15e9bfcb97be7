#!/usr/bin/env python3
"""Tries `--prefix` in the built program, $PROGRAM, at full size. It runs in an empty folder."""

import os
from pathlib import Path

from helpers import MAX_SIZE, decode_command, lose_every_other_line, run

MAX_LENGTH = 65_536


def logged(lines):
    return b"".join(b"[12:00] <ann> lunch?\n[12:00] <bob> " + line for line in lines)


def one_round(size, length, prefix):
    """Loses every other line of a frame, and gets it through by asking for those."""
    heard, lost, requests = lose_every_other_line(size, length, length, prefix, logged)
    assert run(f"resend -l {length} frame", logged(requests), prefix=prefix) == b"".join(lost)

    name = run(decode_command(length), logged(heard + lost), prefix=prefix).decode().strip()
    assert Path("out", name).read_bytes() == Path("frame").read_bytes() and os.path.getsize("asks") == 0


# The most pieces, and the largest frame in the shortest lines that can carry it and in the longest.
one_round(65_535, 37, b"@box7 ")
one_round(MAX_SIZE, 207, b"@box7 ")
one_round(MAX_SIZE, MAX_LENGTH, b"@box7 ")

# The longest prefix, and one that isn't UTF-8.
one_round(200, MAX_LENGTH, b"@" * (MAX_LENGTH - 31))
one_round(200, 80, b"\xff\xc3 \xf4\x8f\xbb\xbf\xe2")

# An option that's refused leaves no folder behind.
for prefix in [b"", b"@box7\n", b"@" * 50]:
    run("decode -o new --ask new/asks", code=2, prefix=prefix)
assert not os.path.exists("new")
