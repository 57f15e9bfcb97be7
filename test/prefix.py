#!/usr/bin/env python3
"""Tries `--prefix` in the built program, $PROGRAM, at full size. It runs in an empty folder."""

import os
import pathlib
import subprocess

MAX_SIZE = 8 * 1024 * 1024
MAX_LENGTH = 65_536


def run(command, prefix, lines=b"", code=0):
    words = [os.environ["PROGRAM"], *command.split(), "--prefix", prefix]
    result = subprocess.run(words, input=lines, capture_output=True, timeout=120)
    assert result.returncode == code and b"damaged" not in result.stderr, (command, result.stderr[-500:])
    return result.stdout


def checked_lines(text, prefix, length):
    lines = text.splitlines(keepends=True)
    assert all(line.startswith(prefix) and len(line) <= length for line in lines)
    return lines


def logged(lines):
    return b"".join(b"[12:00] <ann> lunch?\n[12:00] <bob> " + line for line in lines)


def one_round(size, length, prefix):
    """Loses every other line of a frame, and gets it through by asking for those."""
    contents = os.urandom(size)
    pathlib.Path("frame").write_bytes(contents)
    lines = checked_lines(run(f"encode -l {length} frame", prefix), prefix, length)

    decode = f"decode -o out --slots 1 --slot-size {MAX_SIZE} --ask asks -l {length}"
    run(decode, prefix, logged(lines[1::2]), 1)
    requests = checked_lines(pathlib.Path("asks").read_bytes(), prefix, length)
    answers = run(f"resend -l {length} frame", prefix, logged(requests)).splitlines(keepends=True)
    assert answers == lines[::2]

    name = run(decode, prefix, logged(lines[1::2] + answers)).decode().strip()
    assert pathlib.Path("out", name).read_bytes() == contents and os.path.getsize("asks") == 0


# The most pieces, and the largest frame in the shortest lines that can carry it and in the longest.
one_round(65_535, 37, b"@box7 ")
one_round(MAX_SIZE, 207, b"@box7 ")
one_round(MAX_SIZE, MAX_LENGTH, b"@box7 ")

# The longest prefix, and one that isn't UTF-8.
one_round(200, MAX_LENGTH, b"@" * (MAX_LENGTH - 31))
one_round(200, 80, b"\xff\xc3 \xf4\x8f\xbb\xbf\xe2")

# An option that's refused leaves no folder behind.
for prefix in [b"", b"@box7\n", b"@" * 50]:
    run("decode -o new --ask new/asks", prefix, code=2)
assert not os.path.exists("new")
