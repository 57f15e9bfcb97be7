#!/usr/bin/env python3
"""Tries `decode --ask` and `resend` in the built program, $PROGRAM, at full size and on real files.

It runs in an empty folder.
"""

import os
import stat
import subprocess
import time

from helpers import MAX_SIZE, PROGRAM, lose_every_other_line, run


def read(name):
    with open(name, "rb") as file:
        return file.read()


def write(name, contents):
    with open(name, "wb") as file:
        file.write(contents)


def the_most_runs_get_just_the_lost_lines():
    for size, length, ask_length, count in [(65_535, 31, 31, 32_768), (MAX_SIZE, 201, 65_536, 3)]:
        _, lost, requests = lose_every_other_line(size, length, ask_length)
        assert len(requests) == count
        assert run(f"resend -l {length} frame", b"".join(requests[::-1] + requests)) == b"".join(lost)


def a_file_may_change_or_be_a_pipe():
    _, lost_lines, _ = lose_every_other_line(1_000_000, 80, 80)
    lost = b"".join(lost_lines)
    contents = read("frame")

    # The answer doesn't fit in the pipe, so most of it is still to come when the file changes.
    with open("asks", "rb") as stdin:
        process = subprocess.Popen([PROGRAM, "resend", "frame"], stdin=stdin, stdout=subprocess.PIPE)
    first = process.stdout.read(1)
    write("frame", os.urandom(len(contents)))
    assert first + process.stdout.read() == lost and process.wait(timeout=60) == 0
    assert run("resend frame", read("asks"), 1) == b""

    write("frame", contents)
    os.mkfifo("piped")
    with subprocess.Popen(["timeout", "60", "sh", "-c", "cat frame > piped"]):
        assert run("resend piped", read("asks")) == lost
    for unfit in ["/dev/zero", "out"]:
        assert run(f"resend frame {unfit}", read("asks"), 2) == b""


def requests_go_only_to_a_plain_file():
    os.mkfifo("pipe")
    os.symlink("pipe", "link-to-pipe")
    for name in ["pipe", "link-to-pipe", "/dev/null", "/dev/stdout", "."]:
        run(f"decode -o out --ask {name}", b"", 2)
    assert stat.S_ISFIFO(os.stat("link-to-pipe").st_mode)

    write("plain", b"stale")
    os.symlink("plain", "link")
    run("decode -o out --ask link", b"")
    assert os.path.islink("link") and read("plain") == b""


def a_reader_never_sees_part_of_the_requests():
    heard, _, _ = lose_every_other_line(65_535, 31, 31)
    expected = read("asks")

    command = [PROGRAM, *"decode -o new --ask new/asks -l 31 --report-every 1ms".split()]
    with subprocess.Popen(command, stdin=subprocess.PIPE, stderr=subprocess.DEVNULL) as process:
        process.stdin.write(b"".join(heard))
        process.stdin.flush()
        deadline = time.monotonic() + 60
        while read("new/asks") != expected:
            assert time.monotonic() < deadline
        deadline = time.monotonic() + 1
        while time.monotonic() < deadline:
            assert read("new/asks") == expected
    assert process.returncode == 1 and os.listdir("new") == ["asks"]


the_most_runs_get_just_the_lost_lines()
a_file_may_change_or_be_a_pipe()
requests_go_only_to_a_plain_file()
a_reader_never_sees_part_of_the_requests()
