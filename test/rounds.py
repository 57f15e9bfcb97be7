#!/usr/bin/env python3
"""Tries `decode --ask` and `resend` in the built program, $PROGRAM, at full size and on real files.

It runs in an empty folder.
"""

import os
import stat
import subprocess
import time

PROGRAM = os.environ["PROGRAM"]
MAX_SIZE = 8 * 1024 * 1024


def run(command, lines, code=0):
    result = subprocess.run([PROGRAM, *command.split()], input=lines, capture_output=True, timeout=120)
    assert result.returncode == code, (command, result.returncode, result.stderr[-500:])
    return result


def read(name):
    with open(name, "rb") as file:
        return file.read()


def write(name, contents):
    with open(name, "wb") as file:
        file.write(contents)


def lose_every_other_line(size, length, ask_length):
    """Leaves a file `frame` and its requests in `asks`, and returns the lines that were lost."""
    write("frame", os.urandom(size))
    lines = run(f"encode -l {length} frame", b"").stdout.splitlines(keepends=True)
    run(f"decode -o out --slots 1 --slot-size {MAX_SIZE} --ask asks -l {ask_length}", b"".join(lines[1::2]), 1)
    assert max(map(len, read("asks").splitlines(keepends=True))) <= ask_length
    return b"".join(lines[::2])


def the_most_runs_get_just_the_lost_lines():
    for size, length, ask_length, count in [(65_535, 31, 31, 32_768), (MAX_SIZE, 201, 65_536, 3)]:
        lost = lose_every_other_line(size, length, ask_length)
        requests = read("asks").splitlines(keepends=True)
        assert len(requests) == count
        assert run(f"resend -l {length} frame", b"".join(requests[::-1] + requests)).stdout == lost


def a_file_may_change_or_be_a_pipe():
    lost = lose_every_other_line(1_000_000, 80, 80)
    contents = read("frame")

    # The answer doesn't fit in the pipe, so most of it is still to come when the file changes.
    with open("asks", "rb") as stdin:
        process = subprocess.Popen([PROGRAM, "resend", "frame"], stdin=stdin, stdout=subprocess.PIPE)
    first = process.stdout.read(1)
    write("frame", os.urandom(len(contents)))
    assert first + process.stdout.read() == lost and process.wait(timeout=60) == 0
    assert run("resend frame", read("asks"), 1).stdout == b""

    write("frame", contents)
    os.mkfifo("piped")
    with subprocess.Popen(["timeout", "60", "sh", "-c", "cat frame > piped"]):
        assert run("resend piped", read("asks")).stdout == lost
    for unfit in ["/dev/zero", "out"]:
        assert run(f"resend frame {unfit}", read("asks"), 2).stdout == b""


def requests_go_only_to_a_plain_file():
    os.mkfifo("pipe")
    os.symlink("pipe", "link-to-pipe")
    for name in ["pipe", "link-to-pipe", "/dev/null", "/dev/stdout", "."]:
        run(f"decode -o out --ask {name}", b"", 2)
    assert stat.S_ISFIFO(os.stat("link-to-pipe").st_mode)

    write("plain", b"stale")
    os.symlink("plain", "link")
    run("decode -o out --ask link", b"")
    assert os.path.islink("link") and read("plain") == b""


def a_reader_never_sees_part_of_the_requests():
    write("frame", os.urandom(65_535))
    lines = b"".join(run("encode -l 31 frame", b"").stdout.splitlines(keepends=True)[1::2])
    run("decode -o out --ask asks -l 31", lines, 1)
    expected = read("asks")

    command = [PROGRAM, *"decode -o new --ask new/asks -l 31 --report-every 1ms".split()]
    with subprocess.Popen(command, stdin=subprocess.PIPE, stderr=subprocess.DEVNULL) as process:
        process.stdin.write(lines)
        process.stdin.flush()
        deadline = time.monotonic() + 60
        while read("new/asks") != expected:
            assert time.monotonic() < deadline
        deadline = time.monotonic() + 1
        while time.monotonic() < deadline:
            assert read("new/asks") == expected
    assert process.returncode == 1 and os.listdir("new") == ["asks"]


the_most_runs_get_just_the_lost_lines()
a_file_may_change_or_be_a_pipe()
requests_go_only_to_a_plain_file()
a_reader_never_sees_part_of_the_requests()
