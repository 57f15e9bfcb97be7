#!/usr/bin/env python3
"""Stops the built program, $PROGRAM, by a signal during a backlog, and accounts for every frame.

It runs in an empty folder. The input is a file, whose position shows how much of it was read.
"""

import concurrent.futures
import os
import re
import signal
import subprocess
import time

PROGRAM = os.environ["PROGRAM"]
FRAME_COUNT = 20_000


def ids(pattern, text):
    return [int(found) for found in re.findall(pattern, text, re.MULTILINE)]


def check(folder, cores, options, reader):
    with open("lines", "rb") as stdin, open(f"{folder}.errors", "w") as stderr:
        process = subprocess.Popen(
            [PROGRAM, "decode", "--out", folder, *options],
            stdin=stdin,
            stdout=subprocess.PIPE,
            stderr=stderr,
            bufsize=0,
            pipesize=4096,
            env={**os.environ, "STET_CORES": str(cores)},
        )

        # The names don't fit in the pipe, so it can't have finished. In time it fills the pipe.
        printed = process.stdout.read(1)
        time.sleep(0 if reader == "quick" else 1)
        process.send_signal(signal.SIGTERM)
        if reader == "stalled":
            process.wait(timeout=60)
        while reader == "slow" and process.poll() is None:
            printed += process.stdout.read(100)
            time.sleep(0.1)
        printed += process.stdout.readall()
        assert process.wait(timeout=60) == -signal.SIGTERM, folder

        # The last line that was read needs no ending.
        read_count = (os.lseek(stdin.fileno(), 0, os.SEEK_CUR) + 1) // (len(LINES) // FRAME_COUNT)

    with open(f"{folder}.errors") as file:
        errors = file.read()
    files = sorted(os.listdir(folder))
    saved = ids(r"^(\d{5})-\w{16}\.bin$", "\n".join(files))
    named = ids(r"^(\d{5})-\w{16}\.bin$", printed.decode())
    failed = ids(rf'^chunker: "{folder}/(\d{{5}})-', errors)
    unnamed = ids(r"^chunker: (\d{5})-\w{16}\.bin was saved, but", errors)
    dropped = ids(r"^chunker: frame (\d{5})-\w{16} was dropped", errors)

    # If a save ran out of time, its file may be there all the same.
    accounted = saved + [number for number in failed if number not in saved] + dropped
    assert 0 < read_count < FRAME_COUNT, (folder, read_count)
    assert accounted == list(range(read_count)), (folder, read_count, len(saved), errors[-500:])
    assert len(files) == len(saved), (folder, files[:3])
    assert named + unnamed == [number for number in saved if number not in failed], folder
    assert len(unnamed) <= (64 if reader != "quick" else 0), folder


with open("frame", "wb") as frame:
    frame.write(b"x")
LINES = subprocess.run([PROGRAM, "encode", *["frame"] * FRAME_COUNT], stdout=subprocess.PIPE, check=True).stdout
with open("lines", "wb") as lines:
    lines.write(LINES)

# When nobody reads the names, the decoder waits some seconds for that, so these run side by side.
with concurrent.futures.ThreadPoolExecutor(9) as pool:
    runs = [
        pool.submit(check, f"{name}-{reader}", cores, options, reader)
        for name, cores, options in [("one-saver", 1, []), ("savers", 4, []), ("no-savers", 4, ["--sync"])]
        for reader in ["quick", "slow", "stalled"]
    ]
    for run in runs:
        run.result()
