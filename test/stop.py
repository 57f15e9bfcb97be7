#!/usr/bin/env python3
"""Stops the built program, $PROGRAM, by a signal during a backlog, and accounts for every frame.

It runs in an empty folder. The input is a file, whose position shows how much of it was read.
"""

import concurrent.futures
import os
import signal
import subprocess
import time
from pathlib import Path

from helpers import PROGRAM, account_for_frames, count_read, short_frames

FRAME_COUNT = 20_000


def check(folder, cores, options, reader):
    with open("lines", "rb") as stdin, open(f"{folder}.errors", "w") as stderr:
        process = subprocess.Popen(
            [PROGRAM, "decode", "--out", folder, *options],
            stdin=stdin,
            stdout=subprocess.PIPE,
            stderr=stderr,
            bufsize=0,
            pipesize=4096,
            env={**os.environ, "STET_CORES": str(cores)},
        )

        # The names don't fit in the pipe, so it can't have finished. In time it fills the pipe.
        printed = process.stdout.read(1)
        time.sleep(0 if reader == "quick" else 1)
        process.send_signal(signal.SIGTERM)
        if reader == "stalled":
            process.wait(timeout=60)
        while reader == "slow" and process.poll() is None:
            printed += process.stdout.read(100)
            time.sleep(0.1)
        printed += process.stdout.readall()
        assert process.wait(timeout=60) == -signal.SIGTERM, folder

        read_count = count_read(LINES, os.lseek(stdin.fileno(), 0, os.SEEK_CUR))

    assert 0 < read_count < FRAME_COUNT, (folder, read_count)
    fates = account_for_frames(read_count, Path(folder), printed.decode(), Path(f"{folder}.errors").read_text())
    files = sorted(os.listdir(folder))
    assert len(files) == len(fates.saved), (folder, files[:3])
    assert len(fates.unnamed) <= (64 if reader != "quick" else 0), folder


LINES = short_frames(FRAME_COUNT)
Path("lines").write_bytes(b"".join(LINES))

# When nobody reads the names, the decoder waits some seconds for that, so these run side by side.
with concurrent.futures.ThreadPoolExecutor(9) as pool:
    runs = [
        pool.submit(check, f"{name}-{reader}", cores, options, reader)
        for name, cores, options in [("one-saver", 1, []), ("savers", 4, []), ("no-savers", 4, ["--sync"])]
        for reader in ["quick", "slow", "stalled"]
    ]
    for run in runs:
        run.result()
