#!/usr/bin/env python3
"""Stops the built program, $PROGRAM, by a signal on a slow disk, and accounts for every frame.

It runs in an empty folder. `strace` makes the disk slow, by holding up some system calls.
"""

import concurrent.futures
import fcntl
import os
import signal
import subprocess
import sys
import termios
import time
from pathlib import Path

from helpers import PROGRAM, account_for_frames, count_read, run, short_frames

RENAMES = "?renameat,renameat2"
WRITES = "pwrite64"
REMOVALS = "unlinkat"

# The calls that are slow, how many milliseconds each takes, and on which files if not on all.
DISKS = {
    "renames of 2 ms": (RENAMES, 2),
    "renames of 100 ms": (RENAMES, 100),
    "writes of 100 ms": (WRITES, 100),
    "renames and removals of 100 ms": (f"{RENAMES},{REMOVALS}", 100),
    "slow renames and output": (f"{RENAMES},write", 50, "out", "names", "errors"),
    "slow writes and output": (f"{WRITES},write", 50),
    "a second for each file": (f"{RENAMES},{WRITES},{REMOVALS},fsync,fdatasync", 250),
}

# Each way that a frame can take to the disk.
ROUTES = {
    "savers": {},
    "one saver": {"cores": 1},
    "over earlier files": {"earlier_count": 300},
    "no backlog": {"count": 900},
    "with --sync": {"options": ["--sync"]},
}

# Threads wake each other by `write` too, which no disk holds up. Only naming the files can spare
# those calls, and a draft's path isn't known in advance. So slow writes and output get no savers.
CASES = [
    (disk, route)
    for disk in DISKS
    for route in ROUTES
    if disk != "slow writes and output" or route in ("no backlog", "with --sync")
]


class Pipe:
    """Holds all of the input from the start, and stays open."""

    def __init__(self, contents):
        self.reader, self.writer = os.pipe()
        fcntl.fcntl(self.writer, fcntl.F_SETPIPE_SZ, len(contents))
        assert os.write(self.writer, contents) == len(contents)

    def unread(self):
        return int.from_bytes(fcntl.ioctl(self.reader, termios.FIONREAD, bytes(4)), sys.byteorder)


def interrupt(folder, disk, cores, options, lines):
    """Signals a decoder while it's at work, and returns how many bytes it read."""
    calls, delay, *files = disk
    strace = ["strace", "-f", "--seccomp-bpf", "-o", os.devnull, f"--trace={calls}"]
    strace += [f"--trace-path={folder.resolve() / name}" for name in files]
    strace += [f"--inject={calls}:delay_enter={delay}ms", "sh", "-c", 'echo $$ > pid; exec "$@" 2> errors', "sh"]
    pipe = Pipe(lines)
    with open(folder / "names", "wb") as stdout:
        process = subprocess.Popen(
            [*strace, PROGRAM, "decode", "--out", "out", "--ask", "asks", *options],
            cwd=folder,
            stdin=pipe.reader,
            stdout=stdout,
            stderr=subprocess.DEVNULL,
            env={**os.environ, "STET_CORES": str(cores)},
        )

    while pipe.unread() == len(lines) and process.poll() is None:
        time.sleep(0.05)
    time.sleep(0.5)
    os.kill(int((folder / "pid").read_text()), signal.SIGTERM)

    # The program itself gives up after 10 s, and says so. It ends by sending itself the signal, and
    # exits with 143 if that's held up, as strace may do. stop.py checks the ending without strace.
    assert process.wait(timeout=60) in (-signal.SIGTERM, 143), (folder, process.returncode)
    return len(lines) - pipe.unread()


def check(title, disk, cores=4, options=(), count=20_000, earlier_count=0):
    folder = Path(title)
    (folder / "out").mkdir(parents=True)
    for number in range(earlier_count):
        (folder / f"out/{number:05}-fc6d24b916145cf9.bin").touch()
    read_size = interrupt(folder, disk, cores, options, HALF_FRAME + b"".join(LINES[:count]))

    read_count = count_read(LINES, read_size - len(HALF_FRAME))
    errors = (folder / "errors").read_text()
    fates = account_for_frames(read_count, folder / "out", (folder / "names").read_text(), errors)
    assert not fates.failed and not fates.unnamed, (title, fates.failed, fates.unnamed)
    assert "is missing 1 of 2 pieces: 2\n" in errors, title
    assert (folder / "asks").read_bytes() == REQUEST, title
    others = [line for line in errors.splitlines() if not line.startswith("chunker: ")]
    assert not others, (title, others[0])


if subprocess.run("strace -o /dev/null true", shell=True).returncode != 0:
    Path(os.environ["SKIP_FILE"]).write_text("it needs strace")
    sys.exit()

LINES = short_frames(20_000)
HALF_FRAME = run("encode", b"y" * 60).splitlines(keepends=True)[0]
run("decode --out out --ask asks", HALF_FRAME, 1)
REQUEST = Path("asks").read_bytes()
assert REQUEST

# Each takes some seconds, nearly all spent waiting, so they run side by side.
with concurrent.futures.ThreadPoolExecutor(len(CASES)) as pool:
    runs = [pool.submit(check, f"{disk}, {route}", DISKS[disk], **ROUTES[route]) for disk, route in CASES]
failures = [repr(done.exception()) for done in runs if done.exception()]
sys.exit("\n".join(failures) or 0)
