#!/usr/bin/env python3
"""Times builds of chunker on a relay's backlog, and checks that they all write the same things.

    slow/backlog.py FOLDER PROGRAM...

The load is made in FOLDER, which needs 3 GB, and is kept for the next run. GNU time must be there.
"""

import binascii
import hashlib
import itertools
import os
import random
import shutil
import statistics
import subprocess
import sys
import time

FRAMES = [f"in/{number:05}" for number in range(40_000)]
ROUNDS = int(os.environ.get("ROUNDS", 5))
DECODE = ["decode", "--out", "out", "--slots", "256"]
JOBS = [("encode", ["encode", *FRAMES], os.devnull), ("ordered", DECODE, "ordered"), ("busy", DECODE, "busy")]


def delivered(lines, rng):
    """One frame's lines, shuffled among their duplicates and damaged copies."""
    sent = []
    for line in lines:
        sent += [line] * (2 if rng.random() < 0.1 else 1)
        if rng.random() < 0.01:
            damaged = bytearray(line)
            damaged[rng.randrange(len(line) - 1)] ^= 1 << rng.randrange(7)
            sent.append(damaged)
    rng.shuffle(sent)
    return sent


def make_load(program):
    rng = random.Random(1)
    os.makedirs("in", exist_ok=True)
    for name in FRAMES:
        size = rng.randint(64, 1500) if rng.random() < 0.75 else rng.randint(4096, 65_536)
        with open(name, "wb") as file:
            file.write(rng.randbytes(size))

    with open("ordered", "wb") as ordered:
        subprocess.run([program, "encode", *FRAMES], stdout=ordered, check=True)

    with open("ordered", "rb") as ordered, open("busy", "wb") as busy:
        by_id = itertools.groupby(ordered, lambda line: binascii.a2b_base64(line[:8])[3:5])
        waiting = (delivered(lines, rng) for _, lines in by_id)
        under_way = list(itertools.islice(waiting, 200))
        while under_way:
            at = rng.randrange(len(under_way))
            busy.write(under_way[at].pop())
            if not under_way[at]:
                under_way[at : at + 1] = itertools.islice(waiting, 1)


def run(program, arguments, source):
    """Returns the seconds, the CPU's seconds and the peak megabytes."""
    shutil.rmtree("out", ignore_errors=True)
    open("stdout", "wb").close()
    os.sync()
    with open(source, "rb") as stdin, open("stdout", "ab") as stdout, open("stderr", "wb") as stderr:
        command = ["time", "-o", "usage", "-f", "%U %S %M", program, *arguments]
        start = time.monotonic()
        subprocess.run(command, stdin=stdin, stdout=stdout, stderr=stderr, check=True)
        seconds = time.monotonic() - start
    with open("usage") as usage:
        user, system, kilobytes = map(float, usage.read().split())
    return seconds, user + system, kilobytes / 1024


def digest_of_output():
    digest = hashlib.sha1()
    saved = sorted(os.listdir("out")) if os.path.exists("out") else []
    for name in ["stdout", "stderr", *(f"out/{name}" for name in saved)]:
        with open(name, "rb") as file:
            digest.update(name.encode() + file.read())
    return digest.digest()


def main():
    folder, *programs = map(os.path.abspath, sys.argv[1:])
    os.makedirs(folder, exist_ok=True)
    os.chdir(folder)
    if not os.path.exists("busy"):
        make_load(programs[0])

    for job, arguments, source in JOBS:
        runs, digests = {program: [] for program in programs}, set()
        for round_number, program in itertools.product(range(ROUNDS), programs):
            runs[program].append(run(program, arguments, source))
            if round_number == 0:
                digests.add(digest_of_output())
        for program in programs:
            seconds, cpu, megabytes = map(statistics.median, zip(*runs[program]))
            print(f"{job:8}{os.path.basename(program):10}{seconds:6.3f} s, {cpu:.2f} s of CPU, {megabytes:.1f} MB")
        if len(digests) > 1:
            sys.exit(f"{job}: the programs' outputs differ")


main()
