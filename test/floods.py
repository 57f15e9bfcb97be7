#!/usr/bin/env python3
"""Checks that the built program, $PROGRAM, keeps pace with the input that costs it most.

It runs in an empty folder. It goes by the CPU's time, which other work on the machine affects less.
"""

import base64
import os
import resource
import struct
import subprocess
import sys

# In characters a second. This is over 40 times a line at 115,200 baud.
MIN_PACE = 500_000


def crc_of_byte(crc):
    for _ in range(8):
        crc = crc >> 1 ^ (0x82F63B78 if crc & 1 else 0)
    return crc


CRC_TABLE = [crc_of_byte(byte) for byte in range(256)]


def line(frame_id, checksum, count, index=0):
    """A line of 31 characters, from a frame of `count` bytes in as many pieces."""
    record = count.to_bytes(3, "big") + struct.pack(">HHHQ", frame_id, index, count, checksum) + b"x"
    crc = 0xFFFFFFFF  # Without its usual last inversion, this comes to the inverted CRC.
    for byte in record:
        crc = crc >> 8 ^ CRC_TABLE[(crc ^ byte) & 255]
    return base64.b64encode(record + struct.pack(">I", crc)).rstrip(b"=") + b"\n"


def check(title, lines, report, report_count, slots=64, options=()):
    """Decodes the lines, which have to cause so many reports with these words in them."""
    with open("lines", "wb") as file:
        size = file.write(b"".join(lines))

    before = resource.getrusage(resource.RUSAGE_CHILDREN)
    with open("lines", "rb") as stdin, open("errors", "wb") as stderr:
        command = [os.environ["PROGRAM"], "decode", "--out", "frames", "--slots", str(slots), *options]
        code = subprocess.run(command, stdin=stdin, stderr=stderr, timeout=120).returncode
    after = resource.getrusage(resource.RUSAGE_CHILDREN)
    pace = size / max(after.ru_utime + after.ru_stime - before.ru_utime - before.ru_stime, 0.001)
    print(f"{title}: {pace / 1e6:.2f} MB/s")

    with open("errors") as errors:
        found = errors.read().count(report)
    if code not in (0, 1) or found != report_count or os.listdir("frames"):
        sys.exit(f"{title}: exit code {code}, and {found} reports in place of {report_count}")
    if pace < MIN_PACE:
        sys.exit(f"{title}: too slow")


check(
    "each line pushes out a frame of 65,535 pieces",
    (line(n, 7, 65_535, index=n * 3) for n in range(20_000)),
    "65534 of 65535 pieces",
    20_000,
)
check(
    "each line is another cut of one frame, and searches 256 slots",
    (line(0, 7, 2 + n % 1000) for n in range(20_000)),
    "pieces",
    20_000,
    slots=256,
)

# Only the frames that are remembered are asked for, besides the one that has the slot.
check(
    "each line pushes out a frame, and the requests are written as often as they can be",
    (line(n % 65_536, n, 2) for n in range(100_000)),
    "to free a slot",
    99_999,
    slots=1,
    options=["--ask", "asks", "--report-every", "1ms"],
)
with open("asks") as requests:
    assert len(set(requests)) == 1 + 65_536

# A hash that ignored some of a name's bits, or only folded its parts together, would crowd one of these.
for title, name in [
    ("names that differ in their ids", lambda n: (n, 0)),
    ("names that differ in their checksums' bits 0 to 15", lambda n: (0, n)),
    ("names that differ in their checksums' bits 16 to 31", lambda n: (0, n << 16)),
    ("names that differ in their checksums' bits 32 to 47", lambda n: (0, n << 32)),
    ("names that differ in their checksums' bits 48 to 63", lambda n: (0, n << 48)),
    ("names whose checksums have equal halves", lambda n: (0, n << 32 | n)),
    ("names whose ids equal their checksums", lambda n: (n, n)),
    ("names whose ids equal their checksums' high halves", lambda n: (n, n << 32)),
    ("names whose ids equal their checksums' top bits", lambda n: (n, n << 48)),
    ("names whose ids and checksums have one sum", lambda n: (n, 65_535 - n)),
]:
    check(title, (line(*name(n), 1) for n in range(65_536)), "match its checksum", 65_536)

check("lines of one character", [b"A\n" * 2_000_000], "dropped 2,000,000 damaged lines", 1)
check("blank lines", [b" \r\n" * 2_000_000], "dropped", 0)
check("lines that just miss a batch", [b"A" * 5120 + b"\nA\n"] * 1000, "dropped 2,000 damaged lines", 1)

# A search that started again after each near miss would take 60,000 steps for each character.
near_misses = [b"a" * 4_000_000 + b"\n", (b"a" * 59_999 + b"c") * 70 + b"\n", b"a" * 100_000 + b"b!\n"]
check("lines that nearly have a long prefix", near_misses, "dropped 1 damaged line", 1, options=["--prefix", "a" * 60_000 + "b"])
check("lines of just the prefix", [b"@\n" * 2_000_000], "dropped", 0, options=["--prefix", "@"])
