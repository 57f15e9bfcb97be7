"""What the Python scripts share. They try the built program, $PROGRAM, each in an empty folder."""

import os
import re
import subprocess
from pathlib import Path
from typing import NamedTuple

PROGRAM = os.environ["PROGRAM"]
MAX_SIZE = 8 * 1024 * 1024


def run(command, lines=b"", code=0, prefix=None):
    """Returns what the command printed. It has to exit with this code, and find no line damaged."""
    words = [PROGRAM, *command.split(), *([] if prefix is None else ["--prefix", prefix])]
    result = subprocess.run(words, input=lines, capture_output=True, timeout=120)
    is_right = result.returncode == code and b"damaged" not in result.stderr
    assert is_right, (command, result.returncode, result.stderr[-500:])
    return result.stdout


def checked_lines(text, length, prefix):
    lines = text.splitlines(keepends=True)
    assert all(line.startswith(prefix or b"") and len(line) <= length for line in lines)
    return lines


def decode_command(ask_length):
    """Decodes one frame of any size into `out`, and keeps its requests in `asks`."""
    return f"decode -o out --slots 1 --slot-size {MAX_SIZE} --ask asks -l {ask_length}"


def lose_every_other_line(size, length, ask_length, prefix=None, channel=b"".join):
    """Sends a new file, `frame`. Returns the lines that were heard, those that were lost, and the requests."""
    Path("frame").write_bytes(os.urandom(size))
    lines = checked_lines(run(f"encode -l {length} frame", prefix=prefix), length, prefix)
    heard, lost = lines[1::2], lines[::2]
    run(decode_command(ask_length), channel(heard), 1, prefix)
    return heard, lost, checked_lines(Path("asks").read_bytes(), ask_length, prefix)


def short_frames(count):
    """The one line of each of so many frames, which all say "ok", and whose ids count up from 0."""
    Path("t").write_text("ok")
    return run("encode" + " t" * count).splitlines(keepends=True)


def count_read(lines, size):
    """How many of the short frames are in their first `size` bytes. The last needs no ending."""
    return (size + 1) // len(lines[0])


class Fates(NamedTuple):
    """The ids of some frames, by what became of them."""

    saved: list
    failed: list
    unnamed: list


def account_for_frames(read_count, folder, printed, errors):
    """Checks that each short frame that a decoder read was named or reported, once and in order."""

    def ids(pattern, text):
        return [int(found) for found in re.findall(pattern, text, re.MULTILINE)]

    file_name = r"(\d{5})-\w{16}\.bin"
    files = sorted(file.name for file in folder.glob("*.bin") if file.read_text() == "ok")
    saved = ids(f"^{file_name}$", "\n".join(files))
    named = ids(f"^{file_name}$", printed)
    failed = ids(rf'^chunker: "{folder.name}/(\d{{5}})-', errors)
    unnamed = ids(f"^chunker: {file_name} was saved, but", errors)
    dropped = ids(r"^chunker: frame (\d{5})-\w{16} was dropped", errors)

    # If a save ran out of time, its file may be there all the same.
    accounted = saved + [number for number in failed if number not in saved] + dropped
    assert accounted == list(range(read_count)), (folder, read_count, len(saved), len(dropped), errors[-500:])
    assert named + unnamed == [number for number in saved if number not in failed], (folder, len(named), len(saved))
    return Fates(saved, failed, unnamed)
