#!/usr/bin/env python3
"""Runs the commands that README.md shows with the built program, $PROGRAM, and compares what they print.

It runs in an empty folder.
"""

import pathlib
import re
import subprocess

readme = (pathlib.Path(__file__).parent.parent / "README.md").read_text()
shown = re.findall(r"^    (.*\n)", readme, re.MULTILINE)
commands = [line[2:] for line in shown if line.startswith("$ ")]
expected = "".join(line for line in shown if not line.startswith("$ "))
assert any("chunker resend" in command for command in commands)

script = 'chunker() { "$PROGRAM" "$@"; }\n' + "".join(commands)
result = subprocess.run(["sh", "-c", script], stdout=subprocess.PIPE, stderr=subprocess.STDOUT, text=True, timeout=120)
assert result.returncode == 0 and result.stdout == expected, result.stdout
