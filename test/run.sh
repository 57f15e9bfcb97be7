#!/bin/sh
# Tries the built program, $PROGRAM. It runs in an empty folder.
set -e

seq 1 2000 > frame
"$PROGRAM" encode --line-length 40 frame > lines
test "$(wc -L < lines)" -eq 39
