#!/bin/sh
# Gives the built program, $PROGRAM, an output that fails. It runs in an empty folder.
set -e
. "$(dirname "$0")/helpers.sh"

# Expects the command to say why its output was lost, and exit with 2.
reports() {
  exits_with 2 "$@" > /dev/full 2> errors
  test "$(cat errors)" = 'chunker: "standard output": the disk is full'
}

printf %060d 1 > frame
"$PROGRAM" encode frame > lines
head -1 lines | exits_with 1 decode --out frames --ask asks 2> errors

# This is all that it prints.
reports encode frame
reports decode --out frames < lines
reports resend frame < asks
reports measure
reports --help
for command in encode decode resend measure; do reports "$command" --help; done
