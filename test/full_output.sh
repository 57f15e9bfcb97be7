#!/bin/sh
# Gives the built program, $PROGRAM, an output that fails. It runs in an empty folder.
set -e

# Expects the command to say why its output was lost, and exit with 2.
reports() {
  code=0
  "$PROGRAM" "$@" > /dev/full 2> errors || code=$?
  test "$code" -eq 2
  test "$(cat errors)" = 'chunker: "standard output": the disk is full'
}

reports measure
