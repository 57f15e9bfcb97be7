#!/bin/sh
# Gives the built program, $PROGRAM, --ask files that only a real disk can have. It runs in an empty
# folder.
set -e

printf ok | "$PROGRAM" encode > lines
printf %060d 1 | "$PROGRAM" encode | head -1 >> lines
cp lines log

# Expects decode to refuse this file, with the log as it was and no folder made.
refuses() {
  code=0
  "$PROGRAM" decode --out refused --ask "$1" > names 2> errors || code=$?
  cmp lines log
  test "$code" -eq 2
  grep -q 'is the same file as standard input' errors
  test ! -s names
  test ! -e refused
}

refuses log < log
