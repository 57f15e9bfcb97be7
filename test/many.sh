#!/bin/sh
# Gives the built program, $PROGRAM, enough work that it uses several cores. It runs in an empty
# folder.
set -e

for n in $(seq 100 399); do head -c $((n * n % 9000)) /dev/urandom > "in$n"; done
head -c 2000000 /dev/urandom > in150
for n in $(seq 100 399); do "$PROGRAM" encode --first-id $((n - 100)) "in$n"; done > lines

# A large file and a pipe, among small files, each have their turn.
mv in200 piped
mkfifo in200
timeout 60 sh -c 'cat piped > in200' &
"$PROGRAM" encode in??? | cmp lines -
wait
rm in200
mv piped in200

# A pipe that comes after a failure isn't opened, so it keeps what was written to it.
mkfifo pipe
timeout 60 sh -c 'echo kept > pipe' &
code=0
"$PROGRAM" encode in1[0-4]? in150 nothing in2?? pipe > /dev/null 2> errors || code=$?
test "$code" -eq 2
test "$(timeout 60 cat pipe)" = kept
wait

code=0
"$PROGRAM" encode in??? > /dev/full 2> errors || code=$?
test "$code" -eq 2
