#!/bin/sh
# Gives the built program, $PROGRAM, enough work that it uses several cores. It runs in an empty
# folder.
set -e
. "$(dirname "$0")/helpers.sh"

for n in $(seq 100 399); do head -c $((n * n % 9000)) /dev/urandom > "in$n"; done
head -c 2000000 /dev/urandom > in150
for n in $(seq 100 399); do "$PROGRAM" encode --first-id $((n - 100)) "in$n"; done > lines

# A large file and a pipe, among small files, each have their turn.
mv in200 piped
mkfifo in200
timeout 60 sh -c 'cat piped > in200' &
"$PROGRAM" encode in??? | cmp lines -
wait
rm in200
mv piped in200

# A pipe that comes after a failure isn't opened, so it keeps what was written to it.
mkfifo pipe
timeout 60 sh -c 'echo kept > pipe' &
exits_with 2 encode in1[0-4]? in150 nothing in2?? pipe > /dev/null 2> errors
test "$(timeout 60 cat pipe)" = kept
wait

exits_with 2 encode in??? > /dev/full 2> errors

# With --sync there are no savers. They print and save the same, with the warnings in their places,
# both in a new folder and over the same files. One frame is too large for a parcel, and one for a
# slot, and some are pushed out.
head -c 300000 /dev/urandom > in250
"$PROGRAM" encode in??? | awk 'NR % 5000 != 0' > lines
decode() { exits_with 1 decode --slots 2 --slot-size 300000 "$@" 2>&1; }
decode --out plain --sync < lines > expected
grep -q 'to free a slot' expected
for cores in 1 4; do
  export STET_CORES=$cores
  decode --out "new$cores" < lines > printed
  cmp expected printed
  diff -r plain "new$cores"
  cat lines | decode --out "new$cores" > printed
  cmp expected printed
  diff -r plain "new$cores"
done
