#!/bin/sh
# Sends the largest frames through the built program, $PROGRAM. It runs in an empty folder.
set -e
. "$(dirname "$0")/helpers.sh"

# Encodes the file `frame` at a line length, and decodes two copies of its lines in a random order.
round_trip() {
  "$PROGRAM" encode --line-length "$1" frame > lines
  test "$(wc -L < lines)" -lt "$1"
  cat lines lines | shuf | "$PROGRAM" decode --out frames --slots 1 --slot-size 8388608 > names
  cmp frame "frames/$(cat names)"
}

# The most pieces, in the shortest lines.
head -c 65535 /dev/urandom > frame
round_trip 31
test "$(wc -l < lines)" -eq 65535

# The largest frame, in the shortest lines that can carry it and in the longest.
head -c 8388608 /dev/urandom > frame
round_trip 201
round_trip 65536

# One more byte is refused, and nothing is printed.
echo >> frame
exits_with 2 encode --line-length 65536 frame > lines 2> errors
test ! -s lines
grep -q 'is over 8388608 bytes' errors

# As many frames as there are default slots, all mixed together, after a flood of noise.
for n in $(seq 10 73); do head -c 65536 /dev/urandom > "in$n"; done
"$PROGRAM" encode in?? > lines
{ head -c 20000000 /dev/urandom; head -c 20000000 /dev/zero; echo; cat lines lines | shuf; } \
  | "$PROGRAM" decode --out mixed > names 2> errors
test "$(wc -l < names)" -eq 64
cat in?? > sent
cat mixed/* | cmp sent -
