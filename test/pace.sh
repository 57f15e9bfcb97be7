#!/bin/sh
# Checks that the built program, $PROGRAM, keeps pace with a line. It runs in an empty folder.
set -e
. "$(dirname "$0")/helpers.sh"

"$PROGRAM" measure --line-length 31 --baud 1000000 > figures
test "$(grep -c 'times 1000000 baud$' figures)" -eq 3

# No machine keeps pace with this.
exits_with 1 measure --baud 1000000000000000 > figures

# `measure` leaves out saving, which costs most when each line is a frame. These 2,000 lines of 80
# characters would take nearly 14 seconds to arrive at 115,200 baud.
head -c 38 /dev/zero > f
"$PROGRAM" encode $(yes f | head -n 2000) > lines
timeout 13 "$PROGRAM" decode --out frames < lines > names
test "$(ls frames | wc -l)" -eq 2000
