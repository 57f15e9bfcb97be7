#!/bin/sh
# Gives the built program, $PROGRAM, --ask files that only a real disk can have. It runs in an empty
# folder.
set -e

printf ok | "$PROGRAM" encode > lines
printf %060d 1 | "$PROGRAM" encode | head -1 >> lines
cp lines log

# Expects decode to refuse this file, with the log as it was and no folder made.
refuses() {
  code=0
  "$PROGRAM" decode --out refused --ask "$1" > names 2> errors || code=$?
  cmp lines log
  test "$code" -eq 2
  grep -q 'is the same file as standard input' errors
  test ! -s names
  test ! -e refused
}

ln log hard
ln -s log soft
ln -s . here
for name in log ./log "$PWD/log" hard soft here/soft /dev/stdin; do
  for input in log hard soft; do
    # Nothing is read, however the input was opened and wherever it stands.
    { refuses "$name"; cmp lines -; } < "$input"
    { refuses "$name"; cmp lines -; } <> "$input"
    { read -r first; refuses "$name"; test "$(wc -l)" -eq 1; } < "$input"
  done
done

# This name leads nowhere until the folder has been made.
code=0
"$PROGRAM" decode --out new --ask new/../log < log > names 2> errors || code=$?
cmp lines log
test "$code" -eq 2
test ! -s names

# Any other file is replaced, even one with the same bytes, whatever kind of input there is.
replaces() {
  cp lines copy
  code=0
  "$PROGRAM" decode --out frames --ask copy > names 2> errors || code=$?
  test "$code" -eq 1
  test "$(cat copy)" = rAAAAAJ1fBt3aAjBJwABAAGiseQQ
  test "$(wc -l < errors)" -eq 1
}

replaces < log
replaces <> log
cat log | replaces
cp log gone
{ rm gone; replaces; } <> gone

# Expects these options to be refused in a user's words, with the path to give in their place.
advises() {
  target=$1
  shift
  code=0
  "$PROGRAM" decode "$@" < lines > names 2> errors || code=$?
  test "$code" -eq 2
  test ! -s names
  test "$(wc -l < errors)" -eq 1
  grep -q "^chunker: --ask can't go through a link .* \"$(pwd -P)/$target\"" errors
}

mkdir spool
touch spool/asks
ln -s ../spool/asks frames/asks
advises spool/asks --out frames --ask frames/asks
