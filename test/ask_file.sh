#!/bin/sh
# Gives the built program, $PROGRAM, --ask files that only a real disk can have. It runs in an empty
# folder.
set -e
. "$(dirname "$0")/helpers.sh"

printf ok | "$PROGRAM" encode > lines
printf %060d 1 | "$PROGRAM" encode | head -1 >> lines
cp lines log
request=rAAAAAJ1fBt3aAjBJwABAAGiseQQ

# Expects decode to refuse this file, with the log as it was and no folder made.
refuses() {
  exits_with 2 decode --out refused --ask "$1" > names 2> errors
  cmp lines log
  grep -q 'is the same file as standard input' errors
  test ! -s names
  test ! -e refused
}

ln log hard
ln -s log soft
ln -s . here
for name in log ./log "$PWD/log" hard soft here/soft /dev/stdin; do
  for input in log hard soft; do
    # Nothing is read, however the input was opened and wherever it stands.
    { refuses "$name"; cmp lines -; } < "$input"
    { refuses "$name"; cmp lines -; } <> "$input"
    { read -r first; refuses "$name"; test "$(wc -l)" -eq 1; } < "$input"
  done
done

# This name leads nowhere until the folder has been made.
exits_with 2 decode --out new --ask new/../log < log > names 2> errors
cmp lines log
test ! -s names

# Any other file is replaced, even one with the same bytes, whatever kind of input there is.
replaces() {
  cp lines copy
  exits_with 1 decode --out frames --ask copy > names 2> errors
  test "$(cat copy)" = "$request"
  test "$(wc -l < errors)" -eq 1
}

replaces < log
replaces <> log
cat log | replaces
cp log gone
{ rm gone; replaces; } <> gone

# Expects these options to be refused in a user's words, with the path to give in their place.
advises() {
  target=$1
  shift
  exits_with 2 decode "$@" < lines > names 2> errors
  test ! -s names
  test "$(wc -l < errors)" -eq 1
  grep -q "^chunker: --ask can't go through a link .* give it $(realpath "$target") " errors
}

# Expects the request to reach this file, and the frame to be saved, given these options.
reaches() {
  target=$1
  shift
  echo stale > "$target"
  exits_with 1 decode "$@" < lines > names 2> errors
  test "$(cat "$target")" = "$request"
  test "$(wc -l < errors)" -eq 1
  test -s names
}

mkdir spool frames/below other
touch spool/asks frames/kept
ln -s frames alias
for place in frames frames/below other; do
  ln -sr spool/asks "$place/asks"
  ln -s "$(pwd -P)/spool/new" "$place/dangling"
  ln -sr spool "$place/folder"
  ln -s asks "$place/chain"
  ln -sr frames/kept "$place/inner"
  ln -s "$PWD/frames/kept" "$place/absolute"
done

# A link that leads out of the folder is refused, however the options are spelled. Any other works.
for out in frames ./frames/ "$PWD/frames" alias; do
  for place in frames frames/below "$PWD/frames" "$out/below/.."; do
    advises spool/asks --out "$out" --ask "$place/asks"
    advises spool/new --out "$out" --ask "$place/dangling"
    advises spool/asks --out "$out" --ask "$place/folder/asks"
    advises spool/asks --out "$out" --ask "$place/chain"
    reaches frames/kept --out "$out" --ask "$place/inner"
    reaches frames/kept --out "$out" --ask "$place/absolute"
  done
  reaches spool/asks --out "$out" --ask "$(pwd -P)/spool/asks"
  reaches spool/asks --out "$out" --ask "$out/../spool/asks"
  for name in asks folder/asks chain; do reaches spool/asks --out "$out" --ask "other/$name"; done
done

ln -s ../frames/kept frames/back
reaches frames/kept --out frames --ask frames/back
reaches spool/asks --out . --ask frames/asks
cp lines other
(cd other && advises ../spool/asks --out . --ask asks)
(cd other && PWD=$OLDPWD advises ../spool/asks --out . --ask asks)
(unset PWD && advises spool/new --out frames --ask frames/dangling)

# A link that leads to itself is an ordinary failure.
ln -s loop frames/loop
exits_with 2 decode --out frames --ask frames/loop < lines 2> errors
grep -q '^chunker: "frames/loop": ' errors

# A link with a frame's name isn't followed.
ln -sf ../log frames/00000-fc6d24b916145cf9.bin
exits_with 2 decode --out frames < lines > names 2> errors
test ! -s names
cmp lines log
