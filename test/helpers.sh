# What the shell scripts share. They try the built program, $PROGRAM, each in an empty folder.

# The script's own standard error, which a call's redirections leave alone.
exec 3>&2

# Runs the program with the other arguments, and expects the first as its exit code.
exits_with() {
  expected_code=$1
  shift
  code=0
  "$PROGRAM" "$@" 3>&- || code=$?
  if [ "$code" -ne "$expected_code" ]; then
    echo "exit code $code in place of $expected_code: $*" >&3
    return 1
  fi
}
