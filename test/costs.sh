#!/bin/sh
# Compares the time that the built program takes for inputs that should cost about the same.
set -eu

# Runs the program with these arguments, and prints the whole seconds that went by.
seconds() {
  start=$(date +%s)
  "$PROGRAM" "$@" > out
  echo $(($(date +%s) - start))
}

# The rest of the arguments have to take about as long as these seconds, even on a busy machine.
expect_about() {
  limit=$((3 * $1 + 3))
  shift
  timeout "$limit" "$PROGRAM" "$@" > out || { echo "$*: failed, or took over $limit seconds"; exit 1; }
}

echo 'core 0: healthy' > chip

storing() { printf 'mov r0, 1\nstore r0, %s\nhalt\n' "$1" | "$PROGRAM" assemble /dev/stdin > "at$1"; }

storing 0
storing 65535
usual=$(seconds run chip at0 --copies 1000000)
expect_about "$usual" run chip at65535 --copies 1000000
grep -q '^broken  *1000000 of 1000000' out
