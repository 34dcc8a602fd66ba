#!/bin/sh
# Compares the time that the built program takes for inputs that should cost about the same.
set -eu
. "$(dirname "$0")/helpers.sh"

# Runs the program with these arguments, and prints the whole seconds that went by.
seconds() {
  start=$(date +%s)
  "$PROGRAM" "$@" > out
  echo $(($(date +%s) - start))
}

# The rest of the arguments have to take about as long as these seconds, even on a busy machine.
# If they take too long, the exit code is timeout's 124.
expect_about() {
  limit=$((3 * $1 + 3))
  shift
  expect_exit 0 timeout "$limit" "$PROGRAM" "$@"
}

echo 'core 0: healthy' > chip
printf 'chip A\ncore 0: mul\n' > lot

# Writes the program `job`, which stores a word at each of these addresses.
storing() {
  { echo 'mov r0, 1'; printf 'store r0, %s\n' "$@"; echo halt; } | "$PROGRAM" assemble /dev/stdin > job
}

storing 0
usual=$(seconds run chip job --copies 1000000)
for addresses in 65535 32767 32768 '0 21845 43690 65535'; do
  storing $addresses
  expect_about "$usual" run chip job --copies 1000000
  grep -q '^broken  *1000000 of 1000000' out
  expect_about "$usual" grade lot job --copies 1000000
done

# A thousand healthy chips take no longer than one chip that has to be run in all 720 orders.
assemble_examples
cp crc.bin crc2.bin
cp circle.bin circle2.bin
set -- primes.bin crc.bin digits.bin circle.bin crc2.bin circle2.bin

four_cores() { printf 'chip %s\ncore 0: %s\n' "$1" "$2"; printf 'core %s: healthy\n' 1 2 3; }

four_cores A r19 > lot
usual=$(seconds grade lot "$@")
for n in $(seq 1000); do four_cores "$n" healthy; done > lot
expect_about "$usual" grade lot "$@" --csv
[ "$(grep -c '^[0-9]*,100.0,100.0,pass,-,-,-$' out)" = 1000 ]

# Slow jobs are weighed against many idle cores, all different, and none of them any faster.
awk 'BEGIN {
  for (n = 0; n < 64; n++) print "core " n ": multipliers r" n % 8 " r" 8 + int(n / 8)
}' > chip
usual=$(seconds run chip circle.bin --copies 16 --no-swaps)
expect_about "$usual" run chip circle.bin --copies 16
