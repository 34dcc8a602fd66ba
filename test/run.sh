#!/bin/sh
# Tests the output and exit codes of the built program, $PROGRAM. It runs in an empty folder.
set -eu
. "$(dirname "$0")/helpers.sh"

expect_text() {
  grep -qF -- "$2" "$1" || { echo "expected '$2' in $1, but got: $(cat "$1")"; exit 1; }
}

printf 'mul r1, r2, 0x1234\n' > one.s
expect_exit 0 "$PROGRAM" assemble one.s
printf '\214\022\064\022' | cmp - out

expect_exit 2 "$PROGRAM" assemble missing
expect_text err 'no such file or folder'

expect_exit 0 "$PROGRAM" --help
expect_text out usage

# The answers below were worked out apart from the emulator.
assemble_examples

for option in --no-swaps --move-cost=0 --move-cost=200; do
  expect_exit 0 "$PROGRAM" run "$examples/chip.txt" primes.bin crc.bin digits.bin circle.bin $option
  expect_text out 'primes.bin   3245'
  expect_text out 'crc.bin     24007'
  expect_text out 'digits.bin  48928'
  expect_text out 'circle.bin  31602'
done
expect_text out 'throughput: 97.5% of a healthy chip'

expect_exit 1 "$PROGRAM" run "$examples/wreck.txt" primes.bin
expect_text out 'job 0 (primes.bin) is impossible: no core can perform instruction 7, store r1, r3'

# README.md's example of setting a core aside.
set -- "$PROGRAM" run "$examples/one_poor.txt" primes.bin crc.bin digits.bin circle.bin --no-swaps
expect_exit 0 "$@"
expect_text out 'throughput: 11.9% of a healthy chip'
expect_exit 0 "$@" --max-dead 3
expect_text out 'set aside: 3'
expect_text out 'throughput: 63.7% of a healthy chip'

# README.md's example of a lot, and the run that repeats one chip's worst order.
expect_exit 1 "$PROGRAM" grade "$examples/lot.txt" primes.bin crc.bin digits.bin circle.bin
expect_text out 'W1.b   75.4  100.0  slow     multipliers   100.0  circle.bin digits.bin crc.bin primes.bin'
expect_text out 'passed: 1 of 4 at 90.0%'
printf 'core 0: healthy\ncore 1: multipliers\n' > W1.b
expect_exit 0 "$PROGRAM" run W1.b circle.bin digits.bin crc.bin primes.bin
expect_text out 'throughput: 75.4% of a healthy chip'

into_full_disk() { "$@" > /dev/full; }
expect_exit 3 into_full_disk "$PROGRAM" grade "$examples/lot.txt" crc.bin

# The byte 0x80 isn't UTF-8, and comes before the first byte of an é.
stray=$(printf '\200')
cp crc.bin "$stray"
cp crc.bin é
expect_exit 1 "$PROGRAM" grade "$examples/lot.txt" é "$stray" --csv
[ "$(tail -n 1 out)" = "W1.d,0.0,0.0,lost,registers,100.0,$stray é" ]
