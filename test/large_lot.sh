#!/bin/sh
# Grades a lot that's nearly at the size limit, and a few chips with as many programs as are allowed.
set -eu
. "$(dirname "$0")/helpers.sh"

printf 'mul r0, r0, r0\nhalt\n' > mul.s
"$PROGRAM" assemble mul.s > mul

# One chip in a thousand has a dead multiplier.
awk 'BEGIN {
  for (n = 0; n < 700000; n++) print "chip " n "\ncore 0: " (n % 1000 ? "shl" : "mul")
}' > lot
expect_exit 1 "$PROGRAM" grade lot mul
grep -q '^passed: 699,300 of 700,000 at 90.0%$' out
grep -q '^with multipliers mended: 700 more$' out

# The broken core takes every second job, and `run` scores lowest if the fourth one multiplies.
for name in a b c d e; do printf '\0\0\0\0' > $name; done
for n in 1 2 3; do printf 'chip %s\ncore 0: healthy\ncore 1: multipliers\n' $n; done > lot
expect_exit 1 "$PROGRAM" grade lot e d mul c b a --csv
[ "$(grep -c ',9.2,100.0,slow,multipliers,100.0,a b c mul d e$' out)" = 3 ]
