#!/bin/sh
# Runs the built program on many cores, on many jobs, and on a program that's as long as jumps reach.
set -eu
. "$(dirname "$0")/helpers.sh"

assemble_examples

chip() {
  awk -v count="$1" 'BEGIN {
    split("mul mulh shl shr", units)
    for (core = 0; core < count; core++) {
      line = "core " core ": r" core % 20 "-r" (core % 20 < 10 ? core % 20 + core % 9 : 19)
      for (bit = 0; bit < 4; bit++) if (int(core / 2 ^ bit) % 2) line = line " " units[bit + 1]
      print line
    }
  }'
}

chip 256 > many.txt
"$PROGRAM" run many.txt primes.bin crc.bin digits.bin circle.bin --copies 100 > out
grep -q '^broken  *400 of 400' out
[ "$(grep -c 'circle.bin  31602' out)" = 100 ]

printf 'mov r0, 7\nmul r0, r0, r0\nstore r0, 100\nhalt\n' > short.s
"$PROGRAM" assemble short.s > short.bin
"$PROGRAM" run many.txt short.bin --copies 100000 > out
[ "$(grep -c 'short.bin  49' out)" = 100000 ]

# As many jobs as are allowed, with most of the cores set aside. Those have to stay idle.
"$PROGRAM" run many.txt short.bin --copies 1000000 --max-dead 3 > out
grep -q '^broken  *1000000 of 1000000' out
idle=$(awk '/^set aside/ { exit } $NF == "0" { printf "%s%s", comma, $1; comma = ", " }' out)
grep -qx "set aside: $idle" out

# One slow job, among 2,500 that each end just as a check comes, or before it.
printf 'core 0: healthy\ncore 1: mul mulh\n' > two.txt
printf 'mov r1, 50000\nx: mul r0, r0, r0\nsub r1, r1, 1\njnz x\nhalt\n' > slow.s
{ yes 'add r0, r0, r0' | head -n 99; echo halt; } > quick.s
for name in slow quick; do "$PROGRAM" assemble $name.s > $name; done
"$PROGRAM" run two.txt quick slow $(yes quick | head -n 2499) > out
grep -q '^throughput: 99.5%' out

awk 'BEGIN {
  split("mul add mulh xor shl add shr sub sar", ops)
  print "jmp last"
  for (i = 0; i < 65533; i++) {
    print (i ? "" : "first: ") ops[i % 9 + 1] " r" i % 16 ", r" i % 13 ", " (i % 2 ? i : "r" i % 11)
  }
  print "halt\nlast: jmp first"
}' > long.s
"$PROGRAM" assemble long.s > long.bin
chip 16 > some.txt
"$PROGRAM" run some.txt long.bin --copies 16 > out
grep -q '^broken  *16 of 16  *1,048,576' out
