#!/bin/sh
# Gives the built program input that's exactly at each limit, and over it, in files and in pipes.
set -eu
. "$(dirname "$0")/helpers.sh"

# The rest of the arguments have to be refused, with this one line and no output.
expect_refusal() {
  message=$1
  shift
  expect_exit 2 "$PROGRAM" "$@"
  if [ -s out ] || [ "$(cat err)" != "makedo: $message" ]; then
    echo "$*: expected '$message' and no output, but got: $(head -c 300 err)"
    exit 1
  fi
}

# Four zeros are a halt.
zeros() { head -c "$1" /dev/zero; }

# Prints a line, and then a comment that brings the whole to this many bytes.
padded() { { echo "$2"; zeros "$1" | tr '\0' '#'; } | head -c "$1"; }

echo 'core 0: healthy' > chip
printf 'chip A\ncore 0: healthy\n' > lot
zeros 4 > halt

"$PROGRAM" run chip halt halt --copies 500000 > out
grep -q '^broken  *1000000 of 1000000' out
"$PROGRAM" grade lot halt halt --copies 500000 > out

zeros 262144 > longest
yes halt | head -n 65536 > longest.s
echo '# Comments and labels are not instructions.
end:' >> longest.s
"$PROGRAM" assemble longest.s | cmp - longest
"$PROGRAM" run chip longest > out
"$PROGRAM" grade lot longest > out
"$PROGRAM" show chip 0 longest > out
cat longest | "$PROGRAM" show chip 0 /dev/stdin | cmp - out

too_long='a program can have at most 65,536 instructions'
zeros 262148 > long
yes halt | head -n 65537 > long.s
expect_refusal "long: $too_long" run chip halt long
expect_refusal "long: $too_long" grade lot halt long
expect_refusal "long: $too_long" show chip 0 long
expect_refusal "long.s: line 65537: $too_long" assemble long.s

padded 16777216 'core 0: healthy' > largest.txt
padded 16777216 halt > largest.s
"$PROGRAM" run largest.txt halt > out
cat largest.txt | "$PROGRAM" show /dev/stdin 0 halt > out
"$PROGRAM" assemble largest.s | cmp - halt
cat largest.s | "$PROGRAM" assemble /dev/stdin | cmp - halt

too_large='a list of dead parts or an assembly source can have at most 16,777,216 bytes'
padded 16777217 'core 0: healthy' > large.txt
padded 16777217 halt > large.s
expect_refusal "large.txt: $too_large" run large.txt halt
expect_refusal "large.txt: $too_large" show large.txt 0 halt
expect_refusal "large.s: $too_large" assemble large.s

large_lot='a lot can have at most 16,777,216 bytes'
padded 16777216 "$(cat lot)" | "$PROGRAM" grade /dev/stdin halt > out
padded 16777217 "$(cat lot)" > large.lot
expect_refusal "large.lot: $large_lot" grade large.lot halt

# The writer gets to its end only if all that it wrote was read.
flood() { zeros 40000000 2> /dev/null && touch was_read_to_end; }

flood | expect_refusal "/dev/stdin: $too_long" run chip /dev/stdin
flood | expect_refusal "/dev/stdin: $too_large" run /dev/stdin halt
flood | expect_refusal "/dev/stdin: $too_large" assemble /dev/stdin
flood | expect_refusal "/dev/stdin: $large_lot" grade /dev/stdin halt
[ ! -e was_read_to_end ]
