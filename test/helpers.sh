# What the scripts share. Each runs in an empty folder, with the built program in $PROGRAM.

examples=$(dirname "$0")/../examples

# Writes the programs primes.bin, crc.bin, digits.bin and circle.bin.
assemble_examples() {
  for name in primes crc digits circle; do "$PROGRAM" assemble "$examples/$name.s" > $name.bin; done
}

# Runs a command, saves what it prints in the files out and err, and checks its exit code.
expect_exit() {
  expected_code=$1
  shift
  code=0
  "$@" > out 2> err || code=$?
  if [ "$code" != "$expected_code" ]; then
    echo "$*: expected exit code $expected_code, but got $code: $(head -c 300 err)" >&2
    exit 1
  fi
}
