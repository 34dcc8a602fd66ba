# Reviews

## 2027-01-09, at 6f6cf21
One bug, which costs time. I found no wrong answer and no panic.

### Bug: a short job that stores near the top of memory takes minutes where seconds would do
A program that keeps its stack at the top of memory is enough:

    for top in 255 65535; do for n in 1 2 3 4 5 6; do
      printf '%s\n' "mov r15, $top" "mov r0, $((n * 5))" 'push: store r0, r15' 'sub r15, r15, 1' \
        'mul r1, r0, r0' 'shr r1, r1, 1' 'sub r0, r0, 1' 'jnz push' halt > tmp/job.s
      tmp/main assemble tmp/job.s > tmp/k${top}_$n
    done; done
    for n in $(seq 0 99); do
      printf '%s\n' "chip c$n" 'core 0: healthy' "core 1: mul r$((n % 16))" 'core 2: shifters' \
        'core 3: multipliers shl r2'
    done > tmp/lot.txt
    time tmp/main grade tmp/lot.txt tmp/k255_? --csv --copies 10
    time tmp/main grade tmp/lot.txt tmp/k65535_? --csv --copies 10

- **Right:** the two take about as long. The programs differ only in the stack's address, each writes at
  most 30 words, and the rows are the same apart from the programs' names.
- **Seen:** 18 seconds for the first, and 3 minutes 52 seconds for the second, on four threads.
- `run` does it too. A million copies of `mov r0, 1`, `store r0, 65535`, `halt` on one healthy core took
  54 seconds, and 2 with `store r0, 0`. README.md gives 2 seconds for a million short jobs, and doesn't
  say that time depends on the address.

### For the owner to decide
1. **With `--max-dead`, a worse chip can pass where a better one fails.** This follows from the open question
   in NOTES.md. With the four examples and `--max-dead 0`, four cores that each have `r19` dead get 100.0 and
   `pass`. Make one of them healthy, and the chip gets 29.9 and `slow`. The ticket says that a set-aside core
   takes no job, but the first chip's cores are all set aside and do all the work. Nothing in `grade`'s
   output shows that.
2. **A run within the limits can need far more memory than the computer has.** With `core 0: healthy`,
   `core 1: r1-r19` and `--move-cost 0`, 30,000 copies of `store r0, 65535`, `add r0, r1, r2`, `halt` took
   2.6 GB. At that rate a million need 87 GB, which I didn't try. README.md says only that a waiting job
   keeps its memory.
3. **A damaged list can make a chip look healthier, with no warning.** If lines end in a lone CR, a comment
   hides every line after it: `core 0: healthy # ok`, CR, `core 1: multipliers` is read as one healthy core.
   Two copies of examples/circle.s then get 100.0%, and not 52.7%. A list that's cut short between two words
   is accepted too: examples/chip.txt without its last 8 bytes gets 99.9%, and not 97.5%.
4. **Jobs that wait at a multiplication are slow to schedule if the multipliers are dead.** A million copies
   of `mulh r0, r1, r2`, `halt`, on four cores with `multipliers shifters`, took 46 seconds. With a `mov`
   in front, they took 2. Few real programs begin that way, so I don't count it as a bug.

### What I tried
- Some 78,000 random runs against a separate model of README.md's table, with down to no working registers,
  and every option. I compared each job's answer, instructions and healthy cycles, which jobs are impossible,
  which cores are set aside and when those do any work. I only read the rules for when jobs move.
- Some 3,700 random grades against calling `run` for every order and mending, and the 22 given cases.
- 600 random chips with swaps and without, on the examples. Swaps cost at most about a tenth of the score.
- Each option at and past its limits. Empty, endless and cut-off files, links, pipes, the same file twice,
  a lot given as a list and the reverse, CR LF, a byte-order mark, and a full or closed output.
- Programs whose names have commas, quotes, line breaks or bytes that aren't UTF-8, in the table and in CSV.
- A million jobs, and a job that never halts on 1,024 cores.
- Two slips, made together in a copy: comparing the broken chip with itself, and adding ten points to each
  of `grade`'s scores. Every claim was still proved, so README.md has to call those two jobs only tested.
