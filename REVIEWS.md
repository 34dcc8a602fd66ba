# Reviews

## 2027-01-09, a second review, at 365679f
One new bug, which lowers scores. I found no panic, and no job with a wrong answer. The code is as it was
in the review below, so its bug and its questions are still open.

### Bug: a job moves to a core where it's slower, and stays there while the faster core is idle
One job with one steady loop is enough. This one multiplies by 3 and shifts right by 8, with both in registers:

    printf '%s\n' 'mov r3, 8' 'mov r4, 3' 'mov r1, 20000' 'next: mul r2, r1, r4' 'shr r2, r2, r3' \
      'add r0, r0, r2' 'sub r1, r1, 1' 'jnz next' halt > tmp/scale.s
    tmp/main assemble tmp/scale.s > tmp/scale.bin
    printf '%s\n' 'core 0: mulh shr' 'core 1: mul shl' > tmp/chip.txt
    tmp/main run tmp/chip.txt tmp/scale.bin
    tmp/main run tmp/chip.txt tmp/scale.bin --no-swaps

- **Right:** about 25.9% both times. Every turn of the loop takes 27 cycles on core 0, where the job starts,
  and 50 on core 1. By NOTES.md, a job moves "once the work lost by staying is more than the move would cost",
  and staying loses nothing here. README.md's warning that a swap is a guess is about a neighbor whose job
  changes, and here there's no other job.
- **Seen:** 14.0%, and 25.9% with `--no-swaps`. The job moves to core 1 at the first check and never comes
  back, so it takes 999,353 cycles and not 540,004.
- With the two cores listed the other way around, the job starts on the slow one and never leaves it, even
  at `--move-cost 0`. That's 14.0% too.
- It changes verdicts. At `--pass 20`, `grade` calls that chip `slow`, but passes it once core 1 has lost all
  four units.
- examples/circle.s does it on `core 0: multipliers r4-r19`, `core 1: mul r2-r19`: 6.4%, against 7.8%.

### For the owner to decide
The first four follow from rules in NOTES.md.
1. **A core that's short of registers can score better with more dead.** examples/circle.s gets 4.8% on
   `core 0: mul shl r4-r19`, and 7.8% if `mulh` is dead too. The first core could have used the same substitute.
2. **With `--no-swaps`, dead spares that no job needs can cost nine tenths of the score.** examples/circle.s
   gets 100.0% on `core 0: multipliers`, `core 1: r19`. With `r17-r19` it gets 10.3%, since the job goes to the
   core with fewer dead parts.
3. **At a high `--move-cost`, a job that's slow in bursts never moves.** I ran 200 turns of 50 multiplications
   and then 2,200 cycles of counting, on that same chip. It gets 99.0% at a cost of 2,000, and 47.4% at 3,000.
   It loses 544,000 cycles beside an idle core, since the count of lost work starts again after each burst.
4. **Code that never runs can slow the rest.** examples/primes.s gets 100.0% on `core 0: multipliers r8-r19`.
   With `mul r4, r5, r6` and `mul r4, r7, r6` after its `halt`, it gets 81.8%.
5. **`worst order` is ambiguous if names have spaces,** in CSV too. Programs named `a b` and `c` give
   `a b c`, and so do `a` and `b c`.
6. **Healthy chips take seconds each to grade.** Ten healthy four-core chips took 29 seconds with six programs
   of the examples' size, so a thousand would take most of an hour to be given 100.0.

### What I tried
- The timing of moves, which the last review only read. I compared some 44,000 random runs, with 22,000 moves
  and swaps, against a model of NOTES.md's rules: each job's cycles, first and last core and number of moves,
  each core's row, and the ending time. All agreed. But I wrote the model after reading the code, and gave it
  the same estimates of speed, so it couldn't see the bug. I left out 1,600 runs where idle cores tied.
- `show`, on some 89,000 pairs of a program and a core. No listing named a dead part. The model took its
  cycles from executing those listings, and checked their registers, flags and memory against README.md's table.
- Some 44,000 random workloads with swaps and without. Swaps cost over a tenth of the score in 480, and at
  worst took 12.3% to 5.2%. Then 14 programs, each alone on pairs of cores with every set of dead units.
- 55 odd assembly sources: numbers, labels, spacing and line ends.
- Each of `show`'s and `run`'s outputs piped back in, a pipe named twice, a source given as a program and the
  reverse, and a list or a lot joined to itself. Each was refused, or reported as a job that can't finish.
- 60,000 program files (2 seconds), `show` on the longest program with two registers (6 seconds, 1.6 GB), and
  512 jobs on 1,024 cores with random dead registers (43 seconds, against 9 if the cores are alike).

## 2027-01-09, at 6f6cf21
One bug, which costs time. I found no wrong answer and no panic.

### Bug: a short job that stores near the top of memory takes minutes where seconds would do
A program that keeps its stack at the top of memory is enough:

    for top in 255 65535; do for n in 1 2 3 4 5 6; do
      printf '%s\n' "mov r15, $top" "mov r0, $((n * 5))" 'push: store r0, r15' 'sub r15, r15, 1' \
        'mul r1, r0, r0' 'shr r1, r1, 1' 'sub r0, r0, 1' 'jnz push' halt > tmp/job.s
      tmp/main assemble tmp/job.s > tmp/k${top}_$n
    done; done
    for n in $(seq 0 99); do
      printf '%s\n' "chip c$n" 'core 0: healthy' "core 1: mul r$((n % 16))" 'core 2: shifters' \
        'core 3: multipliers shl r2'
    done > tmp/lot.txt
    time tmp/main grade tmp/lot.txt tmp/k255_? --csv --copies 10
    time tmp/main grade tmp/lot.txt tmp/k65535_? --csv --copies 10

- **Right:** the two take about as long. The programs differ only in the stack's address, each writes at
  most 30 words, and the rows are the same apart from the programs' names.
- **Seen:** 18 seconds for the first, and 3 minutes 52 seconds for the second, on four threads.
- `run` does it too. A million copies of `mov r0, 1`, `store r0, 65535`, `halt` on one healthy core took
  54 seconds, and 2 with `store r0, 0`. README.md gives 2 seconds for a million short jobs, and doesn't
  say that time depends on the address.

### For the owner to decide
1. **With `--max-dead`, a worse chip can pass where a better one fails.** This follows from the open question
   in NOTES.md. With the four examples and `--max-dead 0`, four cores that each have `r19` dead get 100.0 and
   `pass`. Make one of them healthy, and the chip gets 29.9 and `slow`. The ticket says that a set-aside core
   takes no job, but the first chip's cores are all set aside and do all the work. Nothing in `grade`'s
   output shows that.
2. **A run within the limits can need far more memory than the computer has.** With `core 0: healthy`,
   `core 1: r1-r19` and `--move-cost 0`, 30,000 copies of `store r0, 65535`, `add r0, r1, r2`, `halt` took
   2.6 GB. At that rate a million need 87 GB, which I didn't try. README.md says only that a waiting job
   keeps its memory.
3. **A damaged list can make a chip look healthier, with no warning.** If lines end in a lone CR, a comment
   hides every line after it: `core 0: healthy # ok`, CR, `core 1: multipliers` is read as one healthy core.
   Two copies of examples/circle.s then get 100.0%, and not 52.7%. A list that's cut short between two words
   is accepted too: examples/chip.txt without its last 8 bytes gets 99.9%, and not 97.5%.
4. **Jobs that wait at a multiplication are slow to schedule if the multipliers are dead.** A million copies
   of `mulh r0, r1, r2`, `halt`, on four cores with `multipliers shifters`, took 46 seconds. With a `mov`
   in front, they took 2. Few real programs begin that way, so I don't count it as a bug.

### What I tried
- Some 78,000 random runs against a separate model of README.md's table, with down to no working registers,
  and every option. I compared each job's answer, instructions and healthy cycles, which jobs are impossible,
  which cores are set aside and when those do any work. I only read the rules for when jobs move.
- Some 3,700 random grades against calling `run` for every order and mending, and the 22 given cases.
- 600 random chips with swaps and without, on the examples. Swaps cost at most about a tenth of the score.
- Each option at and past its limits. Empty, endless and cut-off files, links, pipes, the same file twice,
  a lot given as a list and the reverse, CR LF, a byte-order mark, and a full or closed output.
- Programs whose names have commas, quotes, line breaks or bytes that aren't UTF-8, in the table and in CSV.
- A million jobs, and a job that never halts on 1,024 cores.
- Two slips, made together in a copy: comparing the broken chip with itself, and adding ten points to each
  of `grade`'s scores. Every claim was still proved, so README.md has to call those two jobs only tested.
