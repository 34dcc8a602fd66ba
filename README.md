# makedo

An emulator for a multiprocessor with different parts broken on each core. It replaces dead
multipliers and shifters with sequences that still work, maps dead registers to spares, and swaps
jobs between cores when that pays. It reports the throughput against a healthy chip, and any job
that can't finish. It also grades a whole lot of chips against a pass mark.

## Try it

    stet build
    for job in primes crc digits circle; do tmp/main assemble examples/$job.s > tmp/$job.bin; done
    tmp/main run examples/chip.txt tmp/primes.bin tmp/crc.bin tmp/digits.bin tmp/circle.bin

That chip keeps 97.5% of a healthy one's throughput. Add `--no-swaps`, and it keeps 11.9%. These show
what a program becomes on core 2, and a chip that's too far gone:

    tmp/main show examples/chip.txt 2 tmp/digits.bin
    tmp/main run examples/wreck.txt tmp/primes.bin

`run` makes a job of each program, or N jobs with `--copies N`, and `run --help` has the other
options. It exits with 0 if every job finished, 1 if any didn't, 2 for bad input, 3 if it couldn't
write its report, and 102 if it's refused memory. Throughput is the finished jobs' own instructions,
divided by the cycles until the last of them ended.

Moves are considered after each round of 1,000 cycles. A slow job goes to an idle core only if its last
round's work, with the values that it had, really takes fewer cycles there.

A swap between busy cores is a guess. It assumes that every substitute takes its worst case, on both cores
and whatever the values, and that each core's next work will be like all that it ran in the last round. So
a swap may come a round late, gain nothing or even slow both jobs.

## Setting cores aside

One poor core can cost more than it gives. With `--max-dead N`, `run` and `grade` set aside each core that
has more than N dead parts. Each dead unit, register and spare is one part, so `multipliers` is two. N is a
whole number from 0 to 24. A core has 24 parts, so 24 is the same as leaving the option out.

    tmp/main run examples/one_poor.txt tmp/primes.bin tmp/crc.bin tmp/digits.bin tmp/circle.bin \
      --no-swaps --max-dead 3

That chip keeps 63.7% of a healthy one's throughput, and only 11.9% without `--max-dead`. The healthy chip
always uses all of its cores.

A core that's set aside takes no job from the queue, and no job moves to it. It keeps its number, its row
and its place in the ring, so the cores on either side of it don't become neighbors. `run` lists such cores
under the table of cores, as in `set aside: 1, 3`. `grade` counts a mended chip's dead parts afresh, so a
mending can bring a core back into use.

**There's one exception,** since a job is never called impossible while a core of the chip can perform its
next instruction. If only set-aside cores can, one of them takes that job, and its row shows the work. So a
chip whose cores are all set aside still runs its jobs, but `grade` doesn't pass it.

## Grading a lot

    tmp/main grade examples/lot.txt tmp/primes.bin tmp/crc.bin tmp/digits.bin tmp/circle.bin

    chip  worst   best  verdict  cause        mended  worst order
    W1.a  100.0  100.0  pass     -                 -  -
    W1.b   75.4  100.0  slow     multipliers   100.0  tmp/circle.bin tmp/digits.bin tmp/crc.bin tmp/primes.bin
    W1.c   66.3   81.5  slow     shifters       93.7  tmp/circle.bin tmp/digits.bin tmp/primes.bin tmp/crc.bin
    W1.d    0.0    0.0  lost     registers     100.0  tmp/circle.bin tmp/crc.bin tmp/digits.bin tmp/primes.bin

    passed: 1 of 4 at 90.0%
    with multipliers mended: 1 more
    with shifters mended: 1 more
    with registers mended: 1 more

`worst` and `best` are the lowest and highest percentages that `run` prints for the chip, over every order
of the programs. Give `run` the `worst order` to repeat the bad run. A chip is `lost` if any job is
impossible, or else `aside` if a set-aside core runs any instruction, in any order and whatever the mark.
Otherwise it's `pass` if `worst` is at least the mark, and `slow` if it isn't. From the best, the verdicts
are `pass`, `slow`, `aside` and `lost`.

A chip that doesn't pass is graded again for each kind of defect, with just that kind mended on all of its
cores. The spares count as `registers`. The `cause` is the kind that gives the best grade, or `unclear` if
none helps, and `mended` is that grade's `worst`. The last three lines count the failing chips that would
pass with each kind mended, whether or not it's their cause.

`grade` takes `run`'s five options, and two more. `--pass` is the mark, from 0 to 100 with at most one
decimal place, and is 90 by default. `--csv` prints only the heading and the rows, as CSV. It exits with 0
if every chip passes, 1 if any doesn't, and otherwise as `run` does. A program that wouldn't finish on a
healthy chip is refused, since it would skew every score.

## Limits

- A run can have 1,000,000 jobs, counting programs times copies.
- A program can have 65,536 instructions, in `run`, `grade`, `show` and `assemble`.
- A list of dead parts, a lot or an assembly source can have 16,777,216 bytes.
- `grade` can have 6 programs, counting one twice if it's named twice.

Anything more is refused before any chip is run, with exit code 2 and a line that gives the limit. A file
may be a pipe, and one that's too large isn't read to its end.

## The list of dead parts

    core 0: healthy
    core 1: mul shifters r3 r16-r19   # a comment

List every core, in order from 0. Each has two `multipliers` (`mul` and `mulh`), two `shifters` (`shl`,
and `shr`, which also does `sar`), the registers `r0` to `r15`, and the spares `r16` to `r19`.

In a lot, a line `chip NAME` comes before each chip's list, as in examples/lot.txt. A name is 1 to 32 ASCII
letters, digits, `-`, `_` or `.`. Case matters, and no two chips can have the same name.

In a list, a lot or an assembly source, LF, CR LF and a lone CR each end one line. A list that's cut short
between two words can't be told from a whole one, so it's accepted, without the parts and cores that are
missing. The same goes for a lot.

## The machine

Words have 16 bits. Each job has the registers r0 to r15, the flags Z, N, C and V, and its own 65,536
words of memory, all zero at first. Below, d and a are registers, and b is a register or a constant.

| Opcode | Instruction | What it does | C | Cycles |
|-|-|-|-|-|
| 0 | `halt` | finishes the job, whose answer is in r0 | | 1 |
| 1 | `mov d, b` | d = b | | 1 |
| 2, 3 | `load d, b`, `store a, b` | d = memory[b], memory[b] = a | | 2 |
| 4, 5 | `add`, `adc d, a, b` | a + b, a + b + C | the carry | 1 |
| 6, 7 | `sub`, `sbb d, a, b` | a - b, a - b - C | the borrow | 1 |
| 8 | `cmp a, b` | sets the flags as `sub` does | the borrow | 1 |
| 9 to 11 | `and`, `or`, `xor d, a, b` | bit by bit | unchanged | 1 |
| 12 | `mul d, a, b` | the low word of the unsigned product | whether the high word isn't 0 | 3 |
| 13 | `mulh d, a, b` | its high word | 0 | 3 |
| 14 to 16 | `shl`, `shr`, `sar d, a, b` | shifts a by b mod 16; `sar` keeps the sign | the last bit out, or 0 | 1 |
| 17 to 23 | `jmp`, `jz`, `jnz`, `jc`, `jnc`, `jn`, `jv label` | jumps always, or on Z, not Z, C, not C, N or V | | 1 |
| 24, 25 | `jlt`, `jge label` | jumps if N and V differ, or if they're equal | | 1 |

Opcodes 4 to 16 set Z and N from the result. Those up to 8 set V to the signed overflow, and the rest
clear it. No other instruction changes a flag.

An instruction is four bytes: the opcode, plus 0x80 if b is a constant; d times 16 plus a; and b or the
index of a jump's target, low byte first. Fields that it doesn't use are zero.

## How sure it is

Proved, for every program that the decoder accepts and every chip:
- **Substitutes are exact.** Each gives the original's result and all four flags, and changes no other
  register of the job's and no memory. That's for all operands, whichever of d, a and b are the same
  register, and however its recipes are nested.
- **Jobs end as on a healthy machine.** Whatever was substituted, kept in a spare or in memory, or moved,
  a job ends with the registers, flags and memory that the table above gives after as many instructions
  as it's credited with. It's called finished just if the last of those was a halt. The proofs' copy of
  the table is src/meaning.stet, which leaves out the cycles.
- **No dead part is used.** Translated code names no dead unit or register, and a core runs only its own
  translation of its job's program. Registers, multipliers and shifters can be reached only through
  src/hardware.stet, where every read, write and use is proved to be of a part that works.
- **There's no circle.** Instructions have a fixed ranking, and a substitute is only ever built on the
  substitutes of lower ones, so building one always ends.
- **A job is impossible only if no core can perform its next instruction,** directly or by any substitute
  that the emulator finds. Whichever units are dead, it never is while a core has two working registers,
  or has one and the instruction is a shift or has a constant for b. NOTES.md says what one register
  isn't enough for.
- **Every job is reported once.** It has one outcome and one row in the table of jobs, and is never in two
  places or in none. A waiting job is never passed over by all the cores that may take it, and a core is
  given a job only if it can perform the next instruction. However often jobs move, the queue is never
  longer than twice the number of jobs.
- **A core that's set aside is given a job only if no core in use can perform its next instruction,** whether
  from the queue or by a move. It does no work at all if a core in use has two working registers. A healthy
  core is never set aside, and no core is when the limit is 24. Which damaged cores are set aside at a lower
  limit is only tested.
- **The percentage is worked out correctly from the two runs.** It's the broken chip's throughput over the
  healthy one's, rounded down, and a broken chip that's done sooner is charged the healthy one's time. So
  it's at most 100, and at most the broken chip's share of the finished instructions. The times are only
  tested, and so is that the second run is on a healthy chip with as many cores.
- **No bad chip passes.** If a chip's verdict is `pass`, then no order of the programs leaves a job
  impossible, counts an instruction for a set-aside core or scores below the mark. `worst` and `best` are
  the lowest and highest scores of any order, `worst order` is the first that gives `worst`, and the verdict
  is as described above. That an order's score is the percentage that `run` prints is only tested, and so
  are the counts of each core's instructions and dead parts.
- **A chip with nothing dead gets the grade that running every order would give it,** though it isn't run.
- **A chip's grade doesn't depend on the order in which programs are named.** Nor does a mended chip's.
  That it doesn't depend on the lot's other chips is only tested.
- **The cause is the best of the three mendings,** and the first in a tie. It's `unclear` just if none
  betters the chip's own grade. Which parts each mending restores is only tested.
- **Nothing over a limit gets through.** Every file is read with a limit on its bytes, no run has too many
  jobs, and no program that's too long is run, shown or written. How such input is refused, that input at
  a limit is accepted, and `grade`'s limit of 6 programs are only tested.
- No bytes can make the program decoder panic.

That a run ends, and doesn't panic, is only tested. So the rules about runs and grades are proved for runs
that come to a report. Some of the proofs also assume that looking for a substitute doesn't panic, which a
test tries for every form of instruction and every set of dead units.

Checked on every run: each job that isn't impossible ends with the same registers, flags, instruction
count and hash of its memory as on the healthy chip. If one didn't, the run would panic.

Only tested:
- That the table in src/meaning.stet is the one above. The emulator is proved to match it, and tested
  against a model that was written separately, on random programs and chips. test/every_shift.stet also
  tries each recipe for a shift on every word and count, and slow/every_product.stet, which the gate
  doesn't run, each one for a multiplication on all 2^32 pairs.
- All counts of cycles, which substitute is cheapest, which values stay in memory, which core takes a job,
  when jobs swap, and that `--max-steps` stops a job no later than it should. With swaps and without, and
  with cores set aside, each job's cores and ending time are compared with a separate model, on random chips.
- That a job moves to an idle core only if its work is really faster there. The model runs each instruction
  again on that core, from the state that it had.
- Which instruction each four bytes stand for, the assembler, the reading of the list of dead parts and
  the options, and the rest of the report's text.
- For `grade`, the reading of the lot and the mark, the refusals, how a grade becomes a row, the counts and
  the exit code. On random lots, its rows are compared with a model that calls `run` for every order, on
  each chip alone, and reads what it prints.

## Speed

It runs some 300 million steps a second, on one thread. Idle cores cost time too: one job of a million
instructions took a second on 1,024 cores. Each job that's waiting or reported takes under a kilobyte,
plus its memory while it's under way. That's about 128 bytes for each page of 64 words that it has written,
at any address, and from 512 bytes to 9 KB to find them.

A program is translated once for each different core that it might go to: 64 copies of a
65,536-instruction program that's mostly substitutes, on 64 different cores, took 6 seconds and 1 GB.

Judging a neighbor means translating each program that it ran for the slow job's core too. That takes
half a second for one of 65,536 multiplications, even if little of it ran. Judging an idle core means
running the slow job's last round again, unless that core's best case is no faster, or it has the same
substitutes and values in memory as the job's own core or one that was just tried.

A million short jobs on two cores took 2 seconds and 630 MB. Time also grows with cores times jobs, and
with the square of the number of different cores, so a run can be within the limits and still take hours:
100,000 jobs on 100,000 cores took a minute. A core that's set aside still looks through the queue, so a
million jobs took 14 seconds on 1,024 cores with all but one set aside, and 4 with none.

`grade` makes a run for each different order, which is 720 for six programs, and up to four times as many
for a chip that doesn't pass. A chip with nothing dead needs no run, and nor does a mending that leaves
nothing dead. It spreads a chip's orders over all of the computer's threads, and each needs a run's memory.
On four threads:
- 100 four-core chips took 11 seconds with the four examples.
- 1,000 healthy chips took 0.02 seconds with six programs.
- A lot of 783,563 chips, at the size limit, took 21 seconds and 480 MB with one short program.
- One chip with a million jobs of four short programs took 4 seconds and 2 GB.
- One failing chip took 24 seconds with four programs of 65,535 multiplications.
