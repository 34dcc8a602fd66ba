# makedo

makedo tells a device lab how much useful work a partly defective processor can still do. You give it
a list of each core's dead multipliers, shifters and registers, and some programs for an invented
machine. It emulates the chip, works around the dead parts, and reports the throughput against a healthy
chip and any work that can't finish. It can also grade a whole lot of chips against a pass mark.

## Try it

From this folder, build the tool, assemble the four example programs, and run them on the example chip:

    stet build
    for name in primes crc digits circle; do tmp/main assemble examples/$name.s > tmp/$name.bin; done
    tmp/main run examples/chip.txt tmp/primes.bin tmp/crc.bin tmp/digits.bin tmp/circle.bin

The last command prints this report:

    core  dead parts               instructions  busy cycles
       0  r2                            421,272      612,574
       1  mul mulh r0-r1                419,958      419,958
       2  shl shr r16-r19               241,061      521,004
       3  mul mulh shl shr r4-r15       491,566      598,760

    job  program            r0  instructions   cycles  if healthy  ran on
      0  tmp/primes.bin   3245       492,289  598,739     598,739  0 > 3
      1  tmp/crc.bin     24007       419,958  419,958     419,958  1
      2  tmp/digits.bin  48928       302,223  613,304     457,779  2 > 0
      3  tmp/circle.bin  31602       359,387  520,295     519,387  3 > 0

    chip     jobs finished  instructions   cycles  per cycle
    broken          4 of 4     1,573,857  613,504      2.565
    healthy         4 of 4     1,573,857  598,739      2.629

    throughput: 97.5% of a healthy chip

The first table shows what's dead on each core, and how much work the core did.

The second has a row for each *job*, which is one run of a program, with its own registers and memory.
`r0` is the job's answer. `cycles` is the time that it spent executing on this chip, and `if healthy` is
the same for a chip with nothing dead. `2 > 0` means that the job began on core 2 and ended on core 0.
If a job can't finish, a line below this table says why.

The third table compares the two chips. A chip's throughput is its finished jobs' own instructions,
divided by the cycles until the last of them ended. This chip keeps 97.5% of a healthy one's throughput.
The percentage is rounded down to a tenth. A chip that's done sooner than the healthy one, as it may be
if it loses a job, is charged the healthy one's time, and the report then says so.

## How it makes do

When an instruction needs a dead multiplier or shifter, the core runs a *substitute*. That's a slower
sequence of instructions that still work, with exactly the same result and flags. This command lists what
a program becomes on core 2, where a shift is done by multiplying:

    tmp/main show examples/chip.txt 2 tmp/digits.bin

Each core has four *spares*, which are registers that programs can't name. A dead register's value goes to
a spare, or else to a register that the program doesn't use, or else to memory, which is slower.

A run goes in *rounds* of 1,000 cycles, and a job that its core has slowed may move after each one. It can
go to any idle core, but only if its last round's work, with the values that it had, really takes fewer
cycles there. It can also swap cores with the job on a *neighbor*. The cores form a ring, so a core's
neighbors are the two beside it, and the last core is beside core 0. A job moves once it has lost more
work by staying than the move would cost. Without these moves, the example chip keeps only 11.9%.

A swap is a guess. It assumes that every substitute takes its worst case, on both cores and whatever the
values, and that each core's next work will be like all that it ran in the last round. So a swap may come
a round late, gain nothing or even slow both jobs.

A job also moves whenever its core can't perform its next instruction. If no core can, the job is
*impossible*, as it is here:

    tmp/main run examples/wreck.txt tmp/primes.bin

## Options and exit codes

| Option of `run` | What it does | Default |
|-|-|-|
| `--copies N` | It makes N jobs of each program. | 1 |
| `--move-cost N` | A move to another core takes N cycles. | 200 |
| `--max-steps N` | A job is stopped after N of its own instructions. | 100,000,000 |
| `--no-swaps` | A job moves only when its core can't perform its next instruction. | off |
| `--max-dead N` | A core with more than N dead parts is set aside, as described below. | 24 |

`run` exits with 0 if every job finished, 1 if any didn't, 2 for bad input, 3 if it couldn't write its
report, and 102 if it's refused memory.

## The list of dead parts

    core 0: healthy
    core 1: mul shifters r3 r16-r19   # a comment

List every core, in order from 0, with spaces or commas between its dead parts. A core has four *units*:
two `multipliers` (`mul` and `mulh`) and two `shifters` (`shl`, and `shr`, which also does `sar`). It also
has the registers `r0` to `r15`, and the spares `r16` to `r19`.

A *lot* is a file of several chips, in which a line `chip NAME` comes before each chip's list, as in
examples/lot.txt. A name is 1 to 32 ASCII letters, digits, `-`, `_` or `.`. Case matters, and no two chips
can have the same name.

In a list, a lot or an assembly source, LF, CR LF and a lone CR each end one line. A list that's cut short
between two words can't be told from a whole one, so it's accepted, without the parts and cores that are
missing. The same goes for a lot.

## Setting cores aside

One poor core can cost more than it gives. With `--max-dead N`, `run` and `grade` set aside each core that
has more than N dead parts. Each dead unit, register and spare is one part, so `multipliers` is two. N is a
whole number from 0 to 24. A core has 24 parts, so 24 is the same as leaving the option out.

    tmp/main run examples/one_poor.txt tmp/primes.bin tmp/crc.bin tmp/digits.bin tmp/circle.bin \
      --no-swaps --max-dead 3

That chip keeps 63.7% of a healthy one's throughput, and only 11.9% without `--max-dead`. The healthy chip
always uses all of its cores.

A core that's set aside takes no waiting job, and no job moves to it. It keeps its number, its row
and its place in the ring, so the cores on either side of it don't become neighbors. `run` lists such cores
under the table of cores, as in `set aside: 1, 3`. `grade` counts a mended chip's dead parts afresh, so a
mending can bring a core back into use.

**There's one exception,** since a job is never called impossible while a core of the chip can perform its
next instruction. If only set-aside cores can, one of them takes that job, and its row shows the work. So a
chip whose cores are all set aside still runs its jobs, but `grade` doesn't pass it.

## Grading a lot

`grade` runs the programs on each chip of a lot, in every order, and holds the chip to a pass mark.

    tmp/main grade examples/lot.txt tmp/primes.bin tmp/crc.bin tmp/digits.bin tmp/circle.bin

    chip  worst   best  verdict  cause        mended  worst order
    W1.a  100.0  100.0  pass     -                 -  -
    W1.b   75.4  100.0  slow     multipliers   100.0  tmp/circle.bin tmp/digits.bin tmp/crc.bin tmp/primes.bin
    W1.c   66.3   81.5  slow     shifters       93.7  tmp/circle.bin tmp/digits.bin tmp/primes.bin tmp/crc.bin
    W1.d    0.0    0.0  lost     registers     100.0  tmp/circle.bin tmp/crc.bin tmp/digits.bin tmp/primes.bin

    passed: 1 of 4 at 90.0%
    with multipliers mended: 1 more
    with shifters mended: 1 more
    with registers mended: 1 more

`worst` and `best` are the lowest and highest percentages that `run` prints for the chip, over every order
of the programs. Give `run` the `worst order` to repeat the bad run. A chip is `lost` if any job is
impossible, or else `aside` if a set-aside core runs any instruction, in any order and whatever the mark.
Otherwise it's `pass` if `worst` is at least the mark, and `slow` if it isn't. From the best, the verdicts
are `pass`, `slow`, `aside` and `lost`.

A chip that doesn't pass is graded again for each kind of defect, with just that kind mended on all of its
cores. The spares count as `registers`. The `cause` is the kind that gives the best grade, or `unclear` if
none helps, and `mended` is that grade's `worst`. The last three lines count the failing chips that would
pass with each kind mended, whether or not it's their cause.

`grade` takes `run`'s five options, and two more. `--pass` is the mark, from 0 to 100 with at most one
decimal place, and is 90 by default. `--csv` prints only the heading and the rows, as CSV. It exits with 0
if every chip passes, 1 if any doesn't, and otherwise as `run` does. A program that wouldn't finish on a
healthy chip, because it runs past its last instruction or `--max-steps` stops it, is refused, since it
would skew every score.

## Limits

- A run can have 1,000,000 jobs, counting programs times copies.
- A program can have 65,536 instructions, in `run`, `grade`, `show` and `assemble`.
- A list of dead parts, a lot or an assembly source can have 16,777,216 bytes.
- `grade` can have 6 programs, counting one twice if it's named twice.

Anything more is refused before any chip is run, with exit code 2 and a line that gives the limit. A file
may be a pipe, and one that's too large isn't read to its end.

## Results that may surprise you

- A core that's short of registers can score better with more dead, since a substitute is chosen without
  counting the cost of values in memory. The circle example gets 4.8% on `mul shl r4-r19`, and 7.8% if
  `mulh` is dead too.
- With `--no-swaps`, dead spares that no job needs can send a job to a worse core. When two cores are free
  at once, the job goes to the one with the fewest dead parts.
- At a high `--move-cost`, a job that's slow only in bursts may never move, since the count of its lost
  work starts again after each burst.
- Code that never runs still takes registers, so it can slow the rest of its program on a core that has few.
- `worst order` is ambiguous if programs' names have spaces, in the CSV too.

## The machine

Words have 16 bits. Each job has the registers r0 to r15, the flags Z, N, C and V, and its own 65,536
words of memory, all zero at first. Below, d and a are registers, and b is a register or a constant.

| Opcode | Instruction | What it does | C | Cycles |
|-|-|-|-|-|
| 0 | `halt` | finishes the job, whose answer is in r0 | | 1 |
| 1 | `mov d, b` | d = b | | 1 |
| 2, 3 | `load d, b`, `store a, b` | d = memory[b], memory[b] = a | | 2 |
| 4, 5 | `add`, `adc d, a, b` | a + b, a + b + C | the carry | 1 |
| 6, 7 | `sub`, `sbb d, a, b` | a - b, a - b - C | the borrow | 1 |
| 8 | `cmp a, b` | sets the flags as `sub` does | the borrow | 1 |
| 9 to 11 | `and`, `or`, `xor d, a, b` | bit by bit | unchanged | 1 |
| 12 | `mul d, a, b` | the low word of the unsigned product | whether the high word isn't 0 | 3 |
| 13 | `mulh d, a, b` | its high word | 0 | 3 |
| 14 to 16 | `shl`, `shr`, `sar d, a, b` | shifts a by b mod 16; `sar` keeps the sign | the last bit out, or 0 | 1 |
| 17 to 23 | `jmp`, `jz`, `jnz`, `jc`, `jnc`, `jn`, `jv label` | jumps always, or on Z, not Z, C, not C, N or V | | 1 |
| 24, 25 | `jlt`, `jge label` | jumps if N and V differ, or if they're equal | | 1 |

Opcodes 4 to 16 set Z and N from the result. Those up to 8 set V to the signed overflow, and the rest
clear it. No other instruction changes a flag.

An instruction is four bytes: the opcode, plus 0x80 if b is a constant; d times 16 plus a; and b or the
index of a jump's target, low byte first. Fields that it doesn't use are zero.

## Writing a program

`assemble` turns a source like this one, which adds up the numbers from 1 to 10, into program bytes:

    # The answer is 55.
          mov r1, 10
    next: add r0, r0, r1   # a label can also have a line to itself
          sub r1, r1, 1
          jnz next
          halt

Write one instruction on each line, in lower case, as in the table above, with commas between its operands.
A constant is a decimal number from -32768 to 65535, or a hexadecimal one such as `0xff`. A negative number
stands for its two's complement. A label is one word and a colon, and a jump can name one that comes before
it or after it. A `#` begins a comment.

## What is proved

These rules are proved for every chip, and every program that the tool accepts. Those about runs and
grades are proved for runs that come to a report.

- **Substitutes are exact.** Each gives the original's result and all four flags, and changes no other
  register of the job's and no memory. That's for all operands, whichever of d, a and b are the same
  register, and even where one substitute is built from others.
- **Jobs end as on a healthy machine.** Whatever was substituted, kept in a spare or in memory, or moved,
  a job ends with the registers, flags and memory that the table of instructions gives after as many
  instructions as it's credited with. It's called finished just if the last of those was a halt. The proofs'
  copy of the table is src/meaning.stet, which leaves out the cycles.
- **No dead part is used.** The code that a core runs names no dead unit or register, and was made for that
  core from its job's program. Every read, write, multiplication and shift is of a part that works.
- **Substitutes never depend on one another in a circle.** Instructions have a fixed ranking, and a
  substitute is only ever built on the substitutes of lower ones, so building one always ends.
- **A job is impossible only if no core can perform its next instruction,** directly or by any substitute
  that the emulator finds. Whichever units are dead, it never is while a core has two working registers,
  or has one and the instruction is a shift or has a constant for b. NOTES.md says what one register
  isn't enough for.
- **Every job is reported once.** It has one outcome and one row in the table of jobs, and is never in two
  places or in none. A waiting job is never passed over by all the cores that may take it, and a core is
  given a job only if it can perform the next instruction. However often jobs move, the queue of waiting
  jobs is never longer than twice the number of jobs.
- **A core that's set aside is given a job only if no core in use can perform its next instruction,** whether
  from the queue or by a move. It does no work at all if a core in use has two working registers. A healthy
  core is never set aside, and no core is when the limit is 24.
- **The percentage is worked out correctly from the two chips' runs.** It's the broken chip's throughput over
  the healthy one's, rounded down, and a broken chip that's done sooner is charged the healthy one's time.
  So it's at most 100, and at most the broken chip's share of the finished instructions.
- **No bad chip passes.** If a chip's verdict is `pass`, then no order of the programs leaves a job
  impossible, counts an instruction for a set-aside core or scores below the mark. `worst` and `best` are
  the lowest and highest scores of any order, `worst order` is the first that gives `worst`, and the verdict
  is as described above.
- **A chip with nothing dead gets the grade that running every order would give it,** though it isn't run.
- **A chip's grade doesn't depend on the order in which programs are named.** Nor does a mended chip's.
- **The cause is the best of the three mendings,** and the first in a tie. It's `unclear` just if none
  betters the chip's own grade.
- **Nothing over a limit on bytes, jobs or instructions gets through.** Every file is read with a limit on
  its bytes, no run has too many jobs, and no program that's too long is run, shown or written.
- **No bytes can make the program decoder panic.**

One more rule is checked on every run. Each job that isn't impossible has to end with the same registers,
flags, instruction count and hash of its memory as on the healthy chip. If one didn't, the run would panic.

## What is only tested

- **That a run ends, and doesn't panic,** is tested. Some of the proofs also assume that looking for a
  substitute doesn't panic, which a test tries for every form of instruction and every set of dead units.
- **That src/meaning.stet has the table above** is tested with a model that was written separately, on random
  programs and chips. test/every_shift.stet also tries the substitutes for shifts on every word and count.
  slow/every_product.stet, which has to be run by hand, tries those for multiplications on all 2^32 pairs.
- **All timing** is tested. That covers every count of cycles, which substitute is cheapest, which values stay
  in memory, which core takes a job, when jobs swap, and that `--max-steps` stops a job no later than it
  should. Each job's cores and ending time are compared with a separate model, on random chips.
- **That a job moves to an idle core only if its work is really faster there** is tested with the same model,
  which runs each instruction again on that core, from the state that it had.
- **What the proved rules are given** is tested. That covers the counts of each core's instructions and dead
  parts, which damaged cores are set aside at a limit below 24, which parts each mending restores, and that
  the chip that's used for comparison is healthy and has as many cores.
- **That `grade`'s scores are the percentages that `run` prints,** and that a row doesn't depend on the lot's
  other chips, are tested on random lots. Each row is compared with a model that calls `run` for every
  order, on that chip alone, and reads what it prints.
- **Reading and printing** are tested. That covers which instruction each four bytes stand for, the assembler,
  lists of dead parts, lots and options, the rest of both reports' text, and the exit codes. It also covers
  how bad input is refused, that input at a limit is accepted, and `grade`'s limit of 6 programs.

`stet prove` checks the proofs, and `stet test --scripts` runs the tests.

## Time and memory

`run` uses one thread, and executes some 300 million instructions a second, counting those of substitutes.
A million short jobs on two cores take about 2 seconds and 630 MB. But a million jobs that begin with a
substituted multiplication take about half a minute. A job that's under way also takes about 128 bytes for
each page of 64 words that it has written, and up to 9 KB more.

Large chips and long programs cost more. Time grows with cores times jobs, even if the cores are idle or set
aside, and with the square of the number of different cores. So a run can be within the limits and still
take hours, and 100,000 jobs on 100,000 cores take a minute. A program is rewritten for each different core
that it might go to, so one of the longest, if it's mostly substitutes, takes 6 seconds and 1 GB on 64.

`grade` makes a run for each different order, which is 720 for six programs, and up to four times as many
for a chip that doesn't pass. A chip with nothing dead needs no run. A chip's orders are spread over all of
the computer's threads, and each thread needs a run's memory. On four threads, 100 four-core chips take
about 11 seconds with the four examples.
