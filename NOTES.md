# Notes

## Open questions about the spec
None.

## Rules that must always hold
1. No instruction ever uses a unit or a register that's marked dead.
2. A substitute gives exactly the original's result and flags, and changes nothing else of the job's.
3. Substitutes never depend on one another in a circle.
4. A job is declared impossible only when no core can perform its next instruction.
5. No job is lost or changed by being moved, even one that hasn't yet run: each is reported once, and one
   that finishes ends just as it would on a healthy machine.
6. The standard is a healthy chip that uses all of its cores, whatever `--max-dead` is, and losing jobs never
   makes a chip look faster than that one.
7. However work is divided into jobs, a neighbor is judged by everything that it ran since the last check.
8. A job that could stay on its core moves to an idle one only if the work that it has just done would
   really have taken fewer cycles there.
9. Every run ends.
10. Input over a limit is refused, and never crashes. README.md gives the limits.
11. No chip passes if, in any order of the programs, `run` would find a job impossible, give a set-aside
    core any of its work, or score it below the mark.
12. A chip's row doesn't depend on the order in which programs are named, or on the other chips.

## Other rules that a user would notice
- A core can "perform" an instruction if it can execute it, or every step of one of its substitutes.
  Values that have no register wait in memory, so a step needs only a working register for each value
  that it reads, or one for its result. Two are always enough. With one, a core can't perform `store`,
  `cmp`, or an addition, subtraction, multiplication or logical operation, on two different registers,
  nor square a register if that multiplier is dead. Those aren't done bit by bit, so such a job is
  impossible if no core has two registers.
- A job waits for a busy core in use that can perform its next instruction, though a set-aside one is idle.
- A set-aside core that has had to take a job keeps it, until the job ends, can't go on there, or moves to
  an idle core in use by the usual rule. It never swaps, and the report still lists it as set aside.
- A job that `--max-steps` stops isn't called impossible.
- Jobs queue in the order given, and `--copies` repeats the whole list. The core that's free first takes
  the first job that it can start.
- A core uses a substitute only where it can't take the instruction directly, and picks the one whose
  worst case has the fewest cycles.
- If a core has too few registers, the values that are named least often stay in memory, at 2 cycles for
  each read or write.
- A round ends in a check for moves. It lasts longer than 1,000 cycles if every busy core was in the middle
  of an instruction or a move at the last check. A slow job is judged by its own instructions on its core in
  that round, however few. Its count of lost work starts again whenever no move looks better.
- A job is slow if that work took longer than it would on a healthy core. Of the moves and swaps that are
  open to it, it takes whichever gains most.
- Only the total counts in a swap, so it may slow one job to speed another up by more.
- There's no swap if the neighbor ran nothing in that round, or anything that the slow job's core couldn't
  perform. Work counts as lost for the lesser of the slow job's cycles and the neighbor's busy cycles.
- The swap is with the job that the neighbor has at the check, even a new one that has yet to run. But a job
  that has moved must run before it moves again, one on its way to the queue isn't swapped, and each core
  must be able to perform the other job's next instruction.
- A job that its core can't take further joins the back of the queue when the move is over. In a tie, the
  job from the core with the fewest dead parts is ahead.
- A move stops the job, and the core that it leaves, for `--move-cost` cycles. That core isn't free or
  idle until then. Starting a job is free.
- A program with bytes that aren't an instruction, or a jump outside itself, is refused before anything
  runs. One that runs past its last instruction can't finish.
- A mark is digits, with or without a point and one more digit. So `90.50`, `.5` and `1e2` are refused.
- One grade is better than another if its verdict is, or the verdicts are the same and its `worst` is higher.
  In a tie, the cause is the first of `multipliers`, `shifters` and `registers`.
- Of the orders that give `worst`, the one shown is the first when names are compared in turn, byte by byte.
  As in `run`, the table replaces a name's control characters and bytes that aren't UTF-8. `--csv` keeps them.
- A lot is refused at its first mistake, and a chip with no cores at its own `chip` line. Like a list of dead
  parts, a lot that isn't UTF-8 is refused as a whole, with no line number.
- If several programs wouldn't finish on a healthy chip, `grade` names the first.
