# Notes

## Open questions about the spec
- **When can a core "perform" an instruction?** Taken as: it can execute the instruction, or every
  step of one of its substitutes. Values that have no register wait in memory, so a step needs only
  a working register for each value that it reads, or one for its result. Two are always enough.
- **Who is a neighbor?** Taken as: the cores form a ring, and only adjacent ones swap jobs. A job can
  still go to any idle core, however far away.
- **What about a job that never halts?** The spec gives no limit, but the report has to come. A job is
  stopped after `--max-steps` of its own instructions, and isn't called impossible.

## Rules that must always hold
1. No instruction ever uses a unit or a register that's marked dead.
2. A substitute gives exactly the original's result and flags, and changes nothing else of the job's.
3. Substitutes never depend on one another in a circle.
4. A job is declared impossible only when no core can perform its next instruction.
5. No job is lost or changed by being moved: each is reported once, and one that finishes ends just as
   it would on a healthy machine.
6. Losing jobs never makes a chip look faster than a healthy one.
