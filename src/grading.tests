import ./assembler

fn program(name: Name, source: Str) -> Program {
  Program { name, code: Frozen.of(assembler.assemble(source)) }
}

// A program that takes one instruction this many times, and halts.
fn repeating(name: Str, op: Str, times: Int) -> Program {
  program(copy name.bytes, "{op} r0, r0, r0\n".repeat(times) + "halt")
}

fn trial_of(take programs: List<Program>, mark: Percent = 900) -> Trial {
  policy = Policy { move_cost: 200, max_steps: 1000, may_swap: true }
  Trial { programs, copies: 1, policy, mark }
}

fn chip_of(defects: [Str]) -> Chip { defects.map(dead => chip.parse("core 0: {dead}")[0]) }

fn muls_and_shifts() -> List<Program> {
  [repeating("muls", "mul", 20), repeating("shifts", "shl", 94)]
}

test "the worst and the best are over every order, and only the worst has to reach the mark" {
  cores = chip_of(["healthy", "multipliers"])
  worst_order = [copy "shifts".bytes, copy "muls".bytes]
  for (mark, verdict) in [(Percent(75), Verdict.pass), (76, :pass), (77, :slow), (1000, :slow)] {
    expect grade_of(cores, trial_of(muls_and_shifts(), mark))
      == Grade { verdict, worst: 76, best: 1000, worst_order }
  }
}

test "a chip with an impossible job is lost, whatever its score" {
  programs = [program(['p'], "add r0, r1, r2\nhalt"), repeating("s", "shl", 94)]
  grade = grade_of(chip_of(["r1-r19"]), trial_of(programs, mark: each(0, 1000)))
  expect grade.verdict == :lost and grade.worst == 979
}

test "of the worst orders, the first is found by comparing names in turn, byte by byte" {
  // Joined with spaces, "a !" would come before "a".
  names: List<Name> = [['B'], ['a'], ['a', ' ', '!'], [0x80], [0xc3, 0xa9]]
  programs = names.reversed().map(name => program(name, "halt"))
  expect grade_of(chip_of(["mul"]), trial_of(programs)).worst_order == names
}
