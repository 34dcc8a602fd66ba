// Runs random jobs on random chips, and compares them with the two slow models.
import random
import ./assembler
import ./chip { Chip, Core }
import ./isa { Instruction }
import ./jobs { Outcome }
import ./model { Model }
import ./samples { core_of }
import ./scheduler { Policy, Workload, free_moves, run, total_moves, usual }
import ./seat { CoreUse }
import ./timetable
import ./translation { Translation }

// Most of these have one register, and can perform only some of a restless program's instructions.
fn choosy_core(edit rng: random.Rng) -> Core {
  var core = Core {}
  for edit is_dead in core.dead_units { is_dead = rng.below(2) == 0 }
  core.dead_registers[[0, 1, 1, 1, 2, 20][rng.below(6)]..].fill(true)
  core
}

fn core_with_substitutes(edit rng: random.Rng) -> Core {
  var core = Core {}
  for edit is_dead in core.dead_units { is_dead = rng.below(3) > 0 }
  core.dead_registers[[3, 5, 20, 20][rng.below(4)]..].fill(true)
  core
}

fn restless_program(edit rng: random.Rng) -> List<Instruction> {
  lines = ["mul r0, r0, r0", "mulh r0, r0, r0", "add r0, r1, r2", "shr r0, r0, r1", "mov r0, 9"]
  var source = "top:\n"
  for _ in 0..1 + rng.below(6) {
    source.add("{lines[rng.below(lines.size)]}\n".repeat(1 + rng.below(2) * rng.below(20)))
  }

  assembler.assemble(source + ["halt", "jmp top", ""][rng.below(3)])
}

// Each is a run or two of one instruction, and many take a number of cycles that divides a round.
fn mixed_program(edit rng: random.Rng) -> List<Instruction> {
  lines = ["mov r0, 9", "mov r0, 9", "add r0, r1, r2", "mul r0, r0, r0", "shr r0, r0, 3"]
  var source = ""
  for _ in 0..1 + rng.below(2) {
    length = [0, 4, 24, 49, 99, rng.below(100)][rng.below(6)]
    source.add("{lines[rng.below(lines.size)]}\n".repeat(length))
  }

  assembler.assemble("top:\n" + source + ["halt", "halt", "halt", "jmp top", ""][rng.below(5)])
}

// A loop whose substitutes take more or less time as its values change. Those come from its
// registers, its flags and its memory.
fn valued_program(edit rng: random.Rng) -> List<Instruction> {
  lines = [
    "mul r0, r1, r2",
    "mulh r0, r2, r1",
    "mul r0, r1, 0x1234",
    "shl r0, r1, r2",
    "shr r0, r2, r1",
    "sar r0, r1, r2",
    "adc r1, r1, r2",
    "sbb r2, r2, r2",
    "load r1, 9",
    "load r2, r1",
    "load r2, 9\nadd r2, r2, 0x0777\nstore r2, 9",
    "store r2, r1",
    "jc top",
  ]

  var source = ""
  for register in 1..=2 {
    source.add("mov r{register}, {model.random_word(edit rng)}\n")
  }

  source.add("store r2, 9\ntop:\n")
  for _ in 0..2 + rng.below(8) { source.add("{lines[rng.below(lines.size)]}\n") }
  assembler.assemble(source + "jmp top")
}

fn expect_timetable(cores: Chip, workload: Workload, policy: Policy) {
  result = run(cores, workload, policy)
  for id, route in timetable.routes(cores, workload, policy) {
    Outcome { time, progress, .. } = result.outcomes[id]
    expect (time, progress.moves) == (route.time, max(route.cores.size - 1, 0))
    expect (progress.first_core, progress.last_core) == (route.cores.first(), route.cores.last())
  }
}

test "on any chip, every job ends as it does on the model, or is truly impossible" (seed: u64) {
  var rng = random.new(seed)
  cores = List.filled_by(1 + rng.below(5), _ => model.random_core(edit rng))
  var programs = List.filled_by(1 + rng.below(4), _ => model.random_program(edit rng))

  // Most random programs end within a round, so one is made to go on long enough to be swapped.
  programs[0][programs[0].size - 1] = Instruction { op: :jmp }
  policy = Policy { ..usual, move_cost: u32([0, 5, 200, 5000][rng.below(4)]), max_steps: 1200 }
  result = run(cores, Workload { programs, copies: 2 }, policy)
  expect result.outcomes.size == 2 * programs.size
  expect result.core_uses.sum(use => use.steps) == result.outcomes.sum(job => job.progress.steps)

  last_time = result.outcomes.map(outcome => outcome.time).max() else 0
  expect result.core_uses.all(use => use.cycles <= last_time)

  for id, outcome in result.outcomes {
    program = programs[id % programs.size]
    var expected = Model {}
    expected.run(program, if outcome.ending == :impossible { outcome.progress.steps } else { 1200 })
    expect outcome.progress.steps == expected.steps and outcome.state.pc == expected.pc
    expect outcome.state.registers == expected.registers and outcome.state.flags == expected.flags
    expect outcome.time >= outcome.progress.cycles + outcome.progress.moves * policy.move_cost
    expect (outcome.ending == :finished) == expected.has_halted
    expect (outcome.ending == :ran_off_end) == (expected.pc == program.size)
    if outcome.ending == :impossible {
      expect cores.all(core => core.working_register_count() < 2)
      expect cores.all(core => not Translation(program, core).can_perform(outcome.state.pc))
    }
  }
}

test "without swaps, each job runs where and when it does on a model that has no rounds" (
  seed: u64,
) {
  var rng = random.new(seed)
  cores = List.filled_by(2 + rng.below(5), _ => choosy_core(edit rng))
  programs = List.filled_by(2 + rng.below(10), _ => restless_program(edit rng))
  move_cost = u32(each(0, 1, 200, 1000, 2500))
  policy = Policy { move_cost, max_steps: 1 + rng.below(100), may_swap: false }
  expect_timetable(cores, Workload { programs, copies: 1 }, policy)
}

test "with swaps, each job runs where and when it does on the model" (seed: u64) {
  var rng = random.new(seed)
  defects = ["healthy", "healthy", "multipliers", "multipliers", "shifters", "r2-r19", "r1-r19"]
  cores = List.filled_by(2 + rng.below(3), _ => { core_of(defects[rng.below(defects.size)]) })

  programs = List.filled_by(2 + rng.below(6), _ => mixed_program(edit rng))
  move_cost = u32([0, 0, 20, 100, 200, 1000][rng.below(6)])
  policy = Policy { move_cost, max_steps: 100 + rng.below(400), may_swap: true }
  expect_timetable(cores, Workload { programs, copies: 1 + rng.below(15) }, policy)
}

test "when time depends on values, each job runs where and when it does on the model" (seed: u64) {
  var rng = random.new(seed)
  cores = List.filled_by(2 + rng.below(3), _ => core_with_substitutes(edit rng))
  programs = List.filled_by(1 + rng.below(cores.size + 1), _ => valued_program(edit rng))
  move_cost = u32([0, 0, 20, 200][rng.below(4)])
  policy = Policy { move_cost, max_steps: 100 + rng.below(600), may_swap: true }
  expect_timetable(cores, Workload { programs, copies: 1 }, policy)
}

test "with cores set aside, each job runs where and when it does on the model" (seed: u64) {
  var rng = random.new(seed)
  defects = ["healthy", "multipliers", "shr", "r17-r19", "r1-r19", "shr r1-r19", "mul shr r2-r19"]
  cores = List.filled_by(1 + rng.below(4), _ => {
    if rng.below(3) == 0 {
      choosy_core(edit rng)
    } else {
      core_of(defects[rng.below(defects.size)])
    }
  })

  // The limit is just at some core's count, or just below it.
  max_dead = Size(max(cores[rng.below(cores.size)].dead_part_count() - rng.below(2), 0))
  programs = List.filled_by(2 + rng.below(5), _ => mixed_program(edit rng))
  move_cost = u32([0, 0, 20, 200, 1000][rng.below(5)])
  policy = Policy {
    move_cost,
    max_steps: 100 + rng.below(400),
    may_swap: rng.below(4) > 0,
    max_dead,
  }

  expect_timetable(cores, Workload { programs, copies: 1 + rng.below(6) }, policy)
}

test "a job that moves to an idle core would have done its work sooner there" (seed: u64) {
  var rng = random.new(seed)
  for _ in 0..10 {
    cores = List.filled_by(2, _ => core_with_substitutes(edit rng))
    workload = Workload { programs: [valued_program(edit rng)], copies: 1 }
    result = run(cores, workload, Policy { ..free_moves, max_steps: 200 })
    left = result.outcomes[0].progress.first_core else panic("it has run")
    CoreUse { steps, cycles } = result.core_uses[left]

    // If it moved at the first check, all that it had done can be timed on the other core alone.
    if total_moves(result) == 1 and cycles < 2000 {
      there = run([cores[1 - left]], workload, Policy { ..usual, max_steps: steps })
      expect there.outcomes[0].time < cycles
    }
  }
}
