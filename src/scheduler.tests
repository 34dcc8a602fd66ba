import random
import ./assembler
import ./model { Model }

const usual = Policy { move_cost: 200, max_steps: 1_000_000 }

fn run_sources(defects: [Str], sources: [Str], policy: Policy = usual) -> Run {
  cores = defects.map(dead => chip.parse("core 0: {dead}")[0])
  run(
    cores,
    Workload { programs: sources.map(source => assembler.assemble(source)), copies: 1 },
    policy,
  )
}

// Repeats the body, which takes 2 more cycles each time around, and 2 more in all.
fn repeated(times: Int, body: Str) -> Text {
  "mov r1, {times}\ntop: {body}\nsub r1, r1, 1\njnz top\nhalt"
}

test "the core that's free first takes the next job, and the healthier one in a tie" {
  sources = [repeated(1000, "mov r0, 1"), repeated(10, "mov r0, 2"), repeated(10, "mov r0, 3")]
  outcomes = run_sources(["shl", "healthy"], sources).outcomes
  expect outcomes.map(outcome => outcome.time) == [3002, 32, 64]
  expect outcomes.map(outcome => outcome.progress.last_core) == [1, 0, 0]
}

test "each way of ending" {
  sources = ["mov r0, 1\nmov r0, 2\nhalt", "mov r0, 1", "", "x: jmp x", "mov r0, 1\nadd r0, r1, r2"]
  outcomes = run_sources(["r1-r19"], sources, Policy { ..usual, max_steps: 3 }).outcomes
  expect outcomes.map(outcome => outcome.ending)
    == [:finished, :ran_off_end, :ran_off_end, :out_of_steps, :impossible]
  expect outcomes.map(outcome => outcome.progress.steps) == [3, 1, 0, 3, 1]
}

test "a job that no one core can finish is passed between them" {
  source = "mov r0, 300\nmul r0, r0, r0\nmulh r0, r0, r0\nmul r0, r0, 3\nhalt"
  [outcome] = run_sources(["mulh r1-r19", "mul r1-r19"], [source]).outcomes else panic("one job")
  expect outcome.ending == :finished and outcome.progress.moves == 2
  expect outcome.state.registers[0] == 24464 * 24464 / 65536 * 3
}

test "a job waits for a busy core that can perform it, and isn't called impossible" {
  sources = [repeated(5000, "mov r0, 1"), "mov r0, 1\nadd r0, r0, r1\nhalt"]
  outcomes = run_sources(["r0-r19", "r1-r19", "r0-r19", "healthy"], sources).outcomes
  expect outcomes[1].ending == :finished and outcomes[1].time == outcomes[0].time + 2
  expect outcomes[1].progress.first_core == 1 and outcomes[1].progress.last_core == 3
}

test "an instruction that's never reached doesn't make a job impossible" {
  outcomes = run_sources(["r0-r19"], ["jmp end\nadd r0, r1, r2\nend: halt"]).outcomes
  expect outcomes[0].ending == :finished
}

test "on any chip, every job ends as it does on the model, or is truly impossible" (seed: u64) {
  var rng = random.new(seed)
  cores = List.filled_by(1 + rng.below(5), _ => model.random_core(edit rng))
  programs = List.filled_by(1 + rng.below(4), _ => model.random_program(edit rng))
  policy = Policy { ..usual, move_cost: u32([0, 5, 200, 5000][rng.below(4)]), max_steps: 1200 }
  result = run(cores, Workload { programs, copies: 2 }, policy)
  expect result.outcomes.size == 2 * programs.size
  expect result.core_uses.sum(use => use.steps) == result.outcomes.sum(job => job.progress.steps)

  last_time = result.outcomes.map(outcome => outcome.time).max() else 0
  expect result.core_uses.all(use => use.cycles <= last_time)

  for id, outcome in result.outcomes {
    program = programs[id % programs.size]
    var expected = Model {}
    expected.run(program, if outcome.ending == :impossible { outcome.progress.steps } else { 1200 })
    expect outcome.progress.steps == expected.steps and outcome.state.pc == expected.pc
    expect outcome.state.registers == expected.registers and outcome.state.flags == expected.flags
    expect outcome.time >= outcome.progress.cycles + outcome.progress.moves * policy.move_cost
    expect (outcome.ending == :finished) == expected.has_halted
    expect (outcome.ending == :ran_off_end) == (expected.pc == program.size)
    if outcome.ending == :impossible {
      expect cores.all(core => core.working_register_count() < 2)
      expect cores.all(core => not Translation(program, core).can_perform(outcome.state.pc))
    }
  }
}
