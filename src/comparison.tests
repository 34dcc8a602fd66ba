fn outcome_of(ending: jobs.Ending, steps: Int, time: Int) -> Outcome {
  var job = jobs.Job { id: 0, program: 0 }
  job.progress.steps = steps
  job.outcome(ending, time)
}

test "a job that didn't finish adds neither instructions nor cycles" {
  outcomes = [
    outcome_of(:finished, 5, 40),
    outcome_of(each(jobs.Ending.impossible, :ran_off_end, :out_of_steps), 700, 900),
    outcome_of(:finished, 6, 30),
  ]
  expect work_of(Run { outcomes, core_uses: [] }) == Work { jobs: 2, steps: 11, cycles: 40 }
}

test "two jobs end alike only with the same ending, count of instructions and state" {
  usual = outcome_of(:finished, 5, 40)
  expect ends_alike(usual, outcome_of(:finished, 5, 90))
  expect not ends_alike(usual, outcome_of(:out_of_steps, 5, 40))
  expect not ends_alike(usual, outcome_of(:finished, 6, 40))

  var other = copy usual
  match each(0..4) {
    0 => other.state.pc += 1
    1 => other.state.registers[15] += 1
    2 => other.state.flags.overflow = true
    else => other.state.memory_hash ^= 1
  }

  expect not ends_alike(usual, other)
}

test "a chip with nothing dead is its own standard, with more jobs than cores" {
  workload = Workload { programs: [[isa.Instruction { op: :halt }]], copies: 6 }
  policy = Policy { move_cost: 200, max_steps: 9, may_swap: true }
  cores: Chip = [Core {}, Core {}]
  comparison = compare(cores, workload, policy)
  expect comparison.broken == comparison.healthy
  expect work_of(comparison.healthy) == Work { jobs: 6, steps: 6, cycles: 3 }
}
