// Runs a workload on a broken chip and on a healthy one, and compares them.
import ./chip { Chip, Core }
import ./isa { Instruction }
import ./jobs { Outcome }
import ./percent { Percent }
import ./scheduler { Policy, Run, Workload }

pub type Comparison {
  pub readonly cores: [Core],
  pub readonly programs: [List<Instruction>],
  pub readonly policy: Policy,
  pub readonly broken: Run,
  pub readonly healthy: Run,
  pub readonly totals: Totals,
}
  claim @broken.core_uses.size == @cores.size
  // The totals are the two runs' sums, each in its own place.
  claim is_work_of(@broken, @totals.broken) and is_work_of(@healthy, @totals.healthy)
  claim if @broken == @healthy { @totals.broken == @totals.healthy }

pub fn compare(cores: Chip, workload: Workload, policy: Policy) -> Comparison {
  proved require every program in workload.programs { isa.is_program(program) }

  // Nothing that's over a limit is run.
  proved require workload.programs.size * workload.copies <= 1_000_000
  proved require every program in workload.programs { program.size <= 65_536 }

  claim result.cores == cores and result.programs == workload.programs and result.policy == policy

  // Every job is reported, and its ending is true of the chip that was asked about.
  spec job_count = workload.programs.size * workload.copies
  claim result.broken.outcomes.size == job_count and result.healthy.outcomes.size == job_count
  claim result.broken.core_uses.size == cores.size
  claim every outcome in result.broken.outcomes {
    outcome.is_true(cores, workload.programs[outcome.program], policy.max_steps)
  }

  // A chip with nothing dead is its own standard.
  claim if chip.is_healthy(cores) {
    result.broken == result.healthy and not result.has_impossible_job()
  }

  // This holds because it's checked below, on every run.
  claim every id, ours in result.broken.outcomes {
    ours.ending == :impossible
      or (result.healthy.outcomes.get(id) is some(theirs)
        and (ours.ending, ours.state, ours.progress.steps)
          == (theirs.ending, theirs.state, theirs.progress.steps))
  }

  broken = scheduler.run(cores, workload, policy)
  healthy = scheduler.run(List.filled(cores.size, Core {}), workload, policy)
  for id, outcome in broken.outcomes {
    if outcome.ending != :impossible and not ends_alike(outcome, healthy.outcomes[id]) {
      panic("job {id} didn't end as it does on a healthy chip")
    }
  }

  totals = Totals { broken: work_of(broken), healthy: work_of(healthy) }
  Comparison { cores, programs: workload.programs, policy, broken, healthy, totals }
}

fn ends_alike(a: Outcome, b: Outcome) -> Bool {
  a.ending == b.ending and a.state == b.state and a.progress.steps == b.progress.steps
}

pub fn Comparison.has_all_finished(self) -> Bool {
  @broken.outcomes.all(outcome => outcome.ending == :finished)
}

pub fn Comparison.has_impossible_job(self) -> Bool {
  @broken.outcomes.any(outcome => outcome.ending == :impossible)
}

// Whether a core that's set aside ran any instruction.
pub fn Comparison.has_work_aside(self) -> Bool {
  claim result == any core, use in @broken.core_uses {
    use.steps > 0 and @cores[core].dead_part_count() > @policy.max_dead
  }

  for core, use in @broken.core_uses {
    if use.steps > 0 and @policy.sets_aside(@cores[core]) { return true }
  }

  false
}

// The useful work of a run: the jobs that finished, their own instructions, and when the last
// ended.
pub data Work { jobs: Size = 0, steps: Size = 0, cycles: Size = 0 }

pub data Totals { broken: Work, healthy: Work }

spec fn finished_steps(outcomes: [Outcome]) -> Int {
  outcomes.sum(outcome => if outcome.ending == :finished { outcome.progress.steps } else { 0 })
}

// Whether the last job to finish did so at this time, which is 0 if none did.
spec fn is_last_finish(outcomes: [Outcome], time: Int) -> Bool {
  (every outcome in outcomes {
    if outcome.ending == :finished { outcome.time <= time }
  })
    and (time == 0
      or any outcome in outcomes { outcome.ending == :finished and outcome.time == time })
}

spec fn is_work_of(run: Run, work: Work) -> Bool {
  work.jobs == run.outcomes.count(outcome => outcome.ending == :finished)
    and work.steps == finished_steps(run.outcomes)
    and is_last_finish(run.outcomes, work.cycles)
}

fn work_of(run: Run) -> Work {
  claim is_work_of(run, result)

  var work = Work {}
  for outcome in run.outcomes {
    if outcome.ending != :finished { continue }
    work.jobs += 1
    work.steps += outcome.progress.steps
    work.cycles = max(work.cycles, outcome.time)
  }

  work
}

// Returns the broken chip's throughput as a share of the healthy one's, on which some job has to
// have finished. A chip that loses its longest job is done early, so it's charged at least the
// healthy chip's time.
pub fn Totals.score(self) -> Percent {
  require @healthy.steps > 0, @healthy.cycles > 0, @broken.steps <= @healthy.steps

  // No chip beats a healthy one, and none scores more than its share of the work.
  claim 0 <= result <= 1000 and Int(result) * @healthy.steps <= 1000 * @broken.steps
  claim if @broken == @healthy { result == 1000 }

  // It's the ratio of the two throughputs, rounded down.
  spec charged = max(@broken.cycles, @healthy.cycles)
  claim Int(result) * (@healthy.steps * charged)
    <= 1000 * @broken.steps * @healthy.cycles
    < (Int(result) + 1) * (@healthy.steps * charged)

  done = i128(@broken.steps) * i128(@healthy.cycles)
  possible = i128(@healthy.steps) * i128(max(@broken.cycles, @healthy.cycles))
  Percent(Int(1000 * done / possible))
}
