// Runs a workload on a broken chip and on a healthy one, and compares them.
import printf
import unicode
import ./chip { Chip, Core }
import ./isa
import ./jobs { Outcome, Progress }
import ./percent { Percent }
import ./scheduler { Policy, Run, Workload }

pub data Comparison { broken: Run, healthy: Run }

pub fn compare(cores: Chip, workload: Workload, policy: Policy) -> Comparison {
  proved require every program in workload.programs { isa.is_program(program) }

  // Nothing that's over a limit is run.
  proved require workload.programs.size * workload.copies <= 1_000_000
  proved require every program in workload.programs { program.size <= 65_536 }

  // Every job is reported, and its ending is true of the chip that was asked about.
  spec job_count = workload.programs.size * workload.copies
  claim result.broken.outcomes.size == job_count and result.healthy.outcomes.size == job_count
  claim result.broken.core_uses.size == cores.size
  claim every outcome in result.broken.outcomes {
    outcome.is_true(cores, workload.programs[outcome.program], policy.max_steps)
  }

  // A chip with nothing dead is its own standard.
  claim if chip.is_healthy(cores) {
    result.broken == result.healthy and not result.has_impossible_job()
  }

  // This holds because it's checked below, on every run.
  claim every id, ours in result.broken.outcomes {
    ours.ending == :impossible
      or (result.healthy.outcomes.get(id) is some(theirs)
        and (ours.ending, ours.state, ours.progress.steps)
          == (theirs.ending, theirs.state, theirs.progress.steps))
  }

  broken = scheduler.run(cores, workload, policy)
  healthy = scheduler.run(List.filled(cores.size, Core {}), workload, policy)
  for id, outcome in broken.outcomes {
    if outcome.ending != :impossible and not ends_alike(outcome, healthy.outcomes[id]) {
      panic("job {id} didn't end as it does on a healthy chip")
    }
  }

  Comparison { broken, healthy }
}

fn ends_alike(a: Outcome, b: Outcome) -> Bool {
  a.ending == b.ending and a.state == b.state and a.progress.steps == b.progress.steps
}

pub fn Comparison.has_all_finished(self) -> Bool {
  @broken.outcomes.all(outcome => outcome.ending == :finished)
}

pub fn Comparison.has_impossible_job(self) -> Bool {
  @broken.outcomes.any(outcome => outcome.ending == :impossible)
}

// Whether a core that's set aside ran any instruction.
pub fn Comparison.has_work_aside(self, cores: [Core], policy: Policy) -> Bool {
  require cores.size == @broken.core_uses.size
  claim result == any core, use in @broken.core_uses {
    use.steps > 0 and cores[core].dead_part_count() > policy.max_dead
  }

  for core, use in @broken.core_uses {
    if use.steps > 0 and policy.sets_aside(cores[core]) { return true }
  }

  false
}

// The percentage that the report gives. Some job has to have finished on the healthy chip.
pub fn Comparison.score(self) -> Percent {
  claim before share_of_healthy(ours, theirs) {
    is_work_of(@broken, ours) and is_work_of(@healthy, theirs)
  }

  claim if @broken == @healthy { result == 1000 }

  Percent(share_of_healthy(work_of(@broken), work_of(@healthy)))
}

// The useful work of a run: the jobs that finished, their own instructions, and when the last
// ended.
data Work { jobs: Size = 0, steps: Size = 0, cycles: Size = 0 }

spec fn finished_steps(outcomes: [Outcome]) -> Int {
  outcomes.sum(outcome => if outcome.ending == :finished { outcome.progress.steps } else { 0 })
}

// Whether the last job to finish did so at this time, which is 0 if none did.
spec fn is_last_finish(outcomes: [Outcome], time: Int) -> Bool {
  (every outcome in outcomes {
    if outcome.ending == :finished { outcome.time <= time }
  })
    and (time == 0
      or any outcome in outcomes { outcome.ending == :finished and outcome.time == time })
}

spec fn is_work_of(run: Run, work: Work) -> Bool {
  work.jobs == run.outcomes.count(outcome => outcome.ending == :finished)
    and work.steps == finished_steps(run.outcomes)
    and is_last_finish(run.outcomes, work.cycles)
}

fn work_of(run: Run) -> Work {
  claim is_work_of(run, result)

  var work = Work {}
  for outcome in run.outcomes {
    if outcome.ending != :finished { continue }
    work.jobs += 1
    work.steps += outcome.progress.steps
    work.cycles = max(work.cycles, outcome.time)
  }

  work
}

// Returns the broken chip's throughput in thousandths of the healthy one's. A chip that loses its
// longest job is done early, so it's charged at least the healthy chip's time.
fn share_of_healthy(broken: Work, healthy: Work) -> Int {
  require healthy.steps > 0, healthy.cycles > 0, broken.steps <= healthy.steps

  // No chip beats a healthy one, and none scores more than its share of the work.
  claim 0 <= result <= 1000 and result * healthy.steps <= 1000 * broken.steps
  claim if broken == healthy { result == 1000 }

  // It's the ratio of the two throughputs, rounded down.
  spec charged = max(broken.cycles, healthy.cycles)
  claim result * (healthy.steps * charged)
    <= 1000 * broken.steps * healthy.cycles
    < (result + 1) * (healthy.steps * charged)

  done = i128(broken.steps) * i128(healthy.cycles)
  possible = i128(healthy.steps) * i128(max(broken.cycles, healthy.cycles))
  Int(1000 * done / possible)
}

// `names` has a name for each of the workload's programs.
pub fn Comparison.text(
  self,
  cores: [Core],
  workload: Workload,
  policy: Policy,
  names: [Text],
) -> Text {
  var sections: List<Text> = [@core_table(cores) + cores_aside(cores, policy), @job_table(names)]
  if not @has_all_finished() { sections.push(@unfinished_jobs(workload, names)) }
  sections.push(@totals())
  sections.join("\n")
}

fn Comparison.core_table(self, cores: [Core]) -> Text {
  var rows: List<List<Text>> = [["core", "dead parts", "instructions", "busy cycles"]]
  for number, use in @broken.core_uses {
    dead = if cores[number].is_healthy() { "-" } else { "{cores[number]}" }
    rows.push(["{number}", dead, use.steps.with_commas(), use.cycles.with_commas()])
  }

  unicode.format_table(rows, [:right, :left, :right, :right])
}

fn cores_aside(cores: [Core], policy: Policy) -> Text {
  var numbers = List<Text>()
  for number, core in cores {
    if policy.sets_aside(core) { numbers.push("{number}") }
  }

  if numbers.is_empty() { "" } else { "set aside: {numbers.join(", ")}\n" }
}

fn Comparison.job_table(self, names: [Text]) -> Text {
  // Below the heading, each job has one row.
  claim before unicode.format_table(rows, _) {
    rows.size == @broken.outcomes.size + 1
      and every id in 0..@broken.outcomes.size { rows[id + 1].first() == "{id}" }
  }

  var rows: List<List<Text>> = [
    ["job", "program", "r0", "instructions", "cycles", "if healthy", "ran on"],
  ]
  for id, outcome in @broken.outcomes {
    rows.push([
      "{id}",
      names[outcome.program],
      if outcome.ending == :finished { "{outcome.state.registers[0]}" } else { "-" },
      outcome.progress.steps.with_commas(),
      outcome.progress.cycles.with_commas(),
      @healthy.outcomes[id].progress.cycles.with_commas(),
      route(outcome.progress),
    ])
  }

  unicode.format_table(rows, [:right, :left, :right, :right, :right, :right, :left])
}

fn route(progress: Progress) -> Text {
  (some(first), some(last)) = (progress.first_core, progress.last_core) else return "-"
  match progress.moves {
    0 => "{first}"
    1 => "{first} > {last}"
    else => "{first} > {last} ({progress.moves.with_commas()} moves)"
  }
}

fn Comparison.unfinished_jobs(self, workload: Workload, names: [Text]) -> Text {
  var text = ""
  for id, outcome in @broken.outcomes {
    pc = outcome.state.pc
    reason = match outcome.ending {
      :finished => continue
      :impossible => {
        instruction = workload.programs[outcome.program][pc]
        "is impossible: no core can perform instruction {pc}, {instruction}"
      }
      :ran_off_end => "ran off the end of its program without a halt"
      :out_of_steps => "was stopped by --max-steps, at instruction {pc}"
    }

    text.add("job {id} ({printf.replace_control_chars(names[outcome.program])}) {reason}\n")
  }

  text
}

fn Comparison.totals(self) -> Text {
  // The percentage is worked out from the two runs' sums, each in its own place.
  claim before share_of_healthy(ours, theirs) {
    is_work_of(@broken, ours) and is_work_of(@healthy, theirs)
  }

  (broken, healthy) = (work_of(@broken), work_of(@healthy))
  var rows: List<List<Text>> = [["chip", "jobs finished", "instructions", "cycles", "per cycle"]]
  for (name, work) in [("broken", broken), ("healthy", healthy)] {
    rows.push([
      name,
      "{work.jobs} of {@broken.outcomes.size}",
      work.steps.with_commas(),
      work.cycles.with_commas(),
      if work.jobs == 0 { "-" } else { (F64(work.steps) / F64(work.cycles)).to_fixed(3) },
    ])
  }

  table_text = unicode.format_table(rows, [:left, :right, :right, :right, :right])
  "{table_text}\nthroughput: {verdict(broken, healthy)}\n"
}

fn verdict(broken: Work, healthy: Work) -> Text {
  if healthy.jobs == 0 {
    return "unknown, since no job finishes on a healthy chip either"
  }

  share = share_of_healthy(broken, healthy)
  is_early = broken.jobs > 0 and broken.cycles < healthy.cycles
  note = if is_early { ", over the time that the healthy one takes" } else { "" }
  "{Percent(share)}% of a healthy chip{note}"
}
