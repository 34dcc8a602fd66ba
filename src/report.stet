// The report that `run` prints.
import printf
import unicode
import ./comparison { Comparison, Totals }
import ./jobs { Progress }

// `names` has a name for each of the workload's programs.
pub fn text(comparison: Comparison, names: [Text]) -> Text {
  // The percentage is that of the two runs.
  claim before Totals.score(totals) { totals == comparison.totals }

  var sections: List<Text> = [
    core_table(comparison) + cores_aside(comparison),
    job_table(comparison, names),
  ]
  if not comparison.has_all_finished() { sections.push(unfinished_jobs(comparison, names)) }
  sections.push(totals_table(comparison.totals, comparison.broken.outcomes.size))
  sections.push("throughput: {describe_throughput(comparison.totals)}\n")
  sections.join("\n")
}

fn core_table(comparison: Comparison) -> Text {
  var rows: List<List<Text>> = [["core", "dead parts", "instructions", "busy cycles"]]
  for number, use in comparison.broken.core_uses {
    core = comparison.cores[number]
    dead = if core.is_healthy() { "-" } else { "{core}" }
    rows.push(["{number}", dead, use.steps.with_commas(), use.cycles.with_commas()])
  }

  unicode.format_table(rows, [:right, :left, :right, :right])
}

fn cores_aside(comparison: Comparison) -> Text {
  var numbers = List<Text>()
  for number, core in comparison.cores {
    if comparison.policy.sets_aside(core) { numbers.push("{number}") }
  }

  if numbers.is_empty() { "" } else { "set aside: {numbers.join(", ")}\n" }
}

fn job_table(comparison: Comparison, names: [Text]) -> Text {
  // Below the heading, each job has one row.
  claim before unicode.format_table(rows, _) {
    rows.size == comparison.broken.outcomes.size + 1
      and every id in 0..comparison.broken.outcomes.size { rows[id + 1].first() == "{id}" }
  }

  var rows: List<List<Text>> = [
    ["job", "program", "r0", "instructions", "cycles", "if healthy", "ran on"],
  ]
  for id, outcome in comparison.broken.outcomes {
    rows.push([
      "{id}",
      names[outcome.program],
      if outcome.ending == :finished { "{outcome.state.registers[0]}" } else { "-" },
      outcome.progress.steps.with_commas(),
      outcome.progress.cycles.with_commas(),
      comparison.healthy.outcomes[id].progress.cycles.with_commas(),
      route(outcome.progress),
    ])
  }

  unicode.format_table(rows, [:right, :left, :right, :right, :right, :right, :left])
}

fn route(progress: Progress) -> Text {
  (some(first), some(last)) = (progress.first_core, progress.last_core) else return "-"
  match progress.moves {
    0 => "{first}"
    1 => "{first} > {last}"
    else => "{first} > {last} ({progress.moves.with_commas()} moves)"
  }
}

fn unfinished_jobs(comparison: Comparison, names: [Text]) -> Text {
  var text = ""
  for id, outcome in comparison.broken.outcomes {
    pc = outcome.state.pc
    reason = match outcome.ending {
      :finished => continue
      :impossible => {
        instruction = comparison.programs[outcome.program][pc]
        "is impossible: no core can perform instruction {pc}, {instruction}"
      }
      :ran_off_end => "ran off the end of its program without a halt"
      :out_of_steps => "was stopped by --max-steps, at instruction {pc}"
    }

    text.add("job {id} ({printf.replace_control_chars(names[outcome.program])}) {reason}\n")
  }

  text
}

fn totals_table(totals: Totals, job_count: Size) -> Text {
  var rows: List<List<Text>> = [["chip", "jobs finished", "instructions", "cycles", "per cycle"]]
  for (name, work) in [("broken", totals.broken), ("healthy", totals.healthy)] {
    rows.push([
      name,
      "{work.jobs} of {job_count}",
      work.steps.with_commas(),
      work.cycles.with_commas(),
      if work.jobs == 0 { "-" } else { (F64(work.steps) / F64(work.cycles)).to_fixed(3) },
    ])
  }

  unicode.format_table(rows, [:left, :right, :right, :right, :right])
}

fn describe_throughput(totals: Totals) -> Text {
  Totals { broken, healthy } = totals
  if healthy.jobs == 0 {
    return "unknown, since no job finishes on a healthy chip either"
  }

  is_early = broken.jobs > 0 and broken.cycles < healthy.cycles
  note = if is_early { ", over the time that the healthy one takes" } else { "" }
  "{totals.score()}% of a healthy chip{note}"
}
