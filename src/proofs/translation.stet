// Why translated code does what the job's program does.
part of translation

proof fn parts_follow_steps(
  map: RegisterMap,
  steps: [Instruction],
  parts: [List<Instruction>],
  at: Int,
  real: State,
) {
  require parts.size == steps.size, is_forward(steps), 0 <= at <= steps.size
  require every index, step in steps {
    step.op.form == :jump or map.has_placed(parts[index], [step])
  }

  claim map.view(splice.run_parts(steps, parts, at, real)) == run(steps, at, map.view(real))
  decreases steps.size - at

  if at < steps.size {
    step = steps[at]
    prove sequences.goes_forward(steps, at)
    if step.op.form == :jump {
      prove map.view(real).after(step) == map.view(real)
      next: Int = if meaning.is_taken(step.op, real.flags) { step.target } else { at + 1 }
      parts_follow_steps(map, steps, parts, next, real)
    } else {
      prove map.view(run(parts[at], 0, real)) == map.view(real).after(step)
      parts_follow_steps(map, steps, parts, at + 1, run(parts[at], 0, real))
    }
  }
}
