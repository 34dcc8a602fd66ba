// Why joined code does what its parts do.
part of splice

pub proof fn offsets_grow(parts: [List<Instruction>], earlier: Int, later: Int) {
  require 0 <= earlier < later <= parts.size
  claim offset(parts, earlier) + parts[earlier].size <= offset(parts, later)
}

proof fn runs_as_its_parts(
  code: [Instruction],
  outer: [Instruction],
  parts: [List<Instruction>],
  index: Int,
  state: State,
) {
  require is_joined(code, outer, parts), are_forward(outer, parts), 0 <= index <= parts.size
  claim run(code, offset(parts, index), state) == run_parts(outer, parts, index, state)
  decreases parts.size - index

  if index < parts.size {
    step = outer[index]
    if step.op.form == :jump {
      next: Int = if meaning.is_taken(step.op, state.flags) { step.target } else { index + 1 }
      runs_as_its_parts(code, outer, parts, next, state)
    } else {
      sequences.runs_in_place(code, offset(parts, index), parts[index], 0, state)
      runs_as_its_parts(code, outer, parts, index + 1, run(parts[index], 0, state))
    }
  }
}

proof fn jumps_stay_forward(
  code: [Instruction],
  outer: [Instruction],
  parts: [List<Instruction>],
  count: Int,
) {
  require is_joined(code, outer, parts), are_forward(outer, parts), 0 <= count <= parts.size
  claim every at in 0..offset(parts, count) { sequences.goes_forward(code, at) }
  decreases count

  if count > 0 {
    index = count - 1
    jumps_stay_forward(code, outer, parts, index)
  }
}
