// Why translated code does what the job's program does.
part of translation

proof fn parts_follow_steps(
  map: RegisterMap,
  steps: [Instruction],
  parts: [List<Instruction>],
  at: Int,
  real: State,
) {
  require parts.size == steps.size, is_forward(steps), 0 <= at <= steps.size
  require every index, step in steps {
    step.op.form == :jump or map.has_placed(parts[index], [step])
  }

  claim map.view(splice.run_parts(steps, parts, at, real)) == run(steps, at, map.view(real))
  decreases steps.size - at

  if at < steps.size {
    step = steps[at]
    if step.op.form == :jump {
      next: Int = if meaning.is_taken(step.op, real.flags) { step.target } else { at + 1 }
      parts_follow_steps(map, steps, parts, next, real)
    } else {
      prove map.view(run(parts[at], 0, real)) == map.view(real).after(step)
      parts_follow_steps(map, steps, parts, at + 1, run(parts[at], 0, real))
    }
  }
}

// Whether the part does the instruction's work on the job's registers, wherever they're kept.
spec fn is_part_for(map: RegisterMap, instruction: Instruction, part: [Instruction]) -> Bool {
  if instruction.op.form is :bare | :jump { return part == [instruction] }
  part.size > 0 and is_forward(part) and every real: State {
    agree(map.view(run(part, 0, real)), map.view(real).after(instruction), isa.job_register_count)
  }
}

// A substitute clears V, which empty code wouldn't.
proof fn nothing_is_no_substitute(instruction: Instruction) {
  require instruction.op.unit is not none
  claim not sequences.stands_in_for([], instruction, isa.job_register_count)
}

proof fn part_comes_to_its_end(
  code: [Step],
  offset: Int,
  part: [Instruction],
  at: Int,
  state: State,
) {
  require is_forward(part), 0 <= at < part.size, 0 <= offset, offset + part.size < code.size
  require every index, step in part {
    sequences.is_moved_by(code[offset + index].instruction, step, offset)
  }

  require every index in 1..part.size { code[offset + index].begins is none }
  require code[offset + part.size].begins is not none
  claim finish_instruction(code, Place { at: offset + at, state })
    == Place { at: offset + part.size, state: run(part, at, state) }
  decreases part.size - at

  step = part[at]
  next: Int = if meaning.is_taken(step.op, state.flags) { step.target } else { at + 1 }
  if next < part.size {
    part_comes_to_its_end(code, offset, part, next, state.after(step))
  }
}

proof fn one_instruction_follows(
  map: RegisterMap,
  program: [Instruction],
  parts: [List<Instruction>],
  joined: [Instruction],
  starts: [u32],
  code: [Step],
  pc: Int,
  state: State,
) {
  require isa.is_program(program), parts.size == program.size + 1, 0 <= pc < program.size
  require starts.size == parts.size + 1,
    every index, start in starts { start == splice.offset(parts, index) }
  require splice.is_joined(joined, program + [trap], parts),
    is_part_for(map, program[pc], parts[pc])
  require code.size == joined.size, every at, step in code { step.instruction == joined[at] }
  require is_marked(code, starts)
  claim follows(map, starts, code, program[pc], pc, state)

  spec (instruction, part, start) = (program[pc], parts[pc], starts[pc])
  prove splice.is_part_joined(joined, program + [trap], parts, pc)
  prove starts[pc + 1] == start + part.size
  if instruction.op.form is not :bare | :jump { part_comes_to_its_end(code, start, part, 0, state) }
}

proof fn placed_substitute_is_a_part(
  map: RegisterMap,
  instruction: Instruction,
  steps: [Instruction],
  part: [Instruction],
) {
  require instruction.op.is_for_programs(),
    substitutes.is_performed_by(instruction, steps, isa.job_register_count)
  require steps.is_empty() or part.size > 0
  require if is_forward(steps) and steps.all(step => step.op.is_for_programs()) {
    map.has_placed(part, steps)
  }

  require if steps is [only] and only.op.form is :bare | :jump { part == steps }
  claim is_part_for(map, instruction, part)

  if instruction.op.unit is not none { nothing_is_no_substitute(instruction) }
  if instruction.op.form is not :bare | :jump { prove map.has_placed(part, steps) }
}

proof fn is_sound(translation: Translation) { claim processor.is_sound(translation.code) }

// Whether the place stands for where a healthy machine is after this many instructions.
spec fn Translation.is_in_step(self, real: Place, steps: Int) -> Bool {
  meaning.after_steps(@program, steps) is some(ideal) and stands_for(@map, @starts, real, ideal)
}

proof fn keeps_in_step(translation: Translation, first: Place, steps: Int, count: Int) {
  require steps >= 0, count >= 0, translation.is_in_step(first, steps)
  claim if processor.after_instructions(translation.code, first, count) is some(last) {
    translation.is_in_step(last, steps + count)
  }

  decreases count

  if count > 0 {
    keeps_in_step(translation, first, steps, count - 1)
    if processor.after_instructions(translation.code, first, count - 1) is some(real)
        and meaning.after_steps(translation.program, steps + count - 1) is some(ideal)
        and not real.has_halted
        and finish_instruction(translation.code, real) is some(last) {
      instruction = translation.program[ideal.at]
      prove follows(
        translation.map, translation.starts, translation.code, instruction, ideal.at, real.state,
      )
      sequences.scratch_is_ignored(
        instruction,
        translation.map.view(real.state),
        ideal.state,
        isa.job_register_count,
      )
      prove stands_for(translation.map, translation.starts, last, ideal.after(instruction))
    }
  }
}
