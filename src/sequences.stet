// What a short sequence of instructions does, and when it can stand in for a single one. Only
// claims use this.
import ./isa { Instruction, Register }
import ./meaning { State }

// The state once the code has run from `at` to its end.
pub spec fn run(code: [Instruction], at: Int, state: State) -> State {
  decreases max(code.size - at, 0)

  step = code.get(at) else return state
  is_jumping = meaning.is_taken(step.op, state.flags) and step.target > at
  run(code, if is_jumping { step.target } else { at + 1 }, state.after(step))
}

// Whether the code always reaches its end: it has no halt, and jumps only forward, within itself.
pub spec fn is_forward(code: [Instruction]) -> Bool {
  every at in 0..code.size { goes_forward(code, at) }
}

pub spec fn goes_forward(code: [Instruction], at: Int) -> Bool {
  code.get(at) is some(step)
    and step.op.form != :bare
    and (step.op.form != :jump or at < step.target <= code.size)
}

// Whether the code also keeps to registers and flags.
pub spec fn is_plain(code: [Instruction]) -> Bool {
  is_forward(code) and every step in code { step.op == :mov or step.op.form is :d_a_b | :jump }
}

// Whether two states are the same, but for the scratch values from `first_scratch` up.
pub spec fn agree(x: State, y: State, first_scratch: Int) -> Bool {
  x.flags == y.flags
    and x.memory == y.memory
    and x.save_area == y.save_area
    and every register in 0..isa.register_numbers {
      register >= first_scratch or x.registers[register] == y.registers[register]
    }
}

// Whether the code gives the original's result and flags from every state, and changes nothing else
// but scratch values.
pub spec fn stands_in_for(code: [Instruction], original: Instruction, first_scratch: Int) -> Bool {
  is_plain(code) and every start: State {
    agree(run(code, 0, start), start.after(original), first_scratch)
  }
}

pub spec fn is_moved_by(moved: Instruction, step: Instruction, offset: Int) -> Bool {
  (moved.op, moved.d, moved.a, moved.b) == (step.op, step.d, step.a, step.b)
    and (step.op.form != :jump or moved.target == step.target + offset)
}

// Whether the code holds the part at this offset, with the part's jumps moved to match.
pub spec fn holds_at(code: [Instruction], offset: Int, part: [Instruction]) -> Bool {
  0 <= offset
    and offset + part.size <= code.size
    and every at, step in part { is_moved_by(code[offset + at], step, offset) }
}

// A part does the same inside longer code as it does alone.
pub proof fn runs_in_place(
  code: [Instruction],
  offset: Int,
  part: [Instruction],
  at: Int,
  state: State,
) {
  require holds_at(code, offset, part), is_forward(part), 0 <= at <= part.size
  claim run(code, offset + at, state) == run(code, offset + part.size, run(part, at, state))
  decreases part.size - at

  if at < part.size {
    step = part[at]
    next: Int = if meaning.is_taken(step.op, state.flags) { step.target } else { at + 1 }
    runs_in_place(code, offset, part, next, state.after(step))
  }
}

pub proof fn scratch_is_ignored(step: Instruction, x: State, y: State, first_scratch: Register) {
  require step.names_only_below(first_scratch), agree(x, y, first_scratch)
  claim agree(x.after(step), y.after(step), first_scratch)
}
