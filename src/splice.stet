// Replaces each instruction of a sequence with several, and keeps the jumps right.
part proofs/splice

import ./isa { Instruction }
import ./meaning { State }
import ./sequences { is_forward, run }

// Where each part begins once they're joined, and then where the last one ends.
pub fn starts_of(parts: [List<Instruction>]) -> List<u32> {
  claim result.size == parts.size + 1
    and every index, start in result { start == offset(parts, index) }

  var starts: List<u32> = [0]
  for index, part in parts { starts.push(starts[index] + u32(part.size)) }
  starts
}

// `parts[i]` takes the place of `outer[i]`. A jump's part is the jump itself, with its target in
// `outer`. The jumps in any other part have their targets in that part.
pub fn join(outer: [Instruction], parts: [List<Instruction>]) -> List<Instruction> {
  require parts.size == outer.size

  // Joining changes only targets.
  claim every joined in result {
    any part in parts {
      any instruction in part { is_same_but_for_target(joined, instruction) }
    }
  }

  claim is_joined(result, outer, parts)

  // The joined code does what the parts do, taken in the order of the outer code's jumps.
  claim if are_forward(outer, parts) { is_forward(result) } by {
    jumps_stay_forward(result, outer, parts, parts.size)
  }

  claim if are_forward(outer, parts) {
    every start: State { run(result, 0, start) == run_parts(outer, parts, 0, start) }
  } by {
    prove every start: State { run(result, 0, start) == run_parts(outer, parts, 0, start) } by {
      runs_as_its_parts(result, outer, parts, 0, start)
    }
  }

  starts = starts_of(parts)
  var code = List<Instruction>()
  for index, part in parts {
    invariant every done in 0..index { is_part_joined(code, outer, parts, done) }

    for at, instruction in part {
      invariant code.size == offset(parts, index) + at
      invariant every done in 0..at {
        code[offset(parts, index) + done] == moved(part[done], outer, parts, index)
      }

      target = if instruction.op.form != :jump {
        instruction.target
      } else if outer[index].op.form == :jump {
        starts[instruction.target]
      } else {
        starts[index] + instruction.target
      }

      code.push(Instruction { ..instruction, target })
    }
  }

  code
}

pub spec fn is_same_but_for_target(x: Instruction, y: Instruction) -> Bool {
  x.op == y.op and x.d == y.d and x.a == y.a and x.b == y.b
}

pub spec fn offset(parts: [List<Instruction>], index: Int) -> Int {
  claim result >= 0

  if 0 < index <= parts.size { offset(parts, index - 1) + parts[index - 1].size } else { 0 }
}

// What a step of `parts[index]` becomes.
pub spec fn moved(
  step: Instruction,
  outer: [Instruction],
  parts: [List<Instruction>],
  index: Int,
) -> Instruction {
  if step.op.form != :jump { return step }
  is_outer = outer.get(index) is some(original) and original.op.form == :jump
  target = if is_outer { offset(parts, step.target) } else { offset(parts, index) + step.target }
  Instruction { ..step, target: u32.wrap(target) }
}

pub spec fn is_part_joined(
  code: [Instruction],
  outer: [Instruction],
  parts: [List<Instruction>],
  index: Int,
) -> Bool {
  parts.get(index) is some(part)
    and offset(parts, index) + part.size <= code.size
    and every at, step in part {
      code[offset(parts, index) + at] == moved(step, outer, parts, index)
    }
}

pub spec fn is_joined(
  code: [Instruction],
  outer: [Instruction],
  parts: [List<Instruction>],
) -> Bool {
  code.size == offset(parts, parts.size)
    and code.size < 1 << 32
    and every index in 0..parts.size { is_part_joined(code, outer, parts, index) }
}

pub spec fn are_forward(outer: [Instruction], parts: [List<Instruction>]) -> Bool {
  parts.size == outer.size and is_forward(outer) and every index, step in outer {
    if step.op.form == :jump { parts[index] == [step] } else { is_forward(parts[index]) }
  }
}

// The state once the outer code has run from `index` to its end, with a part in place of each step.
pub spec fn run_parts(
  outer: [Instruction],
  parts: [List<Instruction>],
  index: Int,
  state: State,
) -> State {
  decreases max(outer.size - index, 0)

  step = outer.get(index) else return state
  part = parts.get(index) else return state
  if step.op.form != :jump {
    return run_parts(outer, parts, index + 1, run(part, 0, state))
  }

  is_jumping = meaning.is_taken(step.op, state.flags) and step.target > index
  run_parts(outer, parts, if is_jumping { step.target } else { index + 1 }, state)
}

// No part jumps backward, so this is the most that one can take.
pub fn cycles(part: [Instruction]) -> Int { part.sum(instruction => Int(instruction.op.cycles)) }

// The least that a part can take, if each of its jumps goes whichever way is quicker.
pub fn least_cycles(part: [Instruction]) -> Int {
  var to_end = List.filled(part.size + 1, 0)
  for at, step in reverse part {
    // A jump that's a whole part is one of the job's own, and its target is elsewhere.
    next = if step.op.form == :jump and part.size > 1 { step.target } else { at + 1 }
    to_end[at] = step.op.cycles + min(to_end[at + 1], to_end[next])
  }

  to_end[0]
}
