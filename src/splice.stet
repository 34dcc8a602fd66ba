// Replaces each instruction of a sequence with several, and keeps the jumps right.
import ./isa { Instruction }

// Where each part begins once they're joined, and then where the last one ends.
pub fn starts_of(parts: [List<Instruction>]) -> List<u32> {
  var starts: List<u32> = [0]
  for index, part in parts { starts.push(starts[index] + u32(part.size)) }
  starts
}

// `parts[i]` takes the place of `outer[i]`. A jump's part is the jump itself, with its target in
// `outer`. The jumps in any other part have their targets in that part.
pub fn join(outer: [Instruction], parts: [List<Instruction>]) -> List<Instruction> {
  require parts.size == outer.size

  // Joining changes only targets.
  claim every joined in result {
    any part in parts {
      any instruction in part { is_same_but_for_target(joined, instruction) }
    }
  }

  starts = starts_of(parts)
  var code = List<Instruction>()
  for index, part in parts {
    for instruction in part {
      target = if instruction.op.form != :jump {
        instruction.target
      } else if outer[index].op.form == :jump {
        starts[instruction.target]
      } else {
        starts[index] + instruction.target
      }

      code.push(Instruction { ..instruction, target })
    }
  }

  code
}

pub spec fn is_same_but_for_target(x: Instruction, y: Instruction) -> Bool {
  x.op == y.op and x.d == y.d and x.a == y.a and x.b == y.b
}

// No part jumps backward, so this is the most that one can take.
pub fn cycles(part: [Instruction]) -> Int { part.sum(instruction => Int(instruction.op.cycles)) }
