// What each instruction means, from README.md's table, in exact arithmetic and with nothing dead.
// This is the standard that the claims hold the emulator to. None of it runs.
import ./hardware { Words }
import ./isa { Instruction, Op, Operand }
import ./processor { Flags }

pub spec data State { registers: Words, flags: Flags, save_area: Words, memory: List<u16> }

pub spec fn State.value(self, operand: Operand) -> u16 {
  match operand {
    :register(register) => @registers[register]
    :constant(constant) => constant
  }
}

pub spec fn signed(word: Int) -> Int {
  if word >= 32768 { word - 65536 } else { word }
}

pub spec fn with_flags(exact: Int, carry: Bool, signed_exact: Int) -> (u16, Flags) {
  word = exact.floor_mod(65536)
  overflow = not (-32768 <= signed_exact <= 32767)
  (u16(word), Flags { zero: word == 0, negative: word >= 32768, carry, overflow })
}

// The result and flags of an operation that sets them.
pub spec fn calculate(op: Op, a: u16, b: u16, carry: Bool) -> (u16, Flags) {
  c = Int(carry)
  scale = 1 << (b % 16)
  last_out_right = (2 * a / scale) % 2 == 1
  match op {
    :add => with_flags(a + b, a + b > 65535, signed(a) + signed(b))
    :adc => with_flags(a + b + c, a + b + c > 65535, signed(a) + signed(b) + c)
    :sub | :cmp => with_flags(a - b, a < b, signed(a) - signed(b))
    :sbb => with_flags(a - b - c, a < b + c, signed(a) - signed(b) - c)
    :bit_and => with_flags(a & b, carry, 0)
    :bit_or => with_flags(a | b, carry, 0)
    :bit_xor => with_flags(a ^ b, carry, 0)
    :mul => with_flags(a * b, a * b > 65535, 0)
    :mulh => with_flags(a * b / 65536, false, 0)
    :shl => with_flags(a * scale, (a * scale / 65536) % 2 == 1, 0)
    :shr => with_flags(a / scale, last_out_right, 0)
    :sar => with_flags(signed(a).floor_div(scale), last_out_right, 0)
    else => with_flags(0, false, 0)
  }
}

pub spec fn is_taken(op: Op, flags: Flags) -> Bool {
  match op {
    :jmp => true
    :jz => flags.zero
    :jnz => not flags.zero
    :jc => flags.carry
    :jnc => not flags.carry
    :jn => flags.negative
    :jv => flags.overflow
    :jlt => flags.negative != flags.overflow
    :jge => flags.negative == flags.overflow
    else => false
  }
}

// The state after one instruction, apart from where it goes next.
pub spec fn State.after(self, instruction: Instruction) -> State {
  Instruction { op, d, a, b, .. } = instruction
  (word, flags) = calculate(op, @registers[a], @value(b), @flags.carry)
  var next = self
  if op.form == :d_a_b or op == :cmp { next.flags = flags }
  if op.form == :d_a_b { next.registers[d] = word }
  match op {
    :mov => next.registers[d] = @value(b)
    :load => next.registers[d] = @memory.get(@value(b)) else 0
    :store => if @value(b) < @memory.size { next.memory[@value(b)] = @registers[a] }
    :fill => next.registers[d] = @save_area.get(@value(b)) else 0
    :spill => if @value(b) < @save_area.size { next.save_area[@value(b)] = @registers[a] }
    else => {}
  }

  next
}

// A state, and the index of the next instruction. A halt leaves that at its own.
pub spec data Place { at: Int, state: State, has_halted: Bool = false }

pub spec fn Place.after(self, instruction: Instruction) -> Place {
  if instruction.op == :halt { return Place { ..self, has_halted: true } }
  at: Int = if is_taken(instruction.op, @state.flags) { instruction.target } else { @at + 1 }
  Place { at, state: @state.after(instruction) }
}

pub const zeros: Words = [0; isa.register_numbers]

pub spec fn blank_memory() -> [u16] { range_list(0, 65_536).map(_ => u16(0)) }

// Where a job is after this many instructions on a healthy machine. It's none if the job would have
// halted or left its program before that.
pub spec fn after_steps(program: [Instruction], count: Int) -> Place? {
  if count <= 0 {
    return Place {
      at: 0,
      state: State { registers: zeros, flags: Flags {}, save_area: zeros, memory: blank_memory() },
    }
  }

  before = try after_steps(program, count - 1)
  if before.has_halted { none } else { before.after(try program.get(before.at)) }
}
