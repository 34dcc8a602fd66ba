// Executes translated code, cycle by cycle. This is the emulator's hot loop.
import ./isa { Instruction, Operand }

pub data Flags {
  zero: Bool = false,
  negative: Bool = false,
  carry: Bool = false,
  overflow: Bool = false,
}

pub type Words = [u16; isa.register_numbers]

// All that goes with a job from core to core.
pub data Context {
  pc: u32 = 0,  // The index of the next instruction in the job's own program.
  save_area: Words = [0; isa.register_numbers],  // Slots 0 to 15 are for the job's registers.
  flags: Flags = Flags {},
  memory: List<u16> = [],  // This ends at the highest address written. The rest is zero.
}

// One of the job's instructions becomes one or more steps. The first of those has its index.
pub data Step { instruction: Instruction, begins: u32? }

pub data Processor {
  registers: Words = [0; isa.register_numbers],
  clock: Int = 0,
  trace: List<u32> = [],  // The index of each job instruction that it has executed.
}

// Runs from `code[start]` until a halt or a trap, or until the clock or the trace's size reaches
// its limit. It stops only between two of the job's instructions. Returns whether the job halted.
pub fn Processor.execute(
  edit self,
  code: [Step],
  start: u32,
  edit job: Context,
  clock_limit: Int,
  trace_limit: Int,
) -> Bool {
  var at: Int = start, clock = @clock, flags = job.flags, has_halted = false
  edit r = @registers
  loop {
    step = code[at]
    Instruction { op, d, a, b, target } = step.instruction
    if step.begins is some(pc) {
      job.pc = pc
      if clock >= clock_limit or @trace.size >= trace_limit or op == :trap { break }
      @trace.push(pc)
    }

    at += 1
    clock += op.cycles
    match op {
      :halt => {
        has_halted = true
        break
      }
      :mov => r[d] = value(r, b)
      :load => r[d] = job.memory.get(value(r, b)) else 0
      :store => store(edit job.memory, value(r, b), r[a])
      :add => r[d] = flags.add(r[a], value(r, b), false)
      :adc => r[d] = flags.add(r[a], value(r, b), flags.carry)
      :sub => r[d] = flags.subtract(r[a], value(r, b), false)
      :sbb => r[d] = flags.subtract(r[a], value(r, b), flags.carry)
      :cmp => _ = flags.subtract(r[a], value(r, b), false)
      :bit_and => r[d] = flags.set(r[a] & value(r, b), flags.carry)
      :bit_or => r[d] = flags.set(r[a] | value(r, b), flags.carry)
      :bit_xor => r[d] = flags.set(r[a] ^ value(r, b), flags.carry)
      :mul => r[d] = flags.set_low(u32(r[a]) * u32(value(r, b)))
      :mulh => r[d] = flags.set(u16((u32(r[a]) * u32(value(r, b))) >> 16), false)
      :shl => r[d] = flags.shift_left(r[a], value(r, b))
      :shr => r[d] = flags.shift_right(Int(r[a]), value(r, b))
      :sar => r[d] = flags.shift_right(Int(i16.wrap(r[a])), value(r, b))
      :jmp => at = target
      :jz => if flags.zero { at = target }
      :jnz => if not flags.zero { at = target }
      :jc => if flags.carry { at = target }
      :jnc => if not flags.carry { at = target }
      :jn => if flags.negative { at = target }
      :jv => if flags.overflow { at = target }
      :jlt => if flags.negative != flags.overflow { at = target }
      :jge => if flags.negative == flags.overflow { at = target }
      :fill => r[d] = job.save_area[value(r, b)]
      :spill => job.save_area[value(r, b)] = r[a]
      :trap => panic("a trap stands for a whole instruction")
    }
  }

  @clock = clock
  job.flags = flags
  has_halted
}

inline fn value(registers: Words, operand: Operand) -> u16 {
  match operand {
    :register(register) => registers[register]
    :constant(constant) => constant
  }
}

inline fn store(edit memory: List<u16>, address: u16, word: u16) {
  if address >= memory.size { memory.grow_to(Int(address) + 1, 0) }
  memory[address] = word
}

// Each of these sets all four flags, and returns the result.
inline fn Flags.set(edit self, word: u16, carry: Bool, overflow: Bool = false) -> u16 {
  self = Flags { zero: word == 0, negative: word >= 0x8000, carry, overflow }
  word
}

inline fn Flags.add(edit self, a: u16, b: u16, carry: Bool) -> u16 {
  exact = Int(a) + Int(b) + Int(carry)
  word = u16.wrap(exact)
  @set(word, exact > 0xffff, ((a ^ word) & (b ^ word)) >= 0x8000)
}

inline fn Flags.subtract(edit self, a: u16, b: u16, borrow: Bool) -> u16 {
  exact = Int(a) - Int(b) - Int(borrow)
  word = u16.wrap(exact)
  @set(word, exact < 0, ((a ^ b) & (a ^ word)) >= 0x8000)
}

inline fn Flags.set_low(edit self, product: u32) -> u16 {
  @set(u16.wrap(product), product > 0xffff)
}

// A shifter sees only the count's low four bits. The carry is the last bit shifted out, if any.
inline fn Flags.shift_left(edit self, a: u16, count: u16) -> u16 {
  shifted = u32(a) << (count & 15)
  @set(u16.wrap(shifted), (shifted & 0x10000) != 0)
}

inline fn Flags.shift_right(edit self, a: Int, count: u16) -> u16 {
  with_carry = (a * 2) >> (count & 15)
  @set(u16.wrap(with_carry >> 1), (with_carry & 1) != 0)
}
