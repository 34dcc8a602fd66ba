// Executes translated code, cycle by cycle. This is the emulator's hot loop.
import ./chip { Core }
import ./hardware { Hardware, Words }
import ./isa { Instruction, Operand }
import ./meaning { Place, State }
import ./memory { Memory }
import ./sequences

pub data Flags {
  zero: Bool = false,
  negative: Bool = false,
  carry: Bool = false,
  overflow: Bool = false,
}

// All that goes with a job from core to core.
pub data Context {
  pc: u32 = 0,  // The index of the next instruction in the job's own program.
  save_area: Words = [0; isa.register_numbers],  // Slots 0 to 15 are for the job's registers.
  flags: Flags = Flags {},
  memory: Memory = Memory(),
}

pub fn Context.without_memory(self) -> Context {
  Context { pc: @pc, save_area: @save_area, flags: @flags }
}

// Puts back enough memory for a job that went on to make these loads to do the same again. Each
// address gets the first word that was loaded from it. If the job had stored that, it will again.
pub fn Context.with_loaded(self, loads: [(u16, u16)]) -> Context {
  var job = self
  for (address, word) in reverse loads { job.memory.store(address, word) }
  job
}

// Whether the job is just as it would be after this many instructions on a healthy machine.
pub spec fn Context.is_as_if_healthy(
  self,
  program: [Instruction],
  steps: Int,
  has_halted: Bool,
) -> Bool {
  own = State {
    registers: @save_area,
    flags: @flags,
    save_area: meaning.zeros,
    memory: @memory.contents(),
  }

  meaning.after_steps(program, steps) is some(ideal)
    and ideal.at == @pc
    and ideal.has_halted == has_halted
    and sequences.agree(own, ideal.state, isa.job_register_count)
}

// One of the job's instructions becomes one or more steps. The first of those has its index.
pub data Step { instruction: Instruction, begins: u32? }

pub data Processor { hardware: Hardware, clock: Int = 0 }

// What a job has executed, in order.
pub data Trace {
  pcs: List<u32> = [],           // The index of each of its instructions.
  loads: List<(u16, u16)> = [],  // The address and the word of each load.
}

pub fn Processor.new(core: Core) -> Processor { Processor { hardware: Hardware(core) } }

pub spec fn begins_at(code: [Step], at: Int) -> u32? { code.get(at)?.begins }

// Where the steps from here come to the job's next instruction, or halt. It's none if they'd trap,
// leave the code, or go back to the middle of an instruction.
pub spec fn finish_instruction(code: [Step], place: Place) -> Place? {
  decreases max(code.size - place.at, 0)

  step = try code.get(place.at)
  next = place.after(step.instruction)
  if step.instruction.op == :trap { return none }
  if begins_at(code, next.at) is not none { return next }
  if next.at > place.at { finish_instruction(code, next) } else { none }
}

pub spec fn after_instructions(code: [Step], first: Place, count: Int) -> Place? {
  if count <= 0 { return first }
  before = try after_instructions(code, first, count - 1)
  if before.has_halted { none } else { finish_instruction(code, before) }
}

// Whether each of the job's instructions is a trap, or else always comes to its end.
pub spec fn is_sound(code: [Step]) -> Bool {
  every at, step in code {
    step.begins is none
      or step.instruction.op == :trap
      or every state: State { finish_instruction(code, Place { at, state }) is not none }
  }
}

// Runs from `code[start]` until a halt or a trap, until the clock reaches its limit, or until it
// has added `max_count` instructions to the trace. It stops only between two of the job's
// instructions. Returns whether the job halted.
pub fn Processor.execute(
  edit self,
  code: [Step],
  start: u32,
  edit job: Context,
  edit trace: Trace,
  clock_limit: Int,
  max_count: Int,
) -> Bool {
  proved require every step in code { @hardware.core.can_execute(step.instruction) }
  claim @hardware.core == old @hardware.core

  // It stops after a whole number of the job's instructions, and the trace has an item for each.
  spec first = Place { at: start, state: state_of(old @hardware, (old job).flags, old job) }
  spec is_proper = is_sound(code) and begins_at(code, start) is not none
  claim trace.pcs.size >= old trace.pcs.size
  claim if is_proper {
    after_instructions(code, first, trace.pcs.size - old trace.pcs.size) is some(last)
      and last.state == state_of(@hardware, job.flags, job)
      and last.has_halted == result
      and begins_at(code, last.at) == job.pc
  }

  var at: Int = start, clock = @clock, flags = job.flags, has_halted = false
  trace_limit = trace.pcs.size.saturating_add(max_count)  // No trace comes near the largest Int.
  loop {
    spec here = Place { at, state: state_of(@hardware, flags, job) }

    invariant if is_proper {
      after_instructions(code, first, trace.pcs.size - old trace.pcs.size) is some(goal)
        and if begins_at(code, at) is none {
          finish_instruction(code, here) == goal
        } else {
          here == goal
        }
    }

    step = code[at]
    if step.begins is some(pc) {
      job.pc = pc
      if clock >= clock_limit or trace.pcs.size >= trace_limit or step.instruction.op == :trap {
        break
      }

      trace.pcs.push(pc)
    }

    clock += step.instruction.op.cycles
    has_halted =
      perform(step.instruction, edit at, edit @hardware, edit flags, edit job, edit trace.loads)
    if has_halted { break }
  }

  @clock = clock
  job.flags = flags
  has_halted
}

pub spec fn state_of(hardware: Hardware, flags: Flags, job: Context) -> State {
  State {
    registers: hardware.contents(),
    flags,
    save_area: job.save_area,
    memory: job.memory.contents(),
  }
}

// Executes one step, and returns whether it was a halt.
inline fn perform(
  instruction: Instruction,
  edit at: Int,
  edit r: Hardware,
  edit flags: Flags,
  edit job: Context,
  edit loads: List<(u16, u16)>,
) -> Bool {
  proved require r.core.can_execute(instruction)
  claim r.core == old r.core and job.pc == old job.pc

  // It does just what the table of instructions says.
  spec expected =
    Place { at: old at, state: state_of(old r, old flags, old job) }.after(instruction)
  claim state_of(r, flags, job) == expected.state
  claim result == expected.has_halted and (result or at == expected.at)
  claim instruction.op != :trap

  Instruction { op, d, a, b, target } = instruction
  at += 1
  match op {
    :halt => return true
    :mov => r.write(d, value(r, b))
    :load => {
      address = value(r, b)
      word = job.memory.load(address)
      loads.push((address, word))
      r.write(d, word)
    }
    :store => job.memory.store(value(r, b), r.read(a))
    :add => r.write(d, flags.add(r.read(a), value(r, b), false))
    :adc => r.write(d, flags.add(r.read(a), value(r, b), flags.carry))
    :sub => r.write(d, flags.subtract(r.read(a), value(r, b), false))
    :sbb => r.write(d, flags.subtract(r.read(a), value(r, b), flags.carry))
    :cmp => _ = flags.subtract(r.read(a), value(r, b), false)
    :bit_and => r.write(d, flags.set(r.read(a) & value(r, b), flags.carry))
    :bit_or => r.write(d, flags.set(r.read(a) | value(r, b), flags.carry))
    :bit_xor => r.write(d, flags.set(r.read(a) ^ value(r, b), flags.carry))
    :mul => r.write(d, flags.set_from_unit(r.multiply_low(r.read(a), value(r, b))))
    :mulh => r.write(d, flags.set_from_unit(r.multiply_high(r.read(a), value(r, b))))
    :shl => r.write(d, flags.set_from_unit(r.shift_left(r.read(a), value(r, b))))
    :shr =>
      r.write(d, flags.set_from_unit(r.shift_right(r.read(a), value(r, b), keeps_sign: false)))
    :sar => r.write(d, flags.set_from_unit(r.shift_right(r.read(a), value(r, b), keeps_sign: true)))
    :jmp => at = target
    :jz => if flags.zero { at = target }
    :jnz => if not flags.zero { at = target }
    :jc => if flags.carry { at = target }
    :jnc => if not flags.carry { at = target }
    :jn => if flags.negative { at = target }
    :jv => if flags.overflow { at = target }
    :jlt => if flags.negative != flags.overflow { at = target }
    :jge => if flags.negative == flags.overflow { at = target }
    :fill => r.write(d, job.save_area[value(r, b)])
    :spill => job.save_area[value(r, b)] = r.read(a)
    :trap => panic("a trap stands for a whole instruction")
  }

  false
}

inline fn value(registers: Hardware, operand: Operand) -> u16 {
  proved require if operand is :register(register) { registers.core.has_register(register) }

  match operand {
    :register(register) => registers.read(register)
    :constant(constant) => constant
  }
}

// Each of these sets all four flags, and returns the result.
inline fn Flags.set(edit self, word: u16, carry: Bool, overflow: Bool = false) -> u16 {
  self = Flags { zero: word == 0, negative: word >= 0x8000, carry, overflow }
  word
}

inline fn Flags.add(edit self, a: u16, b: u16, carry: Bool) -> u16 {
  claim (result, self) == meaning.calculate(:adc, a, b, carry)

  exact = Int(a) + Int(b) + Int(carry)
  word = u16.wrap(exact)
  @set(word, exact > 0xffff, ((a ^ word) & (b ^ word)) >= 0x8000)
}

inline fn Flags.subtract(edit self, a: u16, b: u16, borrow: Bool) -> u16 {
  claim (result, self) == meaning.calculate(:sbb, a, b, borrow)

  exact = Int(a) - Int(b) - Int(borrow)
  word = u16.wrap(exact)
  @set(word, exact < 0, ((a ^ b) & (a ^ word)) >= 0x8000)
}

inline fn Flags.set_from_unit(edit self, output: (u16, Bool)) -> u16 { @set(output.0, output.1) }
