// Gives a job's registers, and its substitutes' scratch values, homes in a core's working
// registers.
//
// If there are too few, the least used values stay in the job's save area, and two registers are
// kept as shuttles to bring them in and out around each instruction.
import ./chip { Core }
import ./isa { Instruction, Register }
import ./meaning { State }
import ./sequences { is_forward, run }

pub type RegisterMap {
  pub readonly core: Core,
  pub readonly homes: [Register?; isa.register_numbers],
  shuttles: List<Register>,
}
  // Nothing is kept in a dead register.
  claim every home in @homes {
    if home is some(register) { @core.has_register(register) }
  }
  claim every shuttle in @shuttles { @core.has_register(shuttle) }
  // No register has two uses.
  claim are_apart(@homes, @shuttles)

spec fn are_distinct(registers: [Register]) -> Bool {
  every j, register in registers {
    every i in 0..j { registers[i] != register }
  }
}

spec fn are_apart(homes: [Register?], free: [Register]) -> Bool {
  (every j, home in homes {
    every i in 0..j { home is none or homes[i] != home }
  })
    and are_distinct(free)
    and every home in homes {
      every register in free { home != register }
    }
}

// The state as the code saw it before it was placed: each value is in the register of its own
// number.
pub spec fn RegisterMap.view(self, real: State) -> State {
  opaque

  claim result.flags == real.flags
    and result.memory == real.memory
    and result.save_area == meaning.zeros
  claim every number in 0..isa.register_numbers {
    result.registers[number]
      == if @homes[number] is some(home) { real.registers[home] } else { real.save_area[number] }
  }

  var registers = real.save_area
  for number in 0..isa.register_numbers {
    if @homes[number] is some(home) { registers[number] = real.registers[home] }
  }

  State { ..real, registers, save_area: meaning.zeros }
}

// Whether the code does to the values in their homes just what the steps do to plain registers.
pub spec fn RegisterMap.has_placed(self, code: [Instruction], steps: [Instruction]) -> Bool {
  is_forward(code) and every real: State { @view(run(code, 0, real)) == run(steps, 0, @view(real)) }
}

// `uses_of` says how often the code names each register.
pub fn RegisterMap.new(core: Core, uses_of: [Int; isa.register_numbers]) -> RegisterMap {
  claim result.core == core

  var wanted = List<Register>(), working = List<Register>()
  for number in 0..isa.register_numbers {
    invariant are_distinct(working)
      and every register in working { register < number and core.has_register(register) }

    if uses_of[number] > 0 { wanted.push(u8(number)) }
    if core.has_register(u8(number)) { working.push(u8(number)) }
  }

  if wanted.size > working.size {
    wanted.sort_by(register => -uses_of[register])
    wanted.truncate(max(working.size - 2, 0))
    wanted.sort()
  }

  // A job's register stays where it is if that works. The others take the spares first, and then
  // whichever registers the job doesn't need.
  var homes: [Register?; isa.register_numbers] = [none; isa.register_numbers]
  for register in wanted {
    invariant every number, home in homes {
      home is none or (home == u8(number) and core.has_register(u8(number)))
    }

    if register < isa.job_register_count and core.has_register(register) {
      homes[register] = register
    }
  }

  var free = working.filter(register => homes[register] is none)
  free.sort_by(register => register < isa.job_register_count)
  for register in wanted {
    // No two values share a home, and no home is still free.
    invariant are_apart(homes, free)

    // A home is only ever taken from the working registers.
    invariant every spare in free { core.has_register(spare) }

    if homes[register] is none { homes[register] = free.remove(0) }
  }

  RegisterMap { core, homes, shuttles: free }
}

// Rewrites the instruction for the core's own registers. Filling and spilling leave the flags
// alone.
pub fn RegisterMap.place(self, instruction: Instruction) -> List<Instruction> {
  claim if @core.has_unit_for(instruction.op) {
    every step in result { @core.can_execute(step) }
  }

  claim result.size > 0
  claim if instruction.op.form is :bare | :jump {
    result == [instruction]
  } else {
    if instruction.op.is_for_programs() { @has_placed(result, [instruction]) }
  }

  form = instruction.op.form
  var code = List<Instruction>(), placed = instruction
  if form.reads_a { placed.a = @fetch(instruction.a, edit code) }
  if form.reads_b and instruction.b is :register(b) {
    placed.b =
      :register(if form.reads_a and b == instruction.a { placed.a } else { @fetch(b, edit code) })
  }

  if form.writes_d { placed.d = @homes[instruction.d] else @shuttles[0] }
  code.push(placed)
  if form.writes_d and @homes[instruction.d] is none {
    code.push(Instruction { op: :spill, a: placed.d, b: :constant(instruction.d) })
  }

  code
}

// Returns a register that holds the value. If it has no home, this adds a fill of the next shuttle.
fn RegisterMap.fetch(self, register: Register, edit fills: List<Instruction>) -> Register {
  if @homes[register] is some(home) { return home }
  shuttle = @shuttles[fills.size]
  fills.push(Instruction { op: :fill, d: shuttle, b: :constant(register) })
  shuttle
}
