// Gives a job's registers, and its substitutes' scratch values, homes in a core's working
// registers.
//
// If there are too few, the least used values stay in the job's save area, and two registers are
// kept as shuttles to bring them in and out around each instruction.
import ./chip { Core }
import ./isa { Instruction, Register }

pub type RegisterMap {
  pub readonly core: Core,
  pub readonly homes: [Register?; isa.register_numbers],
  shuttles: List<Register>,
}
  // Nothing is kept in a dead register.
  claim every home in @homes {
    if home is some(register) { @core.has_register(register) }
  }
  claim every shuttle in @shuttles { @core.has_register(shuttle) }

// `uses_of` says how often the code names each register.
pub fn RegisterMap.new(core: Core, uses_of: [Int; isa.register_numbers]) -> RegisterMap {
  claim result.core == core

  var wanted = List<Register>(), working = List<Register>()
  for number in 0..isa.register_numbers {
    if uses_of[number] > 0 { wanted.push(u8(number)) }
    if core.has_register(u8(number)) { working.push(u8(number)) }
  }

  if wanted.size > working.size {
    wanted.sort_by(register => -uses_of[register])
    wanted.truncate(max(working.size - 2, 0))
    wanted.sort()
  }

  // A job's register stays where it is if that works. The others take the spares first, and then
  // whichever registers the job doesn't need.
  var homes: [Register?; isa.register_numbers] = [none; isa.register_numbers]
  for register in wanted {
    if register < isa.job_register_count and core.has_register(register) {
      homes[register] = register
    }
  }

  var free = working.filter(register => homes[register] is none)
  free.sort_by(register => register < isa.job_register_count)
  for register in wanted {
    if homes[register] is none { homes[register] = free.remove(0) }
  }

  RegisterMap { core, homes, shuttles: free }
}

// Rewrites the instruction for the core's own registers. Filling and spilling leave the flags
// alone.
pub fn RegisterMap.place(self, instruction: Instruction) -> List<Instruction> {
  claim if @core.has_unit_for(instruction.op) {
    every step in result { @core.can_execute(step) }
  }

  form = instruction.op.form
  var code = List<Instruction>(), placed = instruction
  if form.reads_a { placed.a = @fetch(instruction.a, edit code) }
  if form.reads_b and instruction.b is :register(b) {
    placed.b =
      :register(if form.reads_a and b == instruction.a { placed.a } else { @fetch(b, edit code) })
  }

  if form.writes_d { placed.d = @homes[instruction.d] else @shuttles[0] }
  code.push(placed)
  if form.writes_d and @homes[instruction.d] is none {
    code.push(Instruction { op: :spill, a: placed.d, b: :constant(instruction.d) })
  }

  code
}

// Returns a register that holds the value. If it has no home, this adds a fill of the next shuttle.
fn RegisterMap.fetch(self, register: Register, edit fills: List<Instruction>) -> Register {
  if @homes[register] is some(home) { return home }
  shuttle = @shuttles[fills.size]
  fills.push(Instruction { op: :fill, d: shuttle, b: :constant(register) })
  shuttle
}
