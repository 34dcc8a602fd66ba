// The invented machine's instructions, and how they're written as bytes.
//
// Words have 16 bits. Each instruction takes four bytes, and fields that it doesn't use are zero:
//
//   byte 0      the opcode, plus 0x80 if operand b is a constant
//   byte 1      register d in the high four bits, and register a in the low four
//   bytes 2, 3  register b, the constant or a jump's target, low byte first

pub const max_instructions = 65_536

pub const too_long: Text =
  "a program can have at most {max_instructions.with_commas()} instructions"

// A program can name r0 to r15.
pub const job_register_count = 16

// The numbers above a job's are a substitute's scratch values until registers are assigned, and a
// core's spares after that.
pub const register_numbers = 32

pub type Register = u8 where it < register_numbers
pub type Operand = register(Register) | constant(u16)

// The units that can be dead: two multipliers and two shifters. Everything else always works.
pub type Unit = mul | mulh | shl | shr

pub table Form | writes_d: Bool | reads_a: Bool | reads_b: Bool {
  bare         | false          | false         | false
  jump         | false          | false         | false
  d_b          | true           | false         | true
  a_b          | false          | true          | true
  d_a_b        | true           | true          | true
}

// An operation's opcode is its position here, so add new ones just before `fill`. The last three
// are only for translated code: `fill` and `spill` read and write a slot of the job's save area,
// and `trap` hands the job back to the scheduler.
pub table Op | mnemonic: Str | form: Form | cycles: u8 | unit: Unit? {
  halt       | "halt"        | :bare      | 1          | none
  mov        | "mov"         | :d_b       | 1          | none
  load       | "load"        | :d_b       | 2          | none
  store      | "store"       | :a_b       | 2          | none
  add        | "add"         | :d_a_b     | 1          | none
  adc        | "adc"         | :d_a_b     | 1          | none
  sub        | "sub"         | :d_a_b     | 1          | none
  sbb        | "sbb"         | :d_a_b     | 1          | none
  cmp        | "cmp"         | :a_b       | 1          | none
  bit_and    | "and"         | :d_a_b     | 1          | none
  bit_or     | "or"          | :d_a_b     | 1          | none
  bit_xor    | "xor"         | :d_a_b     | 1          | none
  mul        | "mul"         | :d_a_b     | 3          | :mul
  mulh       | "mulh"        | :d_a_b     | 3          | :mulh
  shl        | "shl"         | :d_a_b     | 1          | :shl
  shr        | "shr"         | :d_a_b     | 1          | :shr
  sar        | "sar"         | :d_a_b     | 1          | :shr
  jmp        | "jmp"         | :jump      | 1          | none
  jz         | "jz"          | :jump      | 1          | none
  jnz        | "jnz"         | :jump      | 1          | none
  jc         | "jc"          | :jump      | 1          | none
  jnc        | "jnc"         | :jump      | 1          | none
  jn         | "jn"          | :jump      | 1          | none
  jv         | "jv"          | :jump      | 1          | none
  jlt        | "jlt"         | :jump      | 1          | none
  jge        | "jge"         | :jump      | 1          | none
  fill       | "fill"        | :d_b       | 2          | none
  spill      | "spill"       | :a_b       | 2          | none
  trap       | "trap"        | :bare      | 0          | none
}

pub fn Op.is_for_programs(self) -> Bool { Int(self) < Int(Op.fill) }

pub data Instruction {
  op: Op,
  d: Register = 0,
  a: Register = 0,
  b: Operand = :constant(0),
  target: u32 = 0,  // For a jump, the index of an instruction in the same list.
}

// The registers that the instruction reads or writes.
pub fn Instruction.registers(self) -> List<Register> {
  var registers = List<Register>()
  if @op.form.writes_d { registers.push(@d) }
  if @op.form.reads_a { registers.push(@a) }
  if @op.form.reads_b and @b is :register(b) { registers.push(b) }
  registers
}

// Whether all of those have lower numbers than this.
pub fn Instruction.names_only_below(self, limit: Register) -> Bool {
  (not @op.form.writes_d or @d < limit)
    and (not @op.form.reads_a or @a < limit)
    and not (@op.form.reads_b and @b is :register(b) and b >= limit)
}

pub Instruction is Shown {
  fn text(self) -> Text {
    b = match @b {
      :register(register) => "r{register}"
      :constant(value) => if value < 256 { "{value}" } else { "0x{value.hex(4)}" }
    }

    match @op.form {
      :bare => "{@op.mnemonic}"
      :jump => "{@op.mnemonic} {@target}"
      :d_b => "{@op.mnemonic} r{@d}, {b}"
      :a_b => "{@op.mnemonic} r{@a}, {b}"
      :d_a_b => "{@op.mnemonic} r{@d}, r{@a}, {b}"
    }
  }
}

const constant_bit: u8 = 0x80

pub table Damage | message: Str {
  incomplete     | "is cut short"
  bad_opcode     | "has an unknown opcode"
  bad_register   | "names a register above r15"
  stray_bits     | "has bits set in a field that it doesn't use"
  bad_target     | "jumps outside the program"
}

pub data BadProgram { index: Size, damage: Damage }

pub BadProgram is Shown {
  fn text(self) -> Text {
    "instruction {@index}, at byte {@index * 4}, {@damage.message}"
  }
}

// Requires an instruction that a program may hold.
pub fn Instruction.encode(self) -> [u8; 4] {
  require @op.is_for_programs() and @registers().all(register => register < job_register_count)

  form = @op.form
  opcode = u8(Int(@op)) | if form.reads_b and @b is :constant(_) { constant_bit } else { 0 }
  d = if form.writes_d { @d } else { 0 }
  a = if form.reads_a { @a } else { 0 }
  last: u16 = match @b {
    _ if form == :jump => u16(@target)
    _ if not form.reads_b => 0
    :register(register) => register
    :constant(value) => value
  }

  [low, high] = last.le_bytes()
  [opcode, (d << 4) | a, low, high]
}

pub fn encode(program: [Instruction]) -> List<u8> {
  var bytes = List<u8>()
  for instruction in program { bytes.extend(instruction.encode()) }
  bytes
}

fn decode_one(first: u8, registers: u8, last: u16) -> Instruction fails Damage {
  op = Op.all.get(first & ~constant_bit) else fail :bad_opcode
  if not op.is_for_programs() { fail :bad_opcode }

  has_constant = (first & constant_bit) != 0
  d = registers >> 4
  a = registers & 15
  if (d != 0 and not op.form.writes_d) or (a != 0 and not op.form.reads_a) { fail :stray_bits }
  if (has_constant and not op.form.reads_b) or (op.form == :bare and last != 0) { fail :stray_bits }

  if not op.form.reads_b { return Instruction { op, target: last } }
  if has_constant { return Instruction { op, d, a, b: :constant(last) } }
  if last >= job_register_count { fail :bad_register }
  Instruction { op, d, a, b: :register(u8(last)) }
}

// Whether each instruction is one that a program may hold, and each jump stays inside the program.
pub spec fn is_program(program: [Instruction]) -> Bool {
  every instruction in program {
    instruction.op.is_for_programs()
      and instruction.names_only_below(job_register_count)
      and instruction.target < program.size
  }
}

pub fn decode(bytes: [u8]) -> List<Instruction> fails BadProgram {
  claim never panics
  claim if succeeds { is_program(result) and 4 * result.size == bytes.size }

  count = bytes.size / 4
  if bytes.size % 4 != 0 { fail BadProgram { index: count, damage: :incomplete } }

  var program = List<Instruction>()
  for index in 0..count {
    at = index * 4
    instruction = decode_one(bytes[at], bytes[at + 1], bytes.load_le16(at + 2)) catch damage {
      fail BadProgram { index, damage }
    }

    if instruction.target >= count { fail BadProgram { index, damage: :bad_target } }
    program.push(instruction)
  }

  program
}
