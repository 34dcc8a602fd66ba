// A slow and plain model of a healthy machine, written from README.md's table of instructions. It
// uses exact arithmetic where the emulator uses bit tricks, and calls none of the emulator's code.
import random
import ./chip { Core }
import ./isa { Instruction, Op, Operand }
import ./memory { Memory }
import ./processor { Context, Flags }

pub data Model {
  pc: Int = 0,
  registers: [u16; 16] = [0; 16],
  flags: Flags = Flags {},
  memory: Map<u16, u16> = Map(),
  steps: Int = 0,
  has_halted: Bool = false,
}

fn signed(word: Int) -> Int {
  if word >= 32768 { word - 65536 } else { word }
}

// Returns the result and flags of an operation that sets them.
pub fn calculate(op: Op, a: Int, b: Int, carry_in: Bool) -> (u16, Flags) {
  c = Int(carry_in)
  scale = 2.pow(b % 16)
  (exact, signed_exact) = match op {
    :add => (a + b, signed(a) + signed(b))
    :adc => (a + b + c, signed(a) + signed(b) + c)
    :sub | :cmp => (a - b, signed(a) - signed(b))
    :sbb => (a - b - c, signed(a) - signed(b) - c)
    :bit_and => (a & b, 0)
    :bit_or => (a | b, 0)
    :bit_xor => (a ^ b, 0)
    :mul => (a * b, 0)
    :mulh => (a * b / 65536, 0)
    :shl => (a * scale, 0)
    :shr => (a / scale, 0)
    :sar => (signed(a).floor_div(scale), 0)
    else => panic("{op} sets no flags")
  }

  word = exact.floor_mod(65536)
  carry = match op {
    :bit_and | :bit_or | :bit_xor => carry_in
    :shl => exact / 65536 % 2 == 1
    :shr | :sar => scale > 1 and a / (scale / 2) % 2 == 1
    else => word != exact
  }

  overflow = not (-32768 <= signed_exact <= 32767)
  (u16(word), Flags { zero: word == 0, negative: signed(word) < 0, carry, overflow })
}

fn is_taken(op: Op, flags: Flags) -> Bool {
  match op {
    :jz => flags.zero
    :jnz => not flags.zero
    :jc => flags.carry
    :jnc => not flags.carry
    :jn => flags.negative
    :jv => flags.overflow
    :jlt => flags.negative != flags.overflow
    :jge => flags.negative == flags.overflow
    else => op == :jmp
  }
}

pub fn Model.step(edit self, instruction: Instruction) {
  Instruction { op, d, a, b, target } = instruction
  operand = match b {
    :register(register) => @registers[register]
    :constant(constant) => constant
  }

  @steps += 1
  @has_halted = op == :halt
  if @has_halted { return }

  @pc = if is_taken(op, @flags) { target } else { @pc + 1 }
  match op {
    _ if op.mnemonic.starts_with("j") => {}
    :mov => @registers[d] = operand
    :load => @registers[d] = @memory.get(operand) else 0
    :store => @memory[operand] = @registers[a]
    else => {
      (word, flags) = calculate(op, @registers[a], operand, @flags.carry)
      @flags = flags
      if op != :cmp { @registers[d] = word }
    }
  }
}

pub fn Model.run(edit self, program: [Instruction], max_steps: Int) {
  while not @has_halted and @pc < program.size and @steps < max_steps { @step(program[@pc]) }
}

pub fn Model.matches(self, context: Context) -> Bool {
  var written = Memory()
  for address, word in @memory { written.store(address, word) }

  context.pc == @pc
    and context.save_area[..16] == @registers[..]
    and context.flags == @flags
    and context.memory == written
    and @memory.all((address, word) => context.memory.load(address) == word)
}

// Generated numbers lean toward small ones, so this makes programs from a seed. Each begins by
// giving its registers values, and then has any instructions at all, with loops.
pub fn random_program(edit rng: random.Rng) -> List<Instruction> {
  ops = Op.all.filter(op => op.is_for_programs())
  register_count = 1 + rng.below(16)
  size = register_count + 1 + rng.below(30)
  var program = List<Instruction>()
  for d in 0..register_count {
    program.push(Instruction { op: :mov, d: u8(d), b: :constant(random_word(edit rng)) })
  }

  while program.size < size {
    op = if rng.below(3) == 0 {
      [Op.mul, :mulh, :shl, :shr, :sar][rng.below(5)]
    } else {
      ops[rng.below(ops.size)]
    }

    var instruction = Instruction { op }
    if op.form.writes_d { instruction.d = u8(rng.below(register_count)) }
    if op.form.reads_a { instruction.a = u8(rng.below(register_count)) }
    if op.form == :jump { instruction.target = u32(rng.below(size)) }
    if op.form.reads_b { instruction.b = random_operand(edit rng, register_count) }
    program.push(instruction)
  }

  if rng.below(4) > 0 { program.push(Instruction { op: :halt }) }
  program
}

fn random_operand(edit rng: random.Rng, register_count: Int) -> Operand {
  if rng.below(2) == 0 { return :constant(random_word(edit rng)) }
  :register(u8(rng.below(register_count)))
}

pub const edge_words: [u16; 12] = [0, 1, 2, 15, 16, 255, 256, 257, 0x5555, 0x7fff, 0x8000, 0xffff]

pub fn random_word(edit rng: random.Rng) -> u16 {
  if rng.below(3) == 0 { edge_words[rng.below(edge_words.size)] } else { u16(rng.below(65536)) }
}

// Half of these have only a few registers left, since that's where translating is hardest.
pub fn random_core(edit rng: random.Rng) -> Core {
  var core = Core {}
  for edit is_dead in core.dead_units { is_dead = rng.below(2) == 0 }
  working = if rng.below(2) == 0 { rng.below(4) } else { rng.below(21) }
  core.dead_registers[working..].fill(true)
  rng.shuffle(edit core.dead_registers)
  core
}
