// The parts of one core that can be dead: its registers, multipliers and shifters. The registers
// are private, and whoever uses a part has to prove that it works.
import ./chip { Core }
import ./isa { Op, Register, Unit }
import ./meaning

pub type Words = [u16; isa.register_numbers]

pub type Hardware { pub readonly core: Core, registers: Words }

pub fn Hardware.new(core: Core) -> Hardware {
  Hardware { core, registers: [0; isa.register_numbers] }
}

pub inline fn Hardware.read(self, register: Register) -> u16 {
  proved require @is_alive(register)

  @registers[register]
}

pub inline fn Hardware.write(edit self, register: Register, word: u16) {
  proved require @is_alive(register)

  @registers[register] = word
}

// This and `works` read the list of dead parts themselves, so a slip in Core's methods can't fool
// them.
spec fn Hardware.is_alive(self, register: Register) -> Bool {
  @core.dead_registers.get(register) == false
}

pub spec fn Hardware.contents(self) -> Words { @registers }

spec fn output_of(op: Op, a: u16, b: u16) -> (u16, Bool) {
  (word, flags) = meaning.calculate(op, a, b, false)
  (word, flags.carry)
}

spec fn Hardware.works(self, unit: Unit) -> Bool { not @core.dead_units[Int(unit)] }

// Each unit returns its word and its carry.
pub inline fn Hardware.multiply_low(self, a: u16, b: u16) -> (u16, Bool) {
  proved require @works(:mul)
  claim result == output_of(:mul, a, b)

  product = u32(a) * u32(b)
  (u16.wrap(product), product > 0xffff)
}

pub inline fn Hardware.multiply_high(self, a: u16, b: u16) -> (u16, Bool) {
  proved require @works(:mulh)
  claim result == output_of(:mulh, a, b)

  (u16((u32(a) * u32(b)) >> 16), false)
}

// A shifter sees only the count's low four bits. The carry is the last bit shifted out, if any.
pub inline fn Hardware.shift_left(self, a: u16, count: u16) -> (u16, Bool) {
  proved require @works(:shl)
  claim result == output_of(:shl, a, count)

  shifted = u32(a) << (count & 15)
  (u16.wrap(shifted), (shifted & 0x10000) != 0)
}

pub inline fn Hardware.shift_right(self, a: u16, count: u16, keeps_sign: Bool) -> (u16, Bool) {
  proved require @works(:shr)
  claim result == output_of(if keeps_sign { :sar } else { :shr }, a, count) by { cases count % 16 }

  extended = if keeps_sign { Int(i16.wrap(a)) } else { Int(a) }
  with_carry = (extended * 2) >> (count & 15)
  (u16.wrap(with_carry >> 1), (with_carry & 1) != 0)
}
