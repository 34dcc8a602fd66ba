// The parts of one core that can be dead: its registers, multipliers and shifters. The registers
// are private, and whoever uses a part has to prove that it works.
import ./chip { Core }
import ./isa { Register, Unit }

pub type Words = [u16; isa.register_numbers]

pub type Hardware { pub readonly core: Core, registers: Words }

pub fn Hardware.new(core: Core) -> Hardware {
  Hardware { core, registers: [0; isa.register_numbers] }
}

pub inline fn Hardware.read(self, register: Register) -> u16 {
  proved require @core.has_register(register)

  @registers[register]
}

pub inline fn Hardware.write(edit self, register: Register, word: u16) {
  proved require @core.has_register(register)

  @registers[register] = word
}

spec fn Hardware.works(self, unit: Unit) -> Bool { not @core.dead_units[Int(unit)] }

// Each unit returns its word and its carry.
pub inline fn Hardware.multiply_low(self, a: u16, b: u16) -> (u16, Bool) {
  proved require @works(:mul)

  product = u32(a) * u32(b)
  (u16.wrap(product), product > 0xffff)
}

pub inline fn Hardware.multiply_high(self, a: u16, b: u16) -> (u16, Bool) {
  proved require @works(:mulh)

  (u16((u32(a) * u32(b)) >> 16), false)
}

// A shifter sees only the count's low four bits. The carry is the last bit shifted out, if any.
pub inline fn Hardware.shift_left(self, a: u16, count: u16) -> (u16, Bool) {
  proved require @works(:shl)

  shifted = u32(a) << (count & 15)
  (u16.wrap(shifted), (shifted & 0x10000) != 0)
}

pub inline fn Hardware.shift_right(self, a: Int, count: u16) -> (u16, Bool) {
  proved require @works(:shr)

  with_carry = (a * 2) >> (count & 15)
  (u16.wrap(with_carry >> 1), (with_carry & 1) != 0)
}
