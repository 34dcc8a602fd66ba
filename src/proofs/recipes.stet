// The arithmetic behind each recipe.
part of recipes

spec fn word_of(op: Op, a: u16, b: u16) -> u16 { meaning.calculate(op, a, b, false).0 }
spec fn carry_of(op: Op, a: u16, b: u16) -> Bool { meaning.calculate(op, a, b, false).1.carry }

// Whether the state holds the shift's word in register d, and its carry.
spec fn has_shifted(state: State, d: Register, op: Op, a: u16, count: u16) -> Bool {
  state.registers[d] == word_of(op, a, count) and state.flags.carry == carry_of(op, a, count)
}

proof fn adding_shifts_once_more(a: u16, count: u16) {
  require count < 15

  spec word = word_of(:shl, a, count)
  claim word_of(:add, word, word) == word_of(:shl, a, count + 1)
      and carry_of(:add, word, word) == carry_of(:shl, a, count + 1) by {
    cases count
  }
}

proof fn shl_is_mul_then_add(a: u16, count: u16) {
  require 1 <= count <= 15
  claim word_of(:mul, a, u16(1 << (count - 1))) == word_of(:shl, a, count - 1) by { cases count }
}

// The carry and a word, as a ring of 17 bits.
spec fn ring(state: State, d: Register) -> Int {
  65536 * Int(state.flags.carry) + state.registers[d]
}

// The ring of a word and a clear carry, after some turns left.
spec fn turned(a: u16, turns: Int) -> Int {
  require 1 <= turns <= 16

  (Int(a) << turns) % 0x20000 + (Int(a) >> (17 - turns))
}

proof fn adc_turns_once_more(a: u16, turns: Int) {
  require 1 <= turns < 16
  claim turned(a, turns + 1) == 2 * (turned(a, turns) % 65536) + turned(a, turns) / 65536 by {
    cases turns
  }
}

proof fn turning_shifts_right(a: u16, count: u16, word: u16, carry: Bool) {
  require 1 <= count <= 15, 65536 * Int(carry) + word == turned(a, 17 - count)
  claim (word & u16(0xffff >> count)) == word_of(:shr, a, count)
      and carry == carry_of(:shr, a, count) by {
    cases count
  }
}

proof fn shr_is_mulh(a: u16, count: u16) {
  require 1 <= count <= 15
  claim word_of(:mulh, a, u16(1 << (16 - count))) == word_of(:shr, a, count) by { cases count }
  claim ((a & u16(1 << (count - 1))) != 0) == carry_of(:shr, a, count) by { cases count }
}

proof fn sar_is_shr_with_sign(a: u16, count: u16) {
  require 1 <= count <= 15

  spec word = word_of(:shr, a, count)
  claim word_of(:sar, a, count)
      == if (word & u16(0x8000 >> count)) == 0 {
        word
      } else {
        word | u16(0xffff ^ (0xffff >> count))
      } by {
    cases count
  }
}

proof fn shifts_add_up(op: Op, a: u16, count: u16, stage: u16) {
  require op is :shl | :shr | :sar, stage is 1 | 2 | 4 | 8, count < stage
  claim meaning.calculate(op, word_of(op, a, count), stage, false)
      == meaning.calculate(op, a, count + stage, false) by {
    cases count
  }
}

proof fn stage_is_a_bit(count: u16, stage: u16) {
  require stage is 1 | 2 | 4 | 8
  claim count % (2 * stage) == count % stage + if (count & stage) == 0 { 0 } else { stage } by {
    cases stage
  }
}

proof fn shl_is_mul(a: u16, count: u16) {
  spec power = word_of(:shr, 0x8000, count ^ 15)
  claim word_of(:mul, a, power) == word_of(:shl, a, count)
  claim ((word_of(:mulh, a, power) & 1) != 0) == carry_of(:shl, a, count)

  prove power == 1 << (count % 16) by { cases count % 16 }
}

proof fn shr_is_doubled_product(a: u16, count: u16) {
  spec high = word_of(:mulh, a, word_of(:shl, 1, count ^ 15))
  spec low = word_of(:shl, a, count ^ 15)
  claim 2 * high + low / 32768 == word_of(:shr, a, count) by { cases count % 16 }
  claim (low / 16384 % 2 == 1) == carry_of(:shr, a, count) by { cases count % 16 }
}
