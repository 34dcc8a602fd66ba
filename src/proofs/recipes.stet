// The arithmetic behind each recipe.
part of recipes

spec fn word_of(op: Op, a: u16, b: u16) -> u16 { meaning.calculate(op, a, b, false).0 }
spec fn carry_of(op: Op, a: u16, b: u16) -> Bool { meaning.calculate(op, a, b, false).1.carry }

// Whether the state holds the shift's word in register d, and its carry.
spec fn has_shifted(state: State, d: Register, op: Op, a: u16, count: u16) -> Bool {
  state.registers[d] == word_of(op, a, count) and state.flags.carry == carry_of(op, a, count)
}

proof fn adding_shifts_once_more(a: u16, count: u16) {
  require count < 15

  spec word = word_of(:shl, a, count)
  claim word_of(:add, word, word) == word_of(:shl, a, count + 1)
    and carry_of(:add, word, word) == carry_of(:shl, a, count + 1)
}

proof fn shl_is_mul_then_add(a: u16, count: u16) {
  require 1 <= count <= 15
  claim word_of(:mul, a, u16(1 << (count - 1))) == word_of(:shl, a, count - 1)
}

// The carry and a word, as a ring of 17 bits.
spec fn ring(state: State, d: Register) -> Int {
  65536 * Int(state.flags.carry) + state.registers[d]
}

// The ring of a word and a clear carry, after some turns left.
spec fn turned(a: u16, turns: Int) -> Int {
  require 1 <= turns <= 16

  (Int(a) << turns) % 0x20000 + (Int(a) >> (17 - turns))
}

proof fn adc_turns_once_more(a: u16, turns: Int) {
  require 1 <= turns < 16
  claim turned(a, turns + 1) == 2 * (turned(a, turns) % 65536) + turned(a, turns) / 65536
}

proof fn turning_shifts_right(a: u16, count: u16, word: u16, carry: Bool) {
  require 1 <= count <= 15, 65536 * Int(carry) + word == turned(a, 17 - count)
  claim (word & u16(0xffff >> count)) == word_of(:shr, a, count)
    and carry == carry_of(:shr, a, count)
}

proof fn shr_is_mulh(a: u16, count: u16) {
  require 1 <= count <= 15
  claim word_of(:mulh, a, u16(1 << (16 - count))) == word_of(:shr, a, count)
  claim ((a & u16(1 << (count - 1))) != 0) == carry_of(:shr, a, count)
}

proof fn sar_is_shr_with_sign(a: u16, count: u16) {
  require 1 <= count <= 15

  spec word = word_of(:shr, a, count)
  claim word_of(:sar, a, count)
    == if (word & u16(0x8000 >> count)) == 0 {
      word
    } else {
      word | u16(0xffff ^ (0xffff >> count))
    }
}

proof fn shifts_add_up(op: Op, a: u16, count: u16, stage: u16) {
  require op is :shl | :shr | :sar, stage is 1 | 2 | 4 | 8, count < stage
  claim meaning.calculate(op, word_of(op, a, count), stage, false)
    == meaning.calculate(op, a, count + stage, false)
}

proof fn stage_is_a_bit(count: u16, stage: u16) {
  require stage is 1 | 2 | 4 | 8
  claim count % (2 * stage) == count % stage + if (count & stage) == 0 { 0 } else { stage }
}

proof fn shl_is_mul(a: u16, count: u16) {
  spec power = word_of(:shr, 0x8000, count ^ 15)
  claim word_of(:mul, a, power) == word_of(:shl, a, count)
  claim ((word_of(:mulh, a, power) & 1) != 0) == carry_of(:shl, a, count)

  prove power == 1 << (count % 16)
}

proof fn shr_is_doubled_product(a: u16, count: u16) {
  spec high = word_of(:mulh, a, word_of(:shl, 1, count ^ 15))
  spec low = word_of(:shl, a, count ^ 15)
  claim 2 * high + low / 32768 == word_of(:shr, a, count)
  claim (low / 16384 % 2 == 1) == carry_of(:shr, a, count)
}

// A factor's bits from `bit` up.
spec fn top_of(factor: u16, bit: Int) -> Int {
  require 0 <= bit <= 16

  Int(factor) >> bit
}

proof fn one_more_bit(a: u16, factor: u16, bit: Int) {
  require 0 <= bit < 16

  spec is_set = ((factor >> bit) & 1) == 1
  claim a * top_of(factor, bit)
    == 2 * (a * top_of(factor, bit + 1)) + if is_set { Int(a) } else { 0 }
  claim 0 <= a * top_of(factor, bit) < 1 << (32 - bit)

  prove top_of(factor, bit) == 2 * top_of(factor, bit + 1) + Int(is_set)
}

proof fn width_is_the_top(factor: u16) {
  claim top_of(factor, factor.bit_width()) == 0
  claim if factor > 0 { top_of(factor, factor.bit_width() - 1) == 1 }
}

proof fn overflow_by_dividing(a: u16, factor: u16) {
  require factor > 0
  claim (a * factor > 0xffff) == (a > 0xffff / factor)
}

spec fn pair(state: State, high: Register, low: Register) -> Int {
  65536 * state.registers[high] + state.registers[low]
}

// The product of the factor with a's bits below `bit`.
spec fn low_bits_product(a: u16, factor: u16, bit: Int) -> Int {
  require 0 <= bit <= 16

  (Int(a) % (1 << bit)) * factor
}

proof fn one_more_low_bit(a: u16, factor: u16, bit: Int) {
  require 0 <= bit < 16
  claim low_bits_product(a, factor, bit + 1)
    == low_bits_product(a, factor, bit)
      + if (a & u16(1 << bit)) == 0 { 0 } else { Int(factor) << bit }
  claim 0 <= low_bits_product(a, factor, bit + 1) < 1 << 32
}

// What long multiplication holds while `left` of b's bits are still in the high word.
spec fn partial_product(a: u16, b: u16, left: Int) -> Int {
  require 0 <= left <= 16

  ((Int(b) % (1 << left)) << (32 - left)) + a * top_of(b, left)
}

proof fn doubling_takes_a_bit(a: u16, b: u16, left: Int) {
  require 1 <= left <= 16

  spec doubled = 2 * partial_product(a, b, left)
  claim partial_product(a, b, left - 1)
    == if doubled >= 1 << 32 { doubled - (1 << 32) + a } else { doubled }

  claim partial_product(a, b, left - 1) < 1 << 32

  one_more_bit(a, b, left - 1)
}

proof fn product_by_bytes(a: u16, b: u16) {
  claim a * b
    == 65536 * ((a / 256) * (b / 256))
      + 256 * ((a / 256) * (b % 256) + (a % 256) * (b / 256))
      + (a % 256) * (b % 256)
}

proof fn mulh_of_top_bytes(x: u16, y: u16) {
  require x < 256, y < 256
  claim word_of(:mulh, 256 * x, 256 * y) == x * y
}

spec fn raised(word: u16) -> u16 { word_of(:shl, word, 8) }

spec fn crossed_by_mulh(a: u16, b: u16) -> u16 {
  word_of(:add, word_of(:mulh, b & 0xff00, raised(a)), word_of(:mulh, a & 0xff00, raised(b)))
}

proof fn mul_is_sum_of_mulhs(a: u16, b: u16) {
  about crossed_by_mulh
  claim word_of(:add, raised(crossed_by_mulh(a, b)), word_of(:mulh, raised(a), raised(b)))
    == word_of(:mul, a, b)

  prove raised(a) == 256 * (a % 256) and raised(b) == 256 * (b % 256)
  prove (a & 0xff00) == 256 * (a / 256) and (b & 0xff00) == 256 * (b / 256)

  mulh_of_top_bytes(b / 256, a % 256)
  mulh_of_top_bytes(a / 256, b % 256)
  product_by_bytes(a, b)
}

spec fn lowered(word: u16) -> u16 { word_of(:shr, word, 8) }

spec fn first_middle(a: u16, b: u16) -> u16 {
  word_of(:add, lowered(word_of(:mul, a & 0xff, b & 0xff)), word_of(:mul, lowered(a), b & 0xff))
}

spec fn second_middle(a: u16, b: u16) -> u16 {
  word_of(:add, word_of(:mul, a & 0xff, lowered(b)), first_middle(a, b) & 0xff)
}

spec fn high_by_mul(a: u16, b: u16) -> u16 {
  top = word_of(:add, word_of(:mul, lowered(a), lowered(b)), lowered(first_middle(a, b)))
  word_of(:add, top, lowered(second_middle(a, b)))
}

proof fn mulh_is_sum_of_muls(a: u16, b: u16) {
  about high_by_mul
  claim high_by_mul(a, b) == word_of(:mulh, a, b)

  product_by_bytes(a, b)
}

proof fn shl_is_scaling(x: u16, count: Int) {
  require 1 <= count <= 15
  claim word_of(:shl, x, u16(count)) == (Int(x) << count) % 65536
  claim Int(x) << count == 2 * (Int(x) << (count - 1))
}

// Whether the word would be the low word of the product, after the doublings that it's owed.
spec fn is_owed(word: u16, owed: Int, product: Int) -> Bool {
  0 <= owed <= 15 and (Int(word) << owed) % 65536 == product.floor_mod(65536)
}
