// The ways to do a multiplication or a shift with other instructions. A recipe doesn't know which
// units work, and some would make a circle together, so substitutes.stet chooses among them.
//
// Every recipe sets all four flags as the original does. The usual ending is an addition that sets
// the carry, and then `or d, x, 0`, which sets the other three and keeps the carry. Since d may be
// the same register as a or b, a recipe never reads those after it has written d. It jumps only
// forward, so it always ends.
part proofs/recipes

import ./isa { Instruction, Op, Operand, Register }
import ./meaning { State }
import ./sequences { stands_in_for, is_plain, run }

// Returns each sequence that does what the instruction does, or none if it uses no unit that can
// die. They keep their own values in the registers from `first_scratch` up.
pub fn recipes_for(instruction: Instruction, first_scratch: Register) -> List<List<Instruction>> {
  require instruction.names_only_below(first_scratch)

  claim every recipe in result { stands_in_for(recipe, instruction, first_scratch) }

  claim (result.size > 0) == (instruction.op.unit is not none)

  // The first recipe is the one to fall back on, whatever is dead.
  claim if instruction.op.unit is not none {
    result.size > 0 and is_fallback(result[0], instruction)
  }

  methods_for(instruction.op, instruction.b).map(method => {
    var draft = Draft { next_scratch: first_scratch }
    draft.write(method, instruction)
    draft.code
  })
}

// Whether the code needs no unit but for shifts by a constant that are simpler than the original. A
// fallback needs only one register, too, unless it multiplies by a register.
pub spec fn is_fallback(code: [Instruction], original: Instruction) -> Bool {
  match (original.op, original.b) {
    (:shl | :shr | :sar, :register(_)) => needs_only(code, original.op) and is_narrow(code)
    (:sar, :constant(_)) => needs_only(code, :shr) and is_narrow(code)
    (_, :constant(_)) => needs_only(code, none) and is_narrow(code)
    else => needs_only(code, none)
  }
}

spec fn needs_only(code: [Instruction], shift: Op?) -> Bool {
  every step in code {
    step.op.unit is none or (step.op == shift and step.b is :constant(_))
  }
}

// Whether no step reads two different registers.
spec fn is_narrow(code: [Instruction]) -> Bool {
  every step in code {
    not (step.op.form.reads_a and step.b is :register(b) and b != step.a)
  }
}

// A case's number is the constant count or factor.
type Method =
  | no_shift
  | shl_by_adding(Int)
  | shl_by_constant_mul(Int)
  | shr_by_rotating(Int)
  | shr_by_constant_mulh(Int)
  | sar_by_shr(Int)
  | shift_in_stages
  | shl_by_multiplying
  | shr_by_multiplying
  | product_by_testing(u16)
  | mul_by_shifting(u16)
  | long_multiplication
  | mul_by_mulh
  | mulh_by_mul

fn methods_for(op: Op, b: Operand) -> List<Method> {
  match (op, b) {
    (:shl | :shr | :sar, :constant(count)) if count % 16 == 0 => [:no_shift]
    (:shl, :constant(count)) => [:shl_by_adding(count % 16), :shl_by_constant_mul(count % 16)]
    (:shr, :constant(count)) => [:shr_by_rotating(count % 16), :shr_by_constant_mulh(count % 16)]
    (:sar, :constant(count)) => [:sar_by_shr(count % 16)]
    (:shl, :register(_)) => [:shift_in_stages, :shl_by_multiplying]
    (:shr, :register(_)) => [:shift_in_stages, :shr_by_multiplying]
    (:sar, :register(_)) => [:shift_in_stages]
    (:mul, :constant(factor)) => [
      :product_by_testing(factor),
      :mul_by_shifting(factor),
      :mul_by_mulh,
    ]
    (:mul, :register(_)) => [:long_multiplication, :mul_by_mulh]
    (:mulh, :constant(factor)) => [:product_by_testing(factor), :long_multiplication, :mulh_by_mul]
    (:mulh, :register(_)) => [:long_multiplication, :mulh_by_mul]
    else => []
  }
}

type Draft { code: List<Instruction> = [], next_scratch: Register }
  claim is_plain(@code)

spec fn Draft.end(self, start: State) -> State {
  opaque
  run(@code, 0, start)
}

// Whether the draft leaves a register with this function of the operands.
spec fn Draft.holds(
  self,
  register: Register,
  a: Register,
  b: Operand,
  value: fn(u16, u16) -> u16,
) -> Bool {
  every start: State {
    @end(start).registers[register] == value(start.registers[a], start.value(b))
  }
}

spec fn Draft.matches(self, start: State, original: Instruction, first_scratch: Register) -> Bool {
  sequences.agree(@end(start), start.after(original), first_scratch)
}

// Whether the draft has changed nothing below the scratch values but the flags, and perhaps d.
spec fn Draft.spares(self, first_scratch: Register, d: Register?) -> Bool {
  every start: State {
    end = @end(start)
    end.memory == start.memory
      and end.save_area == start.save_area
      and every register in 0..first_scratch {
        register == d or end.registers[register] == start.registers[register]
      }
  }
}

// Whether the draft is empty, and its scratch values can't be mistaken for the operands.
spec fn Draft.is_blank_for(self, d: Register, a: Register, b: Operand) -> Bool {
  @code.is_empty()
    and d < @next_scratch
    and a < @next_scratch
    and if b is :register(register) { register < @next_scratch }
}

fn Draft.write(edit self, method: Method, original: Instruction) {
  proved require @code.is_empty() and original.names_only_below(@next_scratch)
  proved require methods_for(original.op, original.b).has(method)
  claim stands_in_for(@code, original, old @next_scratch)
  claim if methods_for(original.op, original.b).first() == method { is_fallback(@code, original) }

  Instruction { op, d, a, b, .. } = original
  match method {
    :no_shift => @emit(:add, d, a, imm(0))
    :shl_by_adding(count) => @shl_by_adding(d, a, count)
    :shl_by_constant_mul(count) => @shl_by_constant_mul(d, a, count)
    :shr_by_rotating(count) => @shr_by_rotating(d, a, count)
    :shr_by_constant_mulh(count) => @shr_by_constant_mulh(d, a, count)
    :sar_by_shr(count) => @sar_by_shr(d, a, count)
    :shift_in_stages => @shift_in_stages(op, d, a, b)
    :shl_by_multiplying => @shl_by_multiplying(d, a, b)
    :shr_by_multiplying => @shr_by_multiplying(d, a, b)
    :product_by_testing(factor) => @product_by_testing(op, d, a, factor)
    :mul_by_shifting(factor) => @mul_by_shifting(d, a, factor)
    :long_multiplication => @long_multiplication(op, d, a, b)
    :mul_by_mulh => @mul_by_mulh(d, a, b)
    :mulh_by_mul => @mulh_by_mul(d, a, b)
  }
}

fn Draft.shl_by_adding(edit self, d: Register, a: Register, count: Int) {
  proved require @is_blank_for(d, a, imm(count)), 1 <= count <= 15
  claim stands_in_for(@code, Instruction { op: :shl, d, a, b: imm(count) }, old @next_scratch)
  claim needs_only(@code, none), is_narrow(@code)

  @emit(:add, d, a, reg(a))
  for done in 1..count {
    invariant @spares(old @next_scratch, d) and needs_only(@code, none) and is_narrow(@code)
    invariant every start: State {
      has_shifted(@end(start), d, :shl, start.registers[a], u16(done))
    }

    @emit(:add, d, d, reg(d))
  }

  @emit(:bit_or, d, d, imm(0))
}

// The last doubling is an addition, for its carry.
fn Draft.shl_by_constant_mul(edit self, d: Register, a: Register, count: Int) {
  proved require @is_blank_for(d, a, imm(count)), 1 <= count <= 15
  claim stands_in_for(@code, Instruction { op: :shl, d, a, b: imm(count) }, old @next_scratch)

  @emit(:mul, d, a, imm(1 << (count - 1)))
  @emit(:add, d, d, reg(d))
  @emit(:bit_or, d, d, imm(0))

  prove every start: State {
    @matches(start, Instruction { op: :shl, d, a, b: imm(count) }, old @next_scratch)
  } by {
    shl_is_mul_then_add(start.registers[a], u16(count))
    adding_shifts_once_more(start.registers[a], u16(count - 1))
  }
}

// The word and the carry form a ring of 17 bits, so 17 - count turns left are count turns right.
fn Draft.shr_by_rotating(edit self, d: Register, a: Register, count: Int) {
  proved require @is_blank_for(d, a, imm(count)), 1 <= count <= 15
  claim stands_in_for(@code, Instruction { op: :shr, d, a, b: imm(count) }, old @next_scratch)
  claim needs_only(@code, none), is_narrow(@code)

  @emit(:add, d, a, reg(a))
  for turn in count..16 {
    invariant @spares(old @next_scratch, d) and needs_only(@code, none) and is_narrow(@code)
    invariant every start: State {
      ring(@end(start), d) == turned(start.registers[a], 1 + turn - count)
    }

    @emit(:adc, d, d, reg(d))
    prove every start: State {
      ring(@end(start), d) == turned(start.registers[a], 2 + turn - count)
    } by {
      adc_turns_once_more(start.registers[a], 1 + turn - count)
    }
  }

  spec rotated = self
  @emit(:bit_and, d, d, imm(0xffff >> count))
  prove every start: State {
    @matches(start, Instruction { op: :shr, d, a, b: imm(count) }, old @next_scratch)
  } by {
    turning_shifts_right(
      start.registers[a],
      u16(count),
      rotated.end(start).registers[d],
      rotated.end(start).flags.carry,
    )
  }
}

fn Draft.shr_by_constant_mulh(edit self, d: Register, a: Register, count: Int) {
  proved require @is_blank_for(d, a, imm(count)), 1 <= count <= 15
  claim stands_in_for(@code, Instruction { op: :shr, d, a, b: imm(count) }, old @next_scratch)

  last_out = @compute(:bit_and, a, imm(1 << (count - 1)))
  @emit(:mulh, d, a, imm(1 << (16 - count)))
  @finish(d, d, carry_if_nonzero: last_out)

  prove every start: State {
    @matches(start, Instruction { op: :shr, d, a, b: imm(count) }, old @next_scratch)
  } by {
    shr_is_mulh(start.registers[a], u16(count))
  }
}

// The logical instructions keep the carry that shr left.
fn Draft.sar_by_shr(edit self, d: Register, a: Register, count: Int) {
  proved require @is_blank_for(d, a, imm(count)), 1 <= count <= 15
  claim stands_in_for(@code, Instruction { op: :sar, d, a, b: imm(count) }, old @next_scratch)
  claim needs_only(@code, :shr), is_narrow(@code)

  @emit(:shr, d, a, imm(count))
  _ = @compute(:bit_and, d, imm(0x8000 >> count))
  @emit_unless(:jz, [Instruction { op: :bit_or, d, a: d, b: imm(0xffff ^ (0xffff >> count)) }])
  @emit(:bit_or, d, d, imm(0))

  prove every start: State {
    @matches(start, Instruction { op: :sar, d, a, b: imm(count) }, old @next_scratch)
  } by {
    sar_is_shr_with_sign(start.registers[a], u16(count))
  }
}

// Shifts by 1, 2, 4 and 8, for each of those bits that the count has. The last one leaves the
// carry.
fn Draft.shift_in_stages(edit self, op: Op, d: Register, a: Register, b: Operand) {
  proved require @is_blank_for(d, a, b), op is :shl | :shr | :sar
  claim stands_in_for(@code, Instruction { op, d, a, b }, old @next_scratch)
  claim needs_only(@code, op), is_narrow(@code)

  count = @load(b)
  @emit(:add, d, a, imm(0))
  bit = @scratch()
  for done in 0..4 {
    invariant @spares(old @next_scratch, d) and needs_only(@code, op) and is_narrow(@code)
    invariant every start: State {
      @end(start).registers[count] == start.value(b)
        and has_shifted(@end(start), d, op, start.registers[a], u16(start.value(b) % (1 << done)))
    }

    stage = 1 << done
    @emit(:bit_and, bit, count, imm(stage))
    @emit_unless(:jz, [Instruction { op, d, a: d, b: imm(stage) }])
    prove every start: State {
      has_shifted(@end(start), d, op, start.registers[a], u16(start.value(b) % (2 * stage)))
    } by {
      stage_is_a_bit(start.value(b), u16(stage))
      shifts_add_up(op, start.registers[a], u16(start.value(b) % stage), u16(stage))
    }
  }

  @emit(:bit_or, d, d, imm(0))
}

fn Draft.shl_by_multiplying(edit self, d: Register, a: Register, b: Operand) {
  proved require @is_blank_for(d, a, b)
  claim stands_in_for(@code, Instruction { op: :shl, d, a, b }, old @next_scratch)

  x = @load(b)
  @emit(:bit_xor, x, x, imm(15))
  power = @load(imm(0x8000))
  @emit(:shr, power, power, reg(x))  // 2^count

  @emit(:mulh, x, a, reg(power))
  @emit(:bit_and, x, x, imm(1))
  @emit(:mul, d, a, reg(power))
  @finish(d, d, carry_if_nonzero: x)

  prove every start: State {
    @matches(start, Instruction { op: :shl, d, a, b }, old @next_scratch)
  } by {
    shl_is_mul(start.registers[a], start.value(b))
  }
}

// 2^(16 - count) may not fit a word, so this takes the product with half of it, and doubles that.
fn Draft.shr_by_multiplying(edit self, d: Register, a: Register, b: Operand) {
  proved require @is_blank_for(d, a, b)
  claim stands_in_for(@code, Instruction { op: :shr, d, a, b }, old @next_scratch)

  low = @load(b)
  @emit(:bit_xor, low, low, imm(15))
  high = @load(imm(1))
  @emit(:shl, high, high, reg(low))
  @emit(:mulh, high, a, reg(high))
  @emit(:shl, low, a, reg(low))
  prove @spares(old @next_scratch, none), @holds(low, a, b, (m, n) => word_of(:shl, m, n ^ 15))
  prove @holds(high, a, b, (m, n) => word_of(:mulh, m, word_of(:shl, 1, n ^ 15)))

  @double(high, low)
  @emit(:add, low, low, reg(low))
  @emit(:bit_or, d, high, imm(0))

  prove every start: State {
    @matches(start, Instruction { op: :shr, d, a, b }, old @next_scratch)
  } by {
    shr_is_doubled_product(start.registers[a], start.value(b))
  }
}

// Adds the factor's multiple for each bit that a has. Those are constants, so no step reads two
// registers.
fn Draft.product_by_testing(edit self, op: Op, d: Register, a: Register, factor: u16) {
  proved require @is_blank_for(d, a, imm(factor)), op is :mul | :mulh
  claim stands_in_for(@code, Instruction { op, d, a, b: imm(factor) }, old @next_scratch)
  claim needs_only(@code, none), is_narrow(@code)

  low = @load(imm(0))
  high = @load(imm(0))
  tested = @scratch()
  for bit in 0..16 {
    invariant @spares(old @next_scratch, none) and needs_only(@code, none) and is_narrow(@code)
    invariant every start: State {
      pair(@end(start), high, low) == low_bits_product(start.registers[a], factor, bit)
    }

    multiple = Int(factor) << bit
    @emit(:bit_and, tested, a, imm(1 << bit))
    @emit_unless(:jz, [
      Instruction { op: :add, d: low, a: low, b: imm(multiple % 65536) },
      Instruction { op: :adc, d: high, a: high, b: imm(multiple / 65536) },
    ])
    prove every start: State {
      pair(@end(start), high, low) == low_bits_product(start.registers[a], factor, bit + 1)
    } by {
      one_more_low_bit(start.registers[a], factor, bit)
    }
  }

  @finish_product(op, d, high, low)
}

// Horner's rule on the factor's bits. The product overflows just when a is above 0xffff / factor.
fn Draft.mul_by_shifting(edit self, d: Register, a: Register, factor: u16) {
  proved require @is_blank_for(d, a, imm(factor))
  claim stands_in_for(@code, Instruction { op: :mul, d, a, b: imm(factor) }, old @next_scratch)

  if factor == 0 {
    @emit(:sub, d, a, reg(a))
    return
  }

  product = @load(reg(a))
  var owed = 0
  for bit in reverse 0..factor.bit_width() - 1 {
    invariant @spares(old @next_scratch, none)
    invariant 0 <= owed <= 15 - bit and (bit > 0 or owed == 0)
    invariant every start: State {
      is_owed(@end(start).registers[product], owed, start.registers[a] * top_of(factor, bit))
    }

    spec before = self
    prove every start: State {
      is_owed(
        @end(start).registers[product],
        owed + 1,
        start.registers[a] * top_of(factor, bit)
          - if ((factor >> bit) & 1) == 1 { Int(start.registers[a]) } else { 0 },
      )
    } by {
      one_more_bit(start.registers[a], factor, bit)
      shl_is_scaling(@end(start).registers[product], owed + 1)
    }

    owed += 1
    is_set = ((factor >> bit) & 1) == 1
    if not is_set and bit > 0 { continue }

    if owed == 1 {
      @emit(:add, product, product, reg(product))
    } else {
      @emit(:shl, product, product, imm(owed))
    }

    prove every start: State {
      @end(start).registers[product] == (Int(before.end(start).registers[product]) << owed) % 65536
    }

    if is_set { @emit(:add, product, product, reg(a)) }
    owed = 0
  }

  _ = @compute(:add, a, imm(0xffff - 0xffff / factor))
  @emit(:bit_or, d, product, imm(0))

  prove every start: State {
    @matches(start, Instruction { op: :mul, d, a, b: imm(factor) }, old @next_scratch)
  } by {
    overflow_by_dividing(start.registers[a], factor)
  }
}

// Builds the whole 32-bit product from additions alone. A factor that's in a register starts in the
// high word, and leaves through the carry a bit at a time as the product moves in.
fn Draft.long_multiplication(edit self, op: Op, d: Register, a: Register, b: Operand) {
  proved require @is_blank_for(d, a, b), op is :mul | :mulh
  claim stands_in_for(@code, Instruction { op, d, a, b }, old @next_scratch)
  claim needs_only(@code, none)

  low = @load(imm(0))
  high = @load(if b is :register(_) { b } else { imm(0) })
  match b {
    :register(_) => for left in reverse 0..16 {
      invariant @spares(old @next_scratch, none) and needs_only(@code, none)
      invariant every start: State {
        pair(@end(start), high, low) == partial_product(start.registers[a], start.value(b), left)
      }

      @double(high, low)
      @emit_unless(:jnc, accumulation(high, low, a))
      prove every start: State {
        pair(@end(start), high, low) == partial_product(start.registers[a], start.value(b), left)
      } by {
        doubling_takes_a_bit(start.registers[a], start.value(b), left + 1)
      }
    }
    :constant(factor) => {
      proof width_is_the_top(factor)
      for bit in reverse 0..factor.bit_width() {
        invariant @spares(old @next_scratch, none) and needs_only(@code, none)
        invariant every start: State {
          pair(@end(start), high, low) == start.registers[a] * top_of(factor, bit)
        }

        @double(high, low)
        if ((factor >> bit) & 1) == 1 {
          for step in accumulation(high, low, a) { @emit(step.op, step.d, step.a, step.b) }
        }

        prove every start: State {
          pair(@end(start), high, low) == start.registers[a] * top_of(factor, bit)
        } by {
          one_more_bit(start.registers[a], factor, bit)
        }
      }
    }
  }

  prove every start: State {
    pair(@end(start), high, low) == start.registers[a] * start.value(b)
  }

  @finish_product(op, d, high, low)
}

// With two bytes each in the top half of a word, mulh gives their whole product.
fn Draft.mul_by_mulh(edit self, d: Register, a: Register, b: Operand) {
  proved require @is_blank_for(d, a, b)
  claim stands_in_for(@code, Instruction { op: :mul, d, a, b }, old @next_scratch)

  a_low = @compute(:shl, a, imm(8))
  x = @load(b)
  b_low = @compute(:shl, x, imm(8))
  prove @spares(old @next_scratch, none), @holds(x, a, b, (_, n) => n)
  prove @holds(a_low, a, b, (m, _) => raised(m)), @holds(b_low, a, b, (_, n) => raised(n))

  @emit(:bit_and, x, x, imm(0xff00))
  sum = @compute(:mulh, x, reg(a_low))
  @emit(:bit_and, x, a, imm(0xff00))
  @emit(:mulh, x, x, reg(b_low))
  @emit(:add, sum, sum, reg(x))
  prove @spares(old @next_scratch, none), @holds(sum, a, b, (m, n) => crossed_by_mulh(m, n))
  prove @holds(a_low, a, b, (m, _) => raised(m)), @holds(b_low, a, b, (_, n) => raised(n))

  @emit(:shl, sum, sum, imm(8))
  @emit(:mulh, x, a_low, reg(b_low))
  @emit(:add, sum, sum, reg(x))
  prove @spares(old @next_scratch, none), @holds(sum, a, b, (m, n) => word_of(:mul, m, n))

  @emit(:mulh, x, a, b)
  prove @spares(old @next_scratch, none), @holds(sum, a, b, (m, n) => word_of(:mul, m, n))
  @finish(d, sum, carry_if_nonzero: x)
}

// Adds up the four products of bytes, in an order in which no sum passes 16 bits.
fn Draft.mulh_by_mul(edit self, d: Register, a: Register, b: Operand) {
  proved require @is_blank_for(d, a, b)
  claim stands_in_for(@code, Instruction { op: :mulh, d, a, b }, old @next_scratch)

  b_high = @load(b)
  x = @compute(:bit_and, b_high, imm(0xff))
  @emit(:shr, b_high, b_high, imm(8))
  a_low = @compute(:bit_and, a, imm(0xff))
  @emit(:shr, d, a, imm(8))
  prove @spares(old @next_scratch, d)
  prove @holds(d, a, b, (m, _) => lowered(m)), @holds(b_high, a, b, (_, n) => lowered(n))
  prove @holds(a_low, a, b, (m, _) => m & 0xff), @holds(x, a, b, (_, n) => n & 0xff)

  middle = @compute(:mul, a_low, reg(x))
  @emit(:shr, middle, middle, imm(8))
  @emit(:mul, x, d, reg(x))
  @emit(:add, middle, middle, reg(x))
  prove @holds(d, a, b, (m, _) => lowered(m)), @holds(b_high, a, b, (_, n) => lowered(n))
  prove @holds(a_low, a, b, (m, _) => m & 0xff), @holds(middle, a, b, (m, n) => first_middle(m, n))

  @emit(:mul, x, a_low, reg(b_high))
  @emit(:bit_and, a_low, middle, imm(0xff))
  @emit(:add, x, x, reg(a_low))
  prove @spares(old @next_scratch, d), @holds(middle, a, b, (m, n) => first_middle(m, n))
  prove @holds(d, a, b, (m, _) => lowered(m)), @holds(b_high, a, b, (_, n) => lowered(n))
  prove @holds(x, a, b, (m, n) => second_middle(m, n))

  @emit(:mul, d, d, reg(b_high))
  @emit(:shr, middle, middle, imm(8))
  @emit(:add, d, d, reg(middle))
  @emit(:shr, x, x, imm(8))
  @emit(:add, d, d, reg(x))
  prove @spares(old @next_scratch, d), @holds(d, a, b, (m, n) => high_by_mul(m, n))
  prove @holds(d, a, b, (m, n) => word_of(:mulh, m, n))

  @emit(:add, d, d, imm(0))
}

fn Draft.double(edit self, high: Register, low: Register) {
  @emit(:add, low, low, reg(low))
  @emit(:adc, high, high, reg(high))
}

fn accumulation(high: Register, low: Register, addend: Register) -> [Instruction; 2] {
  [
    Instruction { op: :add, d: low, a: low, b: reg(addend) },
    Instruction { op: :adc, d: high, a: high, b: imm(0) },
  ]
}

fn Draft.finish(edit self, d: Register, word: Register, carry_if_nonzero: Register) {
  @emit(:add, carry_if_nonzero, carry_if_nonzero, imm(0xffff))
  @emit(:bit_or, d, word, imm(0))
}

fn Draft.finish_product(edit self, op: Op, d: Register, high: Register, low: Register) {
  if op == :mul { @finish(d, low, carry_if_nonzero: high) } else { @emit(:add, d, high, imm(0)) }
}

fn reg(register: Register) -> Operand { :register(register) }
fn imm(value: Int) -> Operand { :constant(u16(value)) }

fn Draft.emit(edit self, op: Op, d: Register, a: Register, b: Operand) {
  proved require op == :mov or op.form == :d_a_b
  claim @code == old @code + [Instruction { op, d, a, b }] and @next_scratch == old @next_scratch
  claim every start: State {
    @end(start) == (old self).end(start).after(Instruction { op, d, a, b })
  } by {
    sequences.runs_in_place(@code, 0, old @code, 0, start)
  }

  @code.push(Instruction { op, d, a, b })
}

fn Draft.scratch(edit self) -> Register {
  @next_scratch += 1
  @next_scratch - 1
}

// Emits an instruction whose result goes to a new scratch register, and returns that.
fn Draft.compute(edit self, op: Op, a: Register, b: Operand) -> Register {
  proved require op == :mov or op.form == :d_a_b

  d = @scratch()
  @emit(op, d, a, b)
  d
}

fn Draft.load(edit self, b: Operand) -> Register { @compute(:mov, 0, b) }

// Emits the steps, behind a jump that passes over them.
fn Draft.emit_unless(edit self, jump: Op, steps: [Instruction]) {
  proved require jump.form == :jump and every step in steps { step.op.form == :d_a_b }
  claim @code == old @code + [Instruction { op: jump, target: u32(@code.size) }] + steps
    and @next_scratch == old @next_scratch
  claim every start: State {
    before = (old self).end(start)
    @end(start) == if meaning.is_taken(jump, before.flags) { before } else { run(steps, 0, before) }
  } by {
    sequences.runs_in_place(@code, 0, old @code, 0, start)
    sequences.runs_in_place(@code, old @code.size + 1, steps, 0, (old self).end(start))
  }

  @code.push(Instruction { op: jump, target: u32(@code.size + 1 + steps.size) })
  @code.extend(steps)
}
