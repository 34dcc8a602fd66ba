import random
import ./exactness { breakable_ops, each_form, is_exact }
import ./model

fn check_recipes(op: Op, a: u16, b: u16, seed: u64) {
  for original in each_form(op, b) {
    recipes = recipes_for(original, 16)
    expect recipes.size > 0
    for code in recipes { expect is_exact(original, code, a, b, seed) }
  }
}

test "every recipe is exact at the edges" {
  op = each(breakable_ops)
  for a in model.edge_words {
    for b in model.edge_words { check_recipes(op, a, b, u64(a) + u64(b)) }
  }
}

test "every recipe is exact for any operands" (seed: u64) {
  var rng = random.new(seed)
  for op in breakable_ops {
    check_recipes(op, u16(rng.below(65536)), u16(rng.below(65536)), seed)
  }
}

test "the carry of a multiplication turns on at just the right operand" {
  for b in [u16(2), 3, 10, 255, 256, 257, 21845, 32768, 65535] {
    for a in [65535 / b, 65535 / b + 1] { check_recipes(:mul, a, b, 0) }
  }
}

test "recipes jump only forward, and stay inside themselves" (constant: u16) {
  for original in breakable_ops.flat_map(op => each_form(op, constant)) {
    for code in recipes_for(original, 16) {
      for at, step in code {
        if step.op.form == :jump { expect at < step.target < code.size }
      }
    }
  }
}

test "the check itself rejects a wrong flag, and a change to another register" {
  double = Instruction { op: :shl, d: 1, a: 1, b: :constant(1) }
  add = Instruction { op: :add, d: 1, a: 1, b: :register(1) }
  expect is_exact(double, [add], 1, 0, 0)
  expect not is_exact(double, [add], 0x4000, 0, 0)
  expect not is_exact(double, [add, Instruction { op: :mov, d: 2 }], 1, 0, 0)
}
