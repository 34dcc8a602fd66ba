import random
import ./assembler
import ./exactness { breakable_ops, each_form, is_exact }
import ./isa { Op }
import ./samples { core_of }

fn listing(dead: Str, source: Str) -> Text {
  core = core_of(dead)
  code = perform_on(core, assembler.assemble(source)[0]) else return "impossible"
  code.map(instruction => "{instruction}").join("; ")
}

test listing {
  "multipliers", "shl r1, r2, 9" => "shl r1, r2, 9"
  "shl", "shl r1, r2, 2"         => "add r1, r2, r2; add r1, r1, r1; or r1, r1, 0"
  "shl", "shl r1, r2, 9"         => "mul r1, r2, 0x0100; add r1, r1, r1; or r1, r1, 0"
  "mul", "mul r1, r2, 9"         => "mov r16, r2; shl r16, r16, 3; add r16, r16, r2; add r17, r2, 0xe38e; or r1, r16, 0"
  "r1-r19", "add r1, r2, r2"     => "add r1, r2, r2"
  "r1-r19", "add r1, r2, r3"     => "impossible"
  "r0-r19", "mov r1, 0"          => "impossible"
  "r0-r19", "halt"               => "halt"
}

test "where two recipes would make a circle, one falls back on adding" {
  expect listing("mul shl", "mul r1, r2, 4")
    == "mov r16, r2; add r16, r16, r16; add r16, r16, r16; or r16, r16, 0; add r17, r2, 0xc000; or r1, r16, 0"
  expect listing("mul shl", "shl r1, r2, 9").count("add") == 9
}

fn core_with(unit_bits: Int, register_count: Int) -> Core {
  var core = Core {}
  for unit in 0..4 { core.dead_units[unit] = ((unit_bits >> unit) & 1) == 1 }
  for register in register_count..20 { core.dead_registers[register] = true }
  core
}

test "with two registers, every instruction has an exact substitute, whatever is dead" (seed: u64) {
  var rng = random.new(seed)
  for unit_bits in 0..16 {
    core = core_with(unit_bits, 2)
    (a, b) = (u16(rng.below(65536)), u16(rng.below(65536)))
    for original in each_form(breakable_ops[rng.below(5)], b) {
      code = perform_on(core, original) else panic("{core} can't perform {original}")
      expect is_exact(original, code, a, b, seed)
      expect code.all(step => core.has_unit_for(step.op))
    }
  }
}

test "with one register, every shift can still be done" {
  core = core_with(each(0..16), 1)
  for op in [Op.shl, :shr, :sar] {
    for original in each_form(op, 5) {
      code = perform_on(core, original) else panic("{core} can't perform {original}")
      expect is_exact(original, code, 0x9abc, 13, 1)
    }
  }
}

test "no set of dead units leaves a form or a shift count without an exact substitute" {
  core = core_with(each(0..16), 2)
  op = each(breakable_ops)
  for b in List.filled_by(17, count => u16(count)) + [u16(0x100), 0x8001, 0xffff] {
    for operand in [isa.Operand.register(3), :constant(b)] {
      original = Instruction { op, d: 1, a: 2, b: operand }
      code = perform_on(core, original) else panic("{core} can't perform {original}")
      expect is_exact(original, code, 0xb6d9, b, u64(b))
    }
  }
}

fn cycles_on(dead: Str, source: Str) -> Int? {
  core = core_of(dead)
  splice.cycles(try perform_on(core, assembler.assemble(source)[0]))
}

// Each recipe is the cheapest in one of these rows, so none can be lost unnoticed. The cycles were
// counted by hand.
test cycles_on {
  "shl", "shl r1, r2, 16"          => 1
  "shl", "shl r1, r2, 3"           => 4
  "shl", "shl r1, r2, 15"          => 5
  "shl", "shl r1, r2, r3"          => 13
  "shifters", "shl r1, r2, r3"     => 26
  "shr", "shr r1, r2, 15"          => 3
  "shr", "shr r1, r2, 3"           => 6
  "shr", "shr r1, r2, r3"          => 12
  "shr", "sar r1, r2, 3"           => 10
  "mul", "mul r1, r2, 9"           => 5
  "mul", "mul r1, r2, 0xffff"      => 22
  "mul", "mul r1, r2, r3"          => 22
  "mulh", "mulh r1, r2, r3"        => 26
  "multipliers", "mul r1, r2, r3"  => 84
  "multipliers", "mulh r1, r2, r3" => 83
  "multipliers", "mulh r1, r2, 5"  => 13
  "mul r1-r19", "mul r1, r2, 9"    => 68
}

test "with one register, a dead multiplier is made up for just where the factor is a constant" {
  for source in [
    "mul r1, r2, 0", "mul r1, r2, 3", "mul r1, r2, 8", "mulh r1, r2, 0", "mulh r1, r2, 8",
  ] {
    expect cycles_on("multipliers shifters r1-r19", source) is not none
  }

  for source in ["mul r1, r2, r2", "mulh r1, r2, r2"] {
    expect cycles_on("multipliers r1-r19", source) is none
  }
}
