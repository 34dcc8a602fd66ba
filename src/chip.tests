import ./samples { core_of }

fn outcome(text: Str) -> Text {
  cores = parse(text) catch e { return "{e}" }
  cores.map(core => "{core}").join("; ")
}

test outcome {
  "# chip 7\ncore 0: healthy\n\ncore  1 : shr, mul # cracked\r\n" => "healthy; mul shr"
  "core 0: multipliers shifters" => "mul mulh shl shr"
  "core 0: r19 r2-r4 r0 r5 r3"   => "r0 r2-r5 r19"
  ""                             => "line 1: no cores are listed"
  "core 0: mul\ncore 2: mul"     => "line 2: expected the line to begin with 'core 1:'"
  "core 0: mul\ncore 0: shl"     => "line 2: expected the line to begin with 'core 1:'"
  "core 0:"                      => "line 1: expected 'healthy' or a list of dead parts"
}

test "a word that names no part is refused" {
  word = each("r20", "r5-r4", "r1-", "r-1", "adder", "healthy", "sar")
  expect outcome("core 0: mul {word}")
    == "line 1: '{word}' isn't mul, mulh, multipliers, shl, shr, shifters or within r0-r19"
}

test "any core reads back from its own text" (core: Core) {
  expect parse("core 0: {core}") == [core]
}

test "a core refuses only what uses a dead part" {
  core = core_of("shr r0")
  expect not core.can_execute(Instruction { op: :sar, d: 1, a: 1 })
  expect not core.can_execute(Instruction { op: :add, d: 0, a: 1 })
  expect not core.can_execute(Instruction { op: :add, d: 1, a: 0 })
  expect not core.can_execute(Instruction { op: :add, d: 1, a: 1, b: :register(0) })
  expect not core.can_execute(Instruction { op: :mov, d: 20 })
  expect core.can_execute(Instruction { op: :shl, d: 19, a: 1 })
  expect core.can_execute(Instruction { op: :mov, d: 1 })
}

fn lost_instructions(dead: Str) -> Text {
  core = core_of(dead)
  Op.all.filter(op => not core.has_unit_for(op)).map(op => op.mnemonic).join(" ")
}

test lost_instructions {
  "healthy" => ""
  "mul"     => "mul"
  "mulh"    => "mulh"
  "shl"     => "shl"
  "shr"     => "shr sar"
}

fn left_after_mending(defect: Defect) -> Text {
  "{core_of("multipliers shifters r0-r19").with_mended(defect)}"
}

test left_after_mending {
  :multipliers => "shl shr r0-r19"
  :shifters    => "mul mulh r0-r19"
  :registers   => "mul mulh shl shr"
}
