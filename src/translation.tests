import random
import ./assembler
import ./exactness { processor_with, words_in }
import ./model { Model }
import ./samples { core_of }

fn listing(dead: Str, source: Str) -> Text {
  program = assembler.assemble(source)
  text = Translation(program, core_of(dead)).listing(program)
  text.lines().map(line => line.words().list().join(" ")).join("; ")
}

test "a dead register goes to a spare, then to an unused register, then to memory" {
  source = "add r1, r2, r1"
  expect listing("r1", source) == "r1 is kept in r16; 0 add r1, r2, r1 0 add r16, r2, r16"
  expect listing("r1 r16-r19", source) == "r1 is kept in r0; 0 add r1, r2, r1 0 add r0, r2, r0"
  expect listing("r0-r17", "add r1, r2, r3")
    == "r1 is kept in memory; r2 is kept in memory; r3 is kept in memory; "
      + "0 add r1, r2, r3 0 fill r18, 2; 1 fill r19, 3; 2 add r18, r18, r19; 3 spill r18, 1"
}

test "jumps follow their targets when the code grows" {
  expect listing("shl", "shl r0, r0, 1\nx: jc x")
    == "0 shl r0, r0, 1 0 add r0, r0, r0; 1 or r0, r0, 0; 1 jc 1 2 jc 2"
}

test "a job that changes cores at any instruction still matches the model" (seed: u64) {
  var rng = random.new(seed)
  program = model.random_program(edit rng)
  var expected = Model {}, job = Context {}
  for _ in 0..12 {
    core = model.random_core(edit rng)
    translation = Translation(program, core)

    // Each register starts with junk, and the dead ones have to keep theirs.
    junk = exactness.junk(edit rng)
    var processor = processor_with(core, junk), trace = Trace {}
    limit = 1 + rng.below(15)
    has_halted = translation.run(edit processor, edit job, edit trace, 100_000, limit)
    for register, is_dead in core.dead_registers {
      if is_dead { expect words_in(processor)[register] == junk[register] }
    }

    expected.run(program, expected.steps + trace.pcs.size)
    expect expected.matches(job) and has_halted == expected.has_halted
    if has_halted or job.pc == program.size { break }
    if trace.pcs.size < limit { expect core.working_register_count() < 2 }
  }
}

test "no step names a dead unit or register" (seed: u64) {
  var rng = random.new(seed)
  core = model.random_core(edit rng)
  for step in Translation(model.random_program(edit rng), core).code {
    expect core.can_execute(step.instruction)
  }
}

test "the register that's named most often keeps its place" {
  text = listing("r3-r19", "add r0, r1, r2\nadd r9, r9, r9")
  expect text.starts_with(
    "r0 is kept in memory; r1 is kept in memory; r2 is kept in memory; r9 is kept in r0; 0"
  )
}

test "an instruction's worst cost counts its fills and spills" {
  program = assembler.assemble("add r1, r2, r3\nhalt")
  translation = Translation(program, core_of("r2-r19"))
  expect translation.worst_costs == [7, 1, none]
}

test "an instruction's least cost leaves out the steps that a jump can pass over" {
  program = assembler.assemble("x: mul r0, r1, r2\njz x")
  translation = Translation(program, core_of("multipliers"))
  expect translation.worst_costs == [84, 1, none]
    and translation.least_costs == [84 - 16 * 2, 1, none]
}

test "each instruction takes from its least cost to its worst, whatever its values" (seed: u64) {
  var rng = random.new(seed), job = Context {}
  core = model.random_core(edit rng)
  translation = Translation(model.random_program(edit rng), core)
  for _ in 0..100 {
    (some(least), some(most)) =
      (translation.least_costs[job.pc], translation.worst_costs[job.pc]) else break
    var processor = processor_with(core, exactness.junk(edit rng)), trace = Trace {}

    // What's left in a core's registers makes no difference.
    expected = translation.cycles_for(job, 1)
    _ = translation.run(edit processor, edit job, edit trace, 1, 1)
    expect least <= processor.clock <= most and expected == processor.clock
  }
}

fn are_timed_alike(dead: Str, other: Str) -> Bool {
  program = assembler.assemble("mul r0, r1, r2\nhalt")
  [a, b] = [dead, other].map(each => Translation(program, core_of(each))) else panic("two cores")
  a.is_timed_like(b, program)
}

test are_timed_alike {
  "multipliers r1", "multipliers shifters r2 r16" => true
  "multipliers r3-r19", "multipliers r0-r16"      => true
  "multipliers r3-r19", "multipliers r4-r19"      => false
  "multipliers", "mul"                            => false
}

// The claims are about calls that return, so this looks for a panic: too many scratch values, too
// few shuttles or a cost that doesn't fit.
test "every form translates on every kind of core" {
  var core = Core {}
  for edit is_dead in core.dead_units { is_dead = each(false, true) }
  working = each(0, 1, 2, 3, 20)
  core.dead_registers[working..].fill(true)

  for op in exactness.breakable_ops {
    for constant in [u16(0), 1, 15, 0x8000, 0xffff] {
      program = exactness.each_form(op, constant)
      translation = Translation(program, core)
      for pc, instruction in program {
        expect translation.can_perform(u32(pc)) == substitutes.can_perform(core, instruction)
      }
    }
  }
}
