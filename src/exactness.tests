// Helpers for the tests that a sequence does just what one instruction does.
import random
import ./chip { Core }
import ./hardware { Words }
import ./isa { Instruction, Op, Operand }
import ./model { Model }
import ./processor { Context, Flags, Processor, Step, Trace }

pub const breakable_ops: [Op; 5] = [:mul, :mulh, :shl, :shr, :sar]

// The operation with d, a and b the same or different in every way, and with the constant.
pub fn each_form(op: Op, constant: u16) -> List<Instruction> {
  var forms = List<Instruction>()
  for a in [u8(1), 2] {
    for b in [Operand.register(1), :register(2), :register(3), :constant(constant)] {
      forms.push(Instruction { op, d: 1, a, b })
    }
  }

  forms
}

// Only a test may reach every register like this, whether or not it works.
pub fn processor_with(core: Core, words: Words) -> Processor {
  var processor = Processor(core)
  for register, word in words { processor.hardware.write(u8(register), word) }
  processor
}

pub fn words_in(processor: Processor) -> Words {
  var words: Words = [0; isa.register_numbers]
  for register in 0..words.size { words[register] = processor.hardware.read(u8(register)) }
  words
}

pub fn junk(edit rng: random.Rng) -> Words {
  var words: Words = [0; isa.register_numbers]
  for edit word in words { word = u16(rng.below(65536)) }
  words
}

// Runs the code with junk in the flags, and in all the registers but the operands.
pub fn is_exact(original: Instruction, code: [Instruction], a: u16, b: u16, seed: u64) -> Bool {
  var rng = random.new(seed), expected = Model {}
  var words = junk(edit rng)
  if original.b is :register(register) { words[register] = b }
  words[original.a] = a
  expected.registers[..].copy_from(words[..16])
  expected.flags = Flags {
    zero: rng.below(2) == 0,
    negative: rng.below(2) == 0,
    carry: rng.below(2) == 0,
    overflow: rng.below(2) == 0,
  }

  var processor = processor_with(Core {}, words), job = Context { flags: expected.flags }
  var steps = code.map(instruction => Step { instruction, begins: none })
  steps.push(Step { instruction: Instruction { op: :trap }, begins: 1 })
  var trace = Trace {}
  _ = processor.execute(steps, 0, edit job, edit trace, 1000, 1)
  job.save_area = words_in(processor)
  expected.step(original)
  expected.matches(job)
}
