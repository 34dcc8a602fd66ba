import random
import ./assembler
import ./exactness { words_in }
import ./model { Model }

fn untranslated(program: [Instruction]) -> List<Step> {
  with_end = program + [Instruction { op: :trap }]
  List.filled_by(with_end.size, pc => Step { instruction: with_end[pc], begins: u32(pc) })
}

test "any program runs as it does on the model" (seed: u64) {
  var rng = random.new(seed)
  program = model.random_program(edit rng)
  var expected = Model {}, processor = Processor(Core {}), job = Context {}, trace = Trace {}
  expected.run(program, 200)
  expect processor.execute(untranslated(program), 0, edit job, edit trace, 10_000, 200)
    == expected.has_halted
  job.save_area = words_in(processor)
  expect expected.matches(job) and trace.pcs.size == expected.steps
}

test "each calculation agrees with the model at the edges" {
  for op in isa.Op.all.filter(op => op.form == :d_a_b) {
    for a in model.edge_words {
      for b in model.edge_words {
        for carry in [false, true] {
          var processor = Processor(Core {}), trace = Trace {}
          var job = Context { flags: Flags { carry, overflow: true } }
          processor.hardware.write(0, a)
          _ = processor.execute(
            untranslated([Instruction { op, b: :constant(b) }]),
            0,
            edit job,
            edit trace,
            9,
            9,
          )
          expect (processor.hardware.read(0), job.flags) == model.calculate(op, a, b, carry)
        }
      }
    }
  }
}

test "the clock counts cycles, and a paused job goes on where it stopped" {
  code = untranslated(assembler.assemble("mov r0, 6\nmul r0, r0, 7\nstore r0, 9\nhalt"))
  var processor = Processor(Core {}), job = Context {}, trace = Trace {}
  expect not processor.execute(code, 0, edit job, edit trace, 2, 100)
  expect processor.clock == 4 and job.pc == 2
  expect processor.execute(code, job.pc, edit job, edit trace, 100, 100)
  expect processor.clock == 7 and trace.pcs == [0, 1, 2, 3] and job.memory.load(9) == 42
}

test "a job does the same work again from how it began and what it loaded" {
  source =
    "x: load r1, 9\nadd r1, r1, 5\nstore r1, 9\nload r2, r1\nstore r2, 20\nadc r0, r0, r2\njmp x"
  code = untranslated(assembler.assemble(source))
  var job = Context { pc: u32(each(0..7)), flags: Flags { carry: true } }
  for address in 0..100 { job.memory.store(u16(address), u16(address + 1)) }

  var processor = Processor(Core {}), trace = Trace {}
  start = job.without_memory()
  _ = processor.execute(code, job.pc, edit job, edit trace, 1000, 50)

  var again = start.with_loaded(trace.loads), other = Processor(Core {}), other_trace = Trace {}
  _ = other.execute(code, again.pc, edit again, edit other_trace, 1000, 50)
  expect other == processor and other_trace == trace
  expect again.without_memory() == job.without_memory()
}
