import ./assembler
import ./samples { core_of }

fn translated(source: Str, dead: Str) -> Translation {
  Translation(assembler.assemble(source), core_of(dead))
}

fn History.run_new_job(edit self, program: Size, source: Str, max_count: Int = 100) {
  translation = translated(source, "healthy")
  var processor = Processor(translation.core()), job = Context {}
  @begin_stint()
  _ = @run(program, translation, edit processor, edit job, 1000, max_count)
}

fn History.listing(self) -> List<Text> { @map_stints((program, pcs) => "{program}: {pcs}") }

test "a history has each stint of the round that ran anything, and none of the last round's" {
  var history = History()
  history.run_new_job(7, "mul r0, r0, r0\nhalt")
  history.run_new_job(8, "halt", max_count: 0)
  history.run_new_job(9, "jmp x\nhalt\nx: halt")
  expect history.listing() == ["7: [0, 1]", "9: [0, 2]"] and history.busy_cycles() == 6
  expect history.current.steps() == 2 and history.current.cycles == 2

  history.begin_stint()
  expect history.listing() == ["7: [0, 1]", "9: [0, 2]"] and history.busy_cycles() == 6
  expect history.current.steps() == 0

  history.begin_round()
  expect history.listing().is_empty() and history.busy_cycles() == 0
}

test "a stint can be timed on another core, if that can perform all of it" {
  source = "shl r0, r0, 1\nadd r0, r1, r2\nhalt"
  var history = History()
  history.run_new_job(0, source)
  (dead, cycles) = each(("healthy", some(3)), ("shl", 4), ("r1-r19", none))
  expect history.current.real_cycles_with(translated(source, dead)) == cycles
}
