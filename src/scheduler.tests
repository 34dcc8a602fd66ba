// The queue, how jobs end, and cores that are set aside. moves.tests and random_runs.tests have the
// rest of the scheduler's tests, and share the helpers here.
import random
import tasks
import ./assembler
import ./model
import ./samples { chip_of, repeating }

pub const usual = Policy { move_cost: 200, max_steps: 1_000_000, may_swap: true }
pub const free_moves = Policy { ..usual, move_cost: 0 }

pub const multiplying = "mul r0, r1, r1"
pub const adding = "add r0, r1, r1"

pub fn run_sources(defects: [Str], sources: [Str], policy: Policy = usual) -> Run {
  cores = chip_of(defects)
  run(
    cores,
    Workload { programs: sources.map(source => assembler.assemble(source)), copies: 1 },
    policy,
  )
}

// Repeats the body, which takes 2 more cycles each time around, and 2 more in all.
pub fn looping(times: Int, body: Str) -> Text {
  "mov r1, {times}\ntop: {body}\nsub r1, r1, 1\njnz top\nhalt"
}

pub fn last_cores(result: Run) -> List<Size?> { result.outcomes.map(job => job.progress.last_core) }
pub fn total_moves(result: Run) -> Int { result.outcomes.sum(job => job.progress.moves) }

fn allowing(max_dead: Size) -> Policy { Policy { ..usual, max_dead } }
fn steps_by_core(result: Run) -> List<Int> { result.core_uses.map(use => use.steps) }

// Core 1 starts most of these jobs, which then wait for core 0 with all that they've stored.
fn expect_small_while_waiting(stores: Str) {
  program = assembler.assemble(stores + "add r0, r1, r2\n".repeat(50) + "halt")
  cores = chip_of(["healthy", "r1-r19"])
  move_count = tasks.isolated(
    limits: tasks.Limits { memory: 2 << 20 },
    () => total_moves(run(cores, Workload { programs: [program], copies: 300 }, free_moves)),
  )

  expect move_count > 200
}

test "the core that's free first takes the next job, and the healthier one in a tie" {
  sources = [looping(1000, "mov r0, 1"), looping(10, "mov r0, 2"), looping(10, "mov r0, 3")]
  outcomes = run_sources(["shl", "healthy"], sources).outcomes
  expect outcomes.map(outcome => outcome.time) == [3002, 32, 64]
  expect outcomes.map(outcome => outcome.progress.last_core) == [1, 0, 0]
}

test "a core that's free just as a round ends takes the waiting job, and not a slow one" {
  needy = looping(999, multiplying)
  sources = ["{multiplying}\n".repeat(333) + "halt", needy, needy]
  waiting = run_sources(["healthy", "multipliers"], sources).outcomes[2]
  expect waiting.progress.first_core == 0 and waiting.time == 1000 + 4997
}

test "a job waits for a busy core that can perform it, and isn't called impossible" {
  sources = [looping(5000, "mov r0, 1"), "mov r0, 1\nadd r0, r0, r1\nhalt"]
  outcomes = run_sources(["r0-r19", "r1-r19", "r0-r19", "healthy"], sources).outcomes
  expect outcomes[1].ending == :finished and outcomes[1].time == outcomes[0].time + 2
  expect outcomes[1].progress.first_core == 1 and outcomes[1].progress.last_core == 3
}

test "a job that no one core can finish is passed between them" {
  source = "mov r0, 300\nmul r0, r0, r0\nmulh r0, r0, r0\nmul r0, r0, r0\nhalt"
  [outcome] = run_sources(["mulh r1-r19", "mul r1-r19"], [source]).outcomes else panic("one job")
  expect outcome.ending == :finished and outcome.progress.moves == 2
  expect outcome.state.registers[0] == (24464 * 24464 / 65536).pow(2) % 65536
}

test "jobs join the queue in the order in which they leave their cores" {
  // Both need core 0, and the one on core 2 finds that out first.
  rest = "add r0, r1, r2\nhalt"
  sources = ["halt", "mov r1, 0\n".repeat(50) + rest, "jmp x\nx: {rest}"]
  result = run_sources(["healthy", "r1-r19", "r1-r19"], sources)
  expect result.outcomes[2].time == 1 + 200 + 2
}

test "a core that a job leaves for the queue is stopped for the move" {
  sources = [looping(5000, "mov r0, 1"), "mov r0, 1\nadd r0, r1, r2\nhalt", "halt"]
  result = run_sources(["healthy", "r1-r19"], sources)
  expect last_cores(result) == [0, 0, 1]
  expect result.outcomes[2].time == result.core_uses[1].cycles + 200
}

test "a core that's stopped for a move doesn't take a job ahead of one that's free sooner" {
  sources = [looping(1000, "mov r0, 1"), "mov r0, 1\nadd r0, r1, r2\nhalt", "halt"]
  result = run_sources(["healthy", "r1-r19"], sources, Policy { ..usual, move_cost: 100_000 })
  expect result.outcomes.map(outcome => outcome.time) == [3002, 100_003, 3003]
}

test "each way of ending" {
  sources = ["mov r0, 1\nmov r0, 2\nhalt", "mov r0, 1", "", "x: jmp x", "mov r0, 1\nadd r0, r1, r2"]
  outcomes = run_sources(["r1-r19"], sources, Policy { ..usual, max_steps: 3 }).outcomes
  expect outcomes.map(outcome => outcome.ending)
    == [:finished, :ran_off_end, :ran_off_end, :out_of_steps, :impossible]
  expect outcomes.map(outcome => outcome.progress.steps) == [3, 1, 0, 3, 1]
}

test "each job has all of --max-steps, whatever its core ran before it" {
  max_steps = each(10, Int.max_value())
  outcomes =
    run_sources(["healthy"], [repeating("add", 9); 3], Policy { ..usual, max_steps }).outcomes
  expect outcomes.all(outcome => outcome.ending == :finished)
}

test "a job that can't go on ends where it stopped, with no move charged" {
  outcomes = run_sources(["healthy"], ["mov r0, 1\nmov r0, 2", "halt"]).outcomes
  expect outcomes.map(outcome => outcome.time) == [2, 3]
}

test "one register and an adder are enough to multiply by a constant" {
  sources = ["mov r0, 999\nmulh r0, r0, 256\nhalt", "mov r0, 999\nmul r0, r0, 3\nhalt"]
  outcomes = run_sources(["multipliers shifters r1-r19"], sources).outcomes
  expect outcomes.map(outcome => outcome.ending) == [:finished, :finished]
  expect outcomes.map(outcome => outcome.state.registers[0]) == [3, 2997]
}

test "an instruction that's never reached doesn't make a job impossible" {
  outcomes = run_sources(["r0-r19"], ["jmp end\nadd r0, r1, r2\nend: halt"]).outcomes
  expect outcomes[0].ending == :finished
}

test "a value in memory costs 2 cycles for each read or write" {
  [outcome] = run_sources(["r2-r19"], ["add r0, r1, r2\nhalt"]).outcomes else panic("one job")
  expect outcome.progress.cycles == 2 + 2 + 1 + 2 + 1
}

test "a job that's passed back and forth takes no more memory as it goes on" {
  source = "x: mul r0, r0, r0\nmulh r0, r0, r0\njmp x"
  policy = Policy { ..usual, max_steps: 90_000 }
  move_count = tasks.isolated(
    limits: tasks.Limits { memory: 1 << 20 },
    () => total_moves(run_sources(["mulh r1-r19", "mul r1-r19"], [source], policy)),
  )

  expect move_count == 59_999
}

test "jobs that have stored a word at the top of memory take as little room as at the bottom" {
  expect_small_while_waiting("store r0, {each(0, 65535)}\n")
}

test "jobs that have stored a few words take little room, wherever those are" (seed: u64) {
  var rng = random.new(seed)
  stores = List.filled_by(1 + rng.below(8), _ => "store r0, {model.random_word(edit rng)}\n")
  expect_small_while_waiting("mov r0, 7\n" + stores.join(""))
}

test "a core takes no job from the queue if it has more dead parts than are allowed" {
  (max_dead, steps) = each((Size(2), [3, 0]), (3, [2, 1]))
  result = run_sources(["healthy", "multipliers mul r19"], ["halt"; 3], allowing(max_dead))
  expect steps_by_core(result) == steps[..]
}

test "a slow job doesn't move to an idle core that's set aside" {
  (max_dead, expected_moves) = each((Size(2), 0), (3, 1))
  result = run_sources(["multipliers", "r17-r19"], [looping(999, multiplying)], allowing(max_dead))
  expect total_moves(result) == expected_moves
}

test "the cores on either side of one that's set aside don't become neighbors" {
  sources = [looping(60_000, adding), looping(999, multiplying)]
  expect total_moves(
    run_sources(["healthy", "r9-r19", "multipliers", "r9-r19"], sources, allowing(2))
  ) == 0
  expect total_moves(
    run_sources(["healthy", "multipliers", "r9-r19", "r9-r19"], sources, allowing(2))
  ) == 2
}

test "a job waits for a busy core in use, though one that's set aside could take it" {
  // Core 1 has only one register, and core 2 has two.
  defects = ["healthy", "r1-r19", "multipliers r2-r19"]
  sources = [looping(5000, "mov r0, 1"), "mov r0, 1\nadd r0, r0, r1\nhalt"]
  result = run_sources(defects, sources, allowing(19))
  expect last_cores(result) == [0, 0] and steps_by_core(result)[2] == 0
}

test "a core that's set aside takes a job that would otherwise be impossible, and no other" {
  easy = "mov r0, 1\n".repeat(999) + "halt"
  sources = ["mov r0, 7\nadd r0, r0, r1\nhalt", easy, easy]
  result = run_sources(["r1-r19", "multipliers r2-r19"], sources, allowing(19))
  expect result.outcomes.all(outcome => outcome.ending == :finished)
  expect last_cores(result) == [1, 0, 0] and steps_by_core(result) == [2001, 2]
}

test "a core that's set aside doesn't swap the job that it had to take" {
  // Each job would be better off on the other's core, but only core 1 can start the first.
  defects = ["shl r1-r19", "multipliers shr r2-r19"]
  (needy, plain) = ("mul r0, r0, 12345\n", "shl r0, r0, 15\n")
  sources = ["add r0, r0, r1\n" + needy.repeat(300) + "halt", plain.repeat(600) + "halt"]
  expect last_cores(run_sources(defects, sources)) == [0, 1]

  // The first job leaves only when core 0 is idle.
  [first, second] = run_sources(defects, sources, allowing(20)).outcomes else panic("two jobs")
  expect second.progress.moves == 0
  expect first.progress.moves == 1 and first.progress.last_core == 0 and first.time > second.time
}

test "if every core is set aside, a job is still impossible only if none can perform it" {
  sources = ["mov r0, 1\nhalt", "add r0, r1, r2\nhalt"]
  (dead, second) = each(("r2-r19", Ending.finished), ("r1-r19", :impossible))
  outcomes = run_sources([dead, "r0-r19"], sources, allowing(0)).outcomes
  expect outcomes.map(outcome => outcome.ending) == [:finished, second]
}
