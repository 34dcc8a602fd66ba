import random
import tasks
import ./assembler
import ./model { Model }
import ./samples { chip_of, core_of, repeating }
import ./timetable
import ./translation { Translation }

const usual = Policy { move_cost: 200, max_steps: 1_000_000, may_swap: true }

fn run_sources(defects: [Str], sources: [Str], policy: Policy = usual) -> Run {
  cores = chip_of(defects)
  run(
    cores,
    Workload { programs: sources.map(source => assembler.assemble(source)), copies: 1 },
    policy,
  )
}

// Repeats the body, which takes 2 more cycles each time around, and 2 more in all.
fn looping(times: Int, body: Str) -> Text {
  "mov r1, {times}\ntop: {body}\nsub r1, r1, 1\njnz top\nhalt"
}

test "the core that's free first takes the next job, and the healthier one in a tie" {
  sources = [looping(1000, "mov r0, 1"), looping(10, "mov r0, 2"), looping(10, "mov r0, 3")]
  outcomes = run_sources(["shl", "healthy"], sources).outcomes
  expect outcomes.map(outcome => outcome.time) == [3002, 32, 64]
  expect outcomes.map(outcome => outcome.progress.last_core) == [1, 0, 0]
}

test "each way of ending" {
  sources = ["mov r0, 1\nmov r0, 2\nhalt", "mov r0, 1", "", "x: jmp x", "mov r0, 1\nadd r0, r1, r2"]
  outcomes = run_sources(["r1-r19"], sources, Policy { ..usual, max_steps: 3 }).outcomes
  expect outcomes.map(outcome => outcome.ending)
    == [:finished, :ran_off_end, :ran_off_end, :out_of_steps, :impossible]
  expect outcomes.map(outcome => outcome.progress.steps) == [3, 1, 0, 3, 1]
}

test "each job has all of --max-steps, whatever its core ran before it" {
  max_steps = each(10, Int.max_value())
  outcomes =
    run_sources(["healthy"], [repeating("add", 9); 3], Policy { ..usual, max_steps }).outcomes
  expect outcomes.all(outcome => outcome.ending == :finished)
}

test "a job that no one core can finish is passed between them" {
  source = "mov r0, 300\nmul r0, r0, r0\nmulh r0, r0, r0\nmul r0, r0, r0\nhalt"
  [outcome] = run_sources(["mulh r1-r19", "mul r1-r19"], [source]).outcomes else panic("one job")
  expect outcome.ending == :finished and outcome.progress.moves == 2
  expect outcome.state.registers[0] == (24464 * 24464 / 65536).pow(2) % 65536
}

test "a job that's passed back and forth takes no more memory as it goes on" {
  source = "x: mul r0, r0, r0\nmulh r0, r0, r0\njmp x"
  policy = Policy { ..usual, max_steps: 90_000 }
  move_count = tasks.isolated(
    limits: tasks.Limits { memory: 1 << 20 },
    () => moves(run_sources(["mulh r1-r19", "mul r1-r19"], [source], policy)),
  )

  expect move_count == 59_999
}

// Core 1 starts most of these jobs, which then wait for core 0 with all that they've stored.
fn expect_small_while_waiting(stores: Str) {
  program = assembler.assemble(stores + "add r0, r1, r2\n".repeat(50) + "halt")
  cores = chip_of(["healthy", "r1-r19"])
  move_count = tasks.isolated(
    limits: tasks.Limits { memory: 2 << 20 },
    () => moves(run(cores, Workload { programs: [program], copies: 300 }, free_moves)),
  )

  expect move_count > 200
}

test "jobs that have stored a word at the top of memory take as little room as at the bottom" {
  expect_small_while_waiting("store r0, {each(0, 65535)}\n")
}

test "jobs that have stored a few words take little room, wherever those are" (seed: u64) {
  var rng = random.new(seed)
  stores = List.filled_by(1 + rng.below(8), _ => "store r0, {model.random_word(edit rng)}\n")
  expect_small_while_waiting("mov r0, 7\n" + stores.join(""))
}

test "a job waits for a busy core that can perform it, and isn't called impossible" {
  sources = [looping(5000, "mov r0, 1"), "mov r0, 1\nadd r0, r0, r1\nhalt"]
  outcomes = run_sources(["r0-r19", "r1-r19", "r0-r19", "healthy"], sources).outcomes
  expect outcomes[1].ending == :finished and outcomes[1].time == outcomes[0].time + 2
  expect outcomes[1].progress.first_core == 1 and outcomes[1].progress.last_core == 3
}

test "one register and an adder are enough to multiply by a constant" {
  sources = ["mov r0, 999\nmulh r0, r0, 256\nhalt", "mov r0, 999\nmul r0, r0, 3\nhalt"]
  outcomes = run_sources(["multipliers shifters r1-r19"], sources).outcomes
  expect outcomes.map(outcome => outcome.ending) == [:finished, :finished]
  expect outcomes.map(outcome => outcome.state.registers[0]) == [3, 2997]
}

test "an instruction that's never reached doesn't make a job impossible" {
  outcomes = run_sources(["r0-r19"], ["jmp end\nadd r0, r1, r2\nend: halt"]).outcomes
  expect outcomes[0].ending == :finished
}

const multiplying = "mul r0, r1, r1"
const adding = "add r0, r1, r1"

fn last_cores(result: Run) -> List<Size?> { result.outcomes.map(job => job.progress.last_core) }
fn moves(result: Run) -> Int { result.outcomes.sum(job => job.progress.moves) }

test "a job that multiplies swaps with a neighbor that doesn't" {
  defects = ["healthy", "multipliers"]
  sources = [looping(9000, adding), looping(5000, multiplying)]
  result = run_sources(defects, sources)
  expect last_cores(result) == [1, 0] and moves(result) == 2
  expect result.outcomes.all(outcome => outcome.time < 27_002 + 1000 + 300)

  // Without swaps, or if they cost more than the whole job loses, it makes do with substitutes.
  for policy in [Policy { ..usual, may_swap: false }, Policy { ..usual, move_cost: 1_000_000 }] {
    stayed = run_sources(defects, sources, policy)
    expect moves(stayed) == 0 and stayed.outcomes[1].time > 250_000
  }
}

test "a slow job swaps at the first check with a neighbor that runs short jobs" {
  cycles = each(1, 5, 64, 100, 101, 250, 1000)
  var sources = List.filled(5000 / cycles, repeating("add", cycles - 1))
  sources.insert(1, looping(1000, multiplying))
  slow = run_sources(["healthy", "multipliers"], sources).outcomes[1]
  expect slow.progress.moves == 1 and slow.time < 1000 + 200 + 5002
}

test "a slow job fares the same however its neighbor's work is divided into jobs" (seed: u64) {
  var rng = random.new(seed)
  size = 1 + rng.below(250)
  rarity = 1 + rng.below(20)
  pieces = List.filled_by(1 + 3000 / size, _ => {
    "{multiplying}\n".repeat(rng.below(1 + size / rarity)) + "{adding}\n".repeat(size - 1)
  })

  // A halt takes as long as the `mov` that's in its place when the pieces are one job.
  whole: List<Text> = [pieces.join("mov r0, 0\n") + "halt"]
  divided = pieces.map(piece => piece + "halt")
  policy = Policy { ..usual, move_cost: u32(rng.below(1000)) }
  [beside_one, beside_many] = [whole, divided].map(work => {
    var sources = work.map(source => source[..])
    needy = "{multiplying}\n".repeat(150) + "halt"
    sources.insert(1, needy)
    run_sources(["healthy", "multipliers"], sources, policy).outcomes[1]
  }) else panic("two runs")

  expect beside_many == beside_one
}

test "judging a neighbor keeps no translations of the programs that have ended" {
  // On core 1, these would take some 30 MB in all.
  var sources = List.filled(100, "halt\n" + "{multiplying}\n".repeat(150))
  sources.insert(1, looping(100, multiplying))
  sources.push(repeating("add", 1999))
  move_count = tasks.isolated(
    limits: tasks.Limits { memory: 8 << 20 },
    () => moves(run_sources(["healthy", "multipliers"], sources)),
  )

  expect move_count == 2
}

test "a cheap substitute is put up with in a short job, but not in a long one" {
  body = "shl r0, r1, 1\n" + "add r0, r0, r1\n".repeat(20)
  for (times, expected_moves) in [(100, 0), (1000, 2)] {
    sources = [looping(50_000, adding), looping(times, body)]
    expect moves(run_sources(["healthy", "shl"], sources)) == expected_moves
  }
}

test "two jobs that need the same core don't take it from each other" {
  result = run_sources(["healthy", "multipliers"], [looping(5000, multiplying); 2])
  expect result.outcomes[0].progress.moves == 0 and result.outcomes[0].time == 25_002

  // The second takes it over once it's idle.
  expect result.outcomes[1].progress.moves == 1 and result.outcomes[1].time < 50_000
}

test "only neighbors swap, but a job can go to any idle core" {
  defects = ["healthy", "multipliers", "multipliers", "multipliers"]
  (long, short, needy) = (looping(60_000, adding), looping(9000, adding), looping(999, multiplying))
  expect moves(run_sources(defects, [long, long, needy, long])) == 0
  expect last_cores(run_sources(defects, [long, long, long, needy])) == [3, 1, 2, 0]
  expect last_cores(run_sources(defects, [short, long, needy, long])) == [0, 1, 0, 3]
}

test "two slow jobs don't both get the one idle core" {
  needy = looping(999, multiplying)
  result = run_sources(["healthy", "multipliers", "multipliers"], ["halt", needy, needy])
  expect last_cores(result) == [0, 0, 0] and moves(result) == 2
  expect result.outcomes[2].time > result.outcomes[1].time + 4000
}

test "a job follows its needs from one unit to another" {
  source = looping(5000, multiplying).replace("halt", "")
    + looping(5000, "shr r0, r0, r1").replace("top", "again")
  result = run_sources(["shifters", "multipliers"], [source])
  expect last_cores(result) == [1] and moves(result) == 1
}

test "a value in memory costs 2 cycles for each read or write" {
  [outcome] = run_sources(["r2-r19"], ["add r0, r1, r2\nhalt"]).outcomes else panic("one job")
  expect outcome.progress.cycles == 2 + 2 + 1 + 2 + 1
}

test "swaps are considered every 1,000 cycles" {
  // On core 0 the shift becomes two steps, so the job is between instructions at cycle 1,000.
  result = run_sources(["shl", "multipliers"], [looping(5000, "shl r0, r1, 1")], Policy {
    ..usual,
    move_cost: 7,
  })

  expect result.core_uses[0].cycles == 1000 and moves(result) == 1
  expect result.outcomes[0].time == result.outcomes[0].progress.cycles + 7
}

test "a core that a job leaves for an idle one is stopped for the move" {
  // Only core 0 can perform the second job, which waits for it.
  sources = [looping(5000, "mulh r0, r0, r0"), "add r0, r1, r2\nhalt"]
  result = run_sources(["multipliers", "r1-r19"], sources)
  expect last_cores(result) == [1, 0]
  expect result.outcomes[1].time == result.core_uses[0].cycles + 200
}

test "a core that a job leaves for the queue is stopped for the move" {
  sources = [looping(5000, "mov r0, 1"), "mov r0, 1\nadd r0, r1, r2\nhalt", "halt"]
  result = run_sources(["healthy", "r1-r19"], sources)
  expect last_cores(result) == [0, 0, 1]
  expect result.outcomes[2].time == result.core_uses[1].cycles + 200
}

test "a core that's stopped for a move doesn't take a job ahead of one that's free sooner" {
  sources = [looping(1000, "mov r0, 1"), "mov r0, 1\nadd r0, r1, r2\nhalt", "halt"]
  result = run_sources(["healthy", "r1-r19"], sources, Policy { ..usual, move_cost: 100_000 })
  expect result.outcomes.map(outcome => outcome.time) == [3002, 100_003, 3003]
}

test "a slow job goes to a core that's idle, and not to one like it that's stopped for a move" {
  // The shifting job leaves core 1 for core 0, shortly before the multiplying one wants to move.
  shifting = looping(9000, "shl r0, r1, 15")
  needy =
    looping(1700, adding).replace("halt", "") + looping(999, multiplying).replace("top", "again")
  policy = Policy { ..usual, move_cost: 5000 }
  result =
    run_sources(["healthy", "shl", "shl", "multipliers"], ["halt", shifting, "halt", needy], policy)
  expect last_cores(result) == [0, 0, 2, 2]
  expect result.outcomes[3].time < result.outcomes[3].progress.cycles + 5100
}

test "jobs join the queue in the order in which they leave their cores" {
  // Both need core 0, and the one on core 2 finds that out first.
  rest = "add r0, r1, r2\nhalt"
  sources = ["halt", "mov r1, 0\n".repeat(50) + rest, "jmp x\nx: {rest}"]
  result = run_sources(["healthy", "r1-r19", "r1-r19"], sources)
  expect result.outcomes[2].time == 1 + 200 + 2
}

test "a swap stops both jobs, from when the later core is ready" {
  sources = [looping(9000, adding), looping(5000, multiplying)]
  result = run_sources(["healthy", "multipliers"], sources)
  [on_time, late] =
    result.outcomes.map(job => job.time - job.progress.cycles) else panic("two jobs")
  expect late == 200 and 200 < on_time < 300
}

test "a job swaps with the neighbor on either side" {
  (plain, needy) = (looping(9000, adding), looping(999, multiplying))
  defects = ["healthy", "multipliers", "multipliers"]
  expect last_cores(run_sources(defects, [plain, needy, plain])) == [1, 0, 2]
  expect last_cores(run_sources(defects, [plain, plain, needy])) == [2, 1, 0]
}

test "of two better cores, a job goes straight to the best" {
  // The job starts on core 0, which has the fewest dead parts.
  (good, best) = ("mul r17-r19", "r16-r19")
  for (defects, core) in [(["multipliers", good, best], 2), (["multipliers", best, good], 1)] {
    result = run_sources(defects, [looping(999, multiplying)])
    expect last_cores(result) == [Size(core)] and moves(result) == 1
  }
}

test "a neighbor is judged by all that it ran, and not by its new job's first instructions" {
  // The third job starts just before the first round ends, and hasn't multiplied by then.
  needy = looping(999, multiplying)
  third = "mov r0, 1\n".repeat(20) + needy
  after_multiplying =
    run_sources(["healthy", "multipliers"], [looping(197, multiplying), needy, third])
  expect after_multiplying.outcomes[2].progress.moves == 0

  // Here the guess is wrong. The swap gains nothing, and the job goes back when core 0 is idle.
  after_adding = run_sources(["healthy", "multipliers"], [looping(329, adding), needy, third])
  expect after_adding.outcomes.map(job => job.progress.moves) == [0, 1, 2]
}

test "a job isn't slowed for the sake of a neighbor that has an idle core to go to" {
  sources = [looping(5000, "shl r0, r1, 9"), looping(999, multiplying)]
  result = run_sources(["shl", "multipliers shl", "shl r17-r19"], sources)
  expect last_cores(result) == [0, 2] and moves(result) == 1
}

test "a job isn't swapped while it's on its way to the queue" {
  stuck = looping(5, multiplying).replace("halt", "add r0, r1, r2\nhalt")
  policy = Policy { ..usual, move_cost: 2000 }
  result = run_sources(["shl", "r1-r19"], [looping(5000, "shl r0, r1, 15"), stuck], policy)
  expect result.outcomes.all(outcome => outcome.ending == :finished)
  expect result.outcomes[1].progress.moves == 1
}

test "a core that's free just as a round ends takes the waiting job, and not a slow one" {
  needy = looping(999, multiplying)
  sources = ["{multiplying}\n".repeat(333) + "halt", needy, needy]
  waiting = run_sources(["healthy", "multipliers"], sources).outcomes[2]
  expect waiting.progress.first_core == 0 and waiting.time == 1000 + 4997
}

const free_moves = Policy { ..usual, move_cost: 0 }

test "a job moves at the first check after it starts, however briefly it has run" {
  // Core 0 is idle at the check, or else still busy. On core 1, each shift takes 2 cycles.
  (start, neighbor_cycles) = (each(100, 700, 998), each(999, 3000))
  shifting = "shl r0, r0, 1\n".repeat(900) + "halt"
  sources = [repeating("add", neighbor_cycles - 1), repeating("add", start - 1), shifting]
  slow = run_sources(["healthy", "shl"], sources, free_moves).outcomes[2]
  expect slow.progress.moves == 1 and slow.time == 1000 + 901 - (1000 - start) / 2
}

test "a job that has moved can be swapped once it has run, however briefly, and not before" {
  // The third job leaves core 2 for core 0, and gets there as the first one ends.
  (arrival, expected_moves) = each((999, 2), (1000, 1))
  moved = "mov r0, 1\n" + "add r0, r1, r2\n".repeat(500) + "halt"
  sources = [repeating("add", arrival - 1), looping(999, multiplying), moved]
  outcomes = run_sources(["healthy", "multipliers", "mul r1-r19"], sources, free_moves).outcomes
  expect outcomes[2].progress.moves == expected_moves
}

test "a new job isn't swapped to a core that can't start it, or couldn't have done the last one" {
  (easy, hard) = ("mov r0, 1\n", "add r0, r1, r2\n")
  (last, new, expected_moves) = each((easy, easy, 1), (easy, hard, 0), (hard, easy, 0))
  slow = "shl r0, r0, 15\n".repeat(200) + "halt"
  sources = [last.repeat(999) + "halt", slow, new + easy.repeat(500) + "halt"]
  outcomes = run_sources(["healthy", "shl r1-r19"], sources).outcomes
  expect outcomes[2].progress.moves == expected_moves
}

// Core 1 runs each of its jobs for `busy` cycles, and is then stopped while that one leaves.
fn slow_cycles_beside(busy: Int, move_cost: u32) -> Int {
  var sources = List.filled(60, "mov r0, 1\n".repeat(busy) + "add r0, r1, r2\nhalt")
  sources.insert(0, "shl r0, r0, 1\n".repeat(3000) + "halt")
  slow = run_sources(["shl", "r1-r19"], sources, Policy { ..usual, move_cost }).outcomes[0]

  // Until it's swapped, each shift takes 2 cycles in place of 1.
  2 * (slow.progress.cycles - 3001)
}

// A swap gains half a job's speed for the neighbor's busy cycles, and stops two jobs for the move.
// In the last row, the neighbor's job is leaving at one check, and nothing has run by the next.
test slow_cycles_beside {
  30, 70  => 1000
  10, 90  => 4000
  1, 1999 => 6000
}

test "a slow job isn't judged by the one that ran before it on its core" {
  sources = [repeating("add", 4999), "{multiplying}\n".repeat(10) + "halt", repeating("add", 2999)]
  expect moves(run_sources(["healthy", "multipliers"], sources, free_moves)) == 0
}

test "work that was lost is forgotten once a move no longer looks better" {
  // Each burst of multiplications loses under 2,000 cycles, and all of them over 50,000.
  burst = "mul r0, r1, r1\n".repeat(20)
  source = "mov r2, 50\nagain: {burst}"
    + looping(1500, adding).replace("halt", "sub r2, r2, 1\njnz again\nhalt")
  for (move_cost, expected_moves) in [(u32(200), 1), (5000, 0)] {
    result = run_sources(["multipliers", "r17-r19"], [source], Policy { ..usual, move_cost })
    expect moves(result) == expected_moves
  }
}

test "a job that can't go on ends where it stopped, with no move charged" {
  outcomes = run_sources(["healthy"], ["mov r0, 1\nmov r0, 2", "halt"]).outcomes
  expect outcomes.map(outcome => outcome.time) == [2, 3]
}

test "on any chip, every job ends as it does on the model, or is truly impossible" (seed: u64) {
  var rng = random.new(seed)
  cores = List.filled_by(1 + rng.below(5), _ => model.random_core(edit rng))
  var programs = List.filled_by(1 + rng.below(4), _ => model.random_program(edit rng))

  // Most random programs end within a round, so one is made to go on long enough to be swapped.
  programs[0][programs[0].size - 1] = Instruction { op: :jmp }
  policy = Policy { ..usual, move_cost: u32([0, 5, 200, 5000][rng.below(4)]), max_steps: 1200 }
  result = run(cores, Workload { programs, copies: 2 }, policy)
  expect result.outcomes.size == 2 * programs.size
  expect result.core_uses.sum(use => use.steps) == result.outcomes.sum(job => job.progress.steps)

  last_time = result.outcomes.map(outcome => outcome.time).max() else 0
  expect result.core_uses.all(use => use.cycles <= last_time)

  for id, outcome in result.outcomes {
    program = programs[id % programs.size]
    var expected = Model {}
    expected.run(program, if outcome.ending == :impossible { outcome.progress.steps } else { 1200 })
    expect outcome.progress.steps == expected.steps and outcome.state.pc == expected.pc
    expect outcome.state.registers == expected.registers and outcome.state.flags == expected.flags
    expect outcome.time >= outcome.progress.cycles + outcome.progress.moves * policy.move_cost
    expect (outcome.ending == :finished) == expected.has_halted
    expect (outcome.ending == :ran_off_end) == (expected.pc == program.size)
    if outcome.ending == :impossible {
      expect cores.all(core => core.working_register_count() < 2)
      expect cores.all(core => not Translation(program, core).can_perform(outcome.state.pc))
    }
  }
}

// Most of these have one register, and can perform only some of the next function's instructions.
fn choosy_core(edit rng: random.Rng) -> Core {
  var core = Core {}
  for edit is_dead in core.dead_units { is_dead = rng.below(2) == 0 }
  core.dead_registers[[0, 1, 1, 1, 2, 20][rng.below(6)]..].fill(true)
  core
}

fn restless_program(edit rng: random.Rng) -> List<Instruction> {
  lines = ["mul r0, r0, r0", "mulh r0, r0, r0", "add r0, r1, r2", "shr r0, r0, r1", "mov r0, 9"]
  var source = "top:\n"
  for _ in 0..1 + rng.below(6) {
    source.add("{lines[rng.below(lines.size)]}\n".repeat(1 + rng.below(2) * rng.below(20)))
  }

  assembler.assemble(source + ["halt", "jmp top", ""][rng.below(3)])
}

fn expect_timetable(cores: Chip, workload: Workload, policy: Policy) {
  result = run(cores, workload, policy)
  for id, route in timetable.routes(cores, workload, policy) {
    Outcome { time, progress, .. } = result.outcomes[id]
    expect (time, progress.moves) == (route.time, max(route.cores.size - 1, 0))
    expect (progress.first_core, progress.last_core) == (route.cores.first(), route.cores.last())
  }
}

test "without swaps, each job runs where and when it does on a model that has no rounds" (
  seed: u64,
) {
  var rng = random.new(seed)
  cores = List.filled_by(2 + rng.below(5), _ => choosy_core(edit rng))
  programs = List.filled_by(2 + rng.below(10), _ => restless_program(edit rng))
  move_cost = u32(each(0, 1, 200, 1000, 2500))
  policy = Policy { move_cost, max_steps: 1 + rng.below(100), may_swap: false }
  expect_timetable(cores, Workload { programs, copies: 1 }, policy)
}

// Each is a run or two of one instruction, and many take a number of cycles that divides a round.
fn mixed_program(edit rng: random.Rng) -> List<Instruction> {
  lines = ["mov r0, 9", "mov r0, 9", "add r0, r1, r2", "mul r0, r0, r0", "shr r0, r0, 3"]
  var source = ""
  for _ in 0..1 + rng.below(2) {
    length = [0, 4, 24, 49, 99, rng.below(100)][rng.below(6)]
    source.add("{lines[rng.below(lines.size)]}\n".repeat(length))
  }

  assembler.assemble("top:\n" + source + ["halt", "halt", "halt", "jmp top", ""][rng.below(5)])
}

test "with swaps, each job runs where and when it does on the model" (seed: u64) {
  var rng = random.new(seed)
  defects = ["healthy", "healthy", "multipliers", "multipliers", "shifters", "r2-r19", "r1-r19"]
  cores = List.filled_by(2 + rng.below(3), _ => { core_of(defects[rng.below(defects.size)]) })

  programs = List.filled_by(2 + rng.below(6), _ => mixed_program(edit rng))
  move_cost = u32([0, 0, 20, 100, 200, 1000][rng.below(6)])
  policy = Policy { move_cost, max_steps: 100 + rng.below(400), may_swap: true }
  expect_timetable(cores, Workload { programs, copies: 1 + rng.below(15) }, policy)
}

// A loop whose substitutes take more or less time as its values change. Those come from its
// registers, its flags and its memory.
fn valued_program(edit rng: random.Rng) -> List<Instruction> {
  lines = [
    "mul r0, r1, r2",
    "mulh r0, r2, r1",
    "mul r0, r1, 0x1234",
    "shl r0, r1, r2",
    "shr r0, r2, r1",
    "sar r0, r1, r2",
    "adc r1, r1, r2",
    "sbb r2, r2, r2",
    "load r1, 9",
    "load r2, r1",
    "load r2, 9\nadd r2, r2, 0x0777\nstore r2, 9",
    "store r2, r1",
    "jc top",
  ]

  var source = ""
  for register in 1..=2 {
    source.add("mov r{register}, {model.random_word(edit rng)}\n")
  }

  source.add("store r2, 9\ntop:\n")
  for _ in 0..2 + rng.below(8) { source.add("{lines[rng.below(lines.size)]}\n") }
  assembler.assemble(source + "jmp top")
}

fn core_with_substitutes(edit rng: random.Rng) -> Core {
  var core = Core {}
  for edit is_dead in core.dead_units { is_dead = rng.below(3) > 0 }
  core.dead_registers[[3, 5, 20, 20][rng.below(4)]..].fill(true)
  core
}

test "a job that moves to an idle core would have done its work sooner there" (seed: u64) {
  var rng = random.new(seed)
  for _ in 0..10 {
    cores = List.filled_by(2, _ => core_with_substitutes(edit rng))
    workload = Workload { programs: [valued_program(edit rng)], copies: 1 }
    result = run(cores, workload, Policy { ..free_moves, max_steps: 200 })
    left = result.outcomes[0].progress.first_core else panic("it has run")
    CoreUse { steps, cycles } = result.core_uses[left]

    // If it moved at the first check, all that it had done can be timed on the other core alone.
    if moves(result) == 1 and cycles < 2000 {
      there = run([cores[1 - left]], workload, Policy { ..usual, max_steps: steps })
      expect there.outcomes[0].time < cycles
    }
  }
}

test "when time depends on values, each job runs where and when it does on the model" (seed: u64) {
  var rng = random.new(seed)
  cores = List.filled_by(2 + rng.below(3), _ => core_with_substitutes(edit rng))
  programs = List.filled_by(1 + rng.below(cores.size + 1), _ => valued_program(edit rng))
  move_cost = u32([0, 0, 20, 200][rng.below(4)])
  policy = Policy { move_cost, max_steps: 100 + rng.below(600), may_swap: true }
  expect_timetable(cores, Workload { programs, copies: 1 }, policy)
}

fn allowing(max_dead: Size) -> Policy { Policy { ..usual, max_dead } }

fn steps_by_core(result: Run) -> List<Int> { result.core_uses.map(use => use.steps) }

test "a core takes no job from the queue if it has more dead parts than are allowed" {
  (max_dead, steps) = each((Size(2), [3, 0]), (3, [2, 1]))
  result = run_sources(["healthy", "multipliers mul r19"], ["halt"; 3], allowing(max_dead))
  expect steps_by_core(result) == steps[..]
}

test "a slow job doesn't move to an idle core that's set aside" {
  (max_dead, expected_moves) = each((Size(2), 0), (3, 1))
  result = run_sources(["multipliers", "r17-r19"], [looping(999, multiplying)], allowing(max_dead))
  expect moves(result) == expected_moves
}

test "the cores on either side of one that's set aside don't become neighbors" {
  sources = [looping(60_000, adding), looping(999, multiplying)]
  expect moves(run_sources(["healthy", "r9-r19", "multipliers", "r9-r19"], sources, allowing(2)))
    == 0
  expect moves(run_sources(["healthy", "multipliers", "r9-r19", "r9-r19"], sources, allowing(2)))
    == 2
}

test "a job waits for a busy core in use, though one that's set aside could take it" {
  // Core 1 has only one register, and core 2 has two.
  defects = ["healthy", "r1-r19", "multipliers r2-r19"]
  sources = [looping(5000, "mov r0, 1"), "mov r0, 1\nadd r0, r0, r1\nhalt"]
  result = run_sources(defects, sources, allowing(19))
  expect last_cores(result) == [0, 0] and steps_by_core(result)[2] == 0
}

test "a core that's set aside takes a job that would otherwise be impossible, and no other" {
  easy = "mov r0, 1\n".repeat(999) + "halt"
  sources = ["mov r0, 7\nadd r0, r0, r1\nhalt", easy, easy]
  result = run_sources(["r1-r19", "multipliers r2-r19"], sources, allowing(19))
  expect result.outcomes.all(outcome => outcome.ending == :finished)
  expect last_cores(result) == [1, 0, 0] and steps_by_core(result) == [2001, 2]
}

test "a core that's set aside doesn't swap the job that it had to take" {
  // Each job would be better off on the other's core, but only core 1 can start the first.
  defects = ["shl r1-r19", "multipliers shr r2-r19"]
  (needy, plain) = ("mul r0, r0, 12345\n", "shl r0, r0, 15\n")
  sources = ["add r0, r0, r1\n" + needy.repeat(300) + "halt", plain.repeat(600) + "halt"]
  expect last_cores(run_sources(defects, sources)) == [0, 1]

  // The first job leaves only when core 0 is idle.
  [first, second] = run_sources(defects, sources, allowing(20)).outcomes else panic("two jobs")
  expect second.progress.moves == 0
  expect first.progress.moves == 1 and first.progress.last_core == 0 and first.time > second.time
}

test "if every core is set aside, a job is still impossible only if none can perform it" {
  sources = ["mov r0, 1\nhalt", "add r0, r1, r2\nhalt"]
  (dead, second) = each(("r2-r19", Ending.finished), ("r1-r19", :impossible))
  outcomes = run_sources([dead, "r0-r19"], sources, allowing(0)).outcomes
  expect outcomes.map(outcome => outcome.ending) == [:finished, second]
}

test "with cores set aside, each job runs where and when it does on the model" (seed: u64) {
  var rng = random.new(seed)
  defects = ["healthy", "multipliers", "shr", "r17-r19", "r1-r19", "shr r1-r19", "mul shr r2-r19"]
  cores = List.filled_by(1 + rng.below(4), _ => {
    if rng.below(3) == 0 {
      choosy_core(edit rng)
    } else {
      core_of(defects[rng.below(defects.size)])
    }
  })

  // The limit is just at some core's count, or just below it.
  max_dead = Size(max(cores[rng.below(cores.size)].dead_part_count() - rng.below(2), 0))
  programs = List.filled_by(2 + rng.below(5), _ => mixed_program(edit rng))
  move_cost = u32([0, 0, 20, 200, 1000][rng.below(5)])
  policy = Policy {
    move_cost,
    max_steps: 100 + rng.below(400),
    may_swap: rng.below(4) > 0,
    max_dead,
  }

  expect_timetable(cores, Workload { programs, copies: 1 + rng.below(6) }, policy)
}
