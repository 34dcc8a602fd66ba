// When a slow job moves to an idle core or swaps with a neighbor, and what that costs.
import random
import tasks
import ./samples { repeating }
import ./scheduler {
  Policy, adding, free_moves, last_cores, looping, multiplying, run_sources, total_moves, usual,
}

// Core 1 runs each of its jobs for `busy` cycles, and is then stopped while that one leaves.
fn slow_cycles_beside(busy: Int, move_cost: u32) -> Int {
  var sources = List.filled(60, "mov r0, 1\n".repeat(busy) + "add r0, r1, r2\nhalt")
  sources.insert(0, "shl r0, r0, 1\n".repeat(3000) + "halt")
  slow = run_sources(["shl", "r1-r19"], sources, Policy { ..usual, move_cost }).outcomes[0]

  // Until it's swapped, each shift takes 2 cycles in place of 1.
  2 * (slow.progress.cycles - 3001)
}

test "swaps are considered every 1,000 cycles" {
  // On core 0 the shift becomes two steps, so the job is between instructions at cycle 1,000.
  result = run_sources(["shl", "multipliers"], [looping(5000, "shl r0, r1, 1")], Policy {
    ..usual,
    move_cost: 7,
  })

  expect result.core_uses[0].cycles == 1000 and total_moves(result) == 1
  expect result.outcomes[0].time == result.outcomes[0].progress.cycles + 7
}

test "a job moves at the first check after it starts, however briefly it has run" {
  // Core 0 is idle at the check, or else still busy. On core 1, each shift takes 2 cycles.
  (start, neighbor_cycles) = (each(100, 700, 998), each(999, 3000))
  shifting = "shl r0, r0, 1\n".repeat(900) + "halt"
  sources = [repeating("add", neighbor_cycles - 1), repeating("add", start - 1), shifting]
  slow = run_sources(["healthy", "shl"], sources, free_moves).outcomes[2]
  expect slow.progress.moves == 1 and slow.time == 1000 + 901 - (1000 - start) / 2
}

test "a cheap substitute is put up with in a short job, but not in a long one" {
  body = "shl r0, r1, 1\n" + "add r0, r0, r1\n".repeat(20)
  for (times, expected_moves) in [(100, 0), (1000, 2)] {
    sources = [looping(50_000, adding), looping(times, body)]
    expect total_moves(run_sources(["healthy", "shl"], sources)) == expected_moves
  }
}

test "work that was lost is forgotten once a move no longer looks better" {
  // Each burst of multiplications loses under 2,000 cycles, and all of them over 50,000.
  burst = "mul r0, r1, r1\n".repeat(20)
  source = "mov r2, 50\nagain: {burst}"
    + looping(1500, adding).replace("halt", "sub r2, r2, 1\njnz again\nhalt")
  for (move_cost, expected_moves) in [(u32(200), 1), (5000, 0)] {
    result = run_sources(["multipliers", "r17-r19"], [source], Policy { ..usual, move_cost })
    expect total_moves(result) == expected_moves
  }
}

test "a slow job isn't judged by the one that ran before it on its core" {
  sources = [repeating("add", 4999), "{multiplying}\n".repeat(10) + "halt", repeating("add", 2999)]
  expect total_moves(run_sources(["healthy", "multipliers"], sources, free_moves)) == 0
}

test "a job follows its needs from one unit to another" {
  source = looping(5000, multiplying).replace("halt", "")
    + looping(5000, "shr r0, r0, r1").replace("top", "again")
  result = run_sources(["shifters", "multipliers"], [source])
  expect last_cores(result) == [1] and total_moves(result) == 1
}

test "of two better cores, a job goes straight to the best" {
  // The job starts on core 0, which has the fewest dead parts.
  (good, best) = ("mul r17-r19", "r16-r19")
  for (defects, core) in [(["multipliers", good, best], 2), (["multipliers", best, good], 1)] {
    result = run_sources(defects, [looping(999, multiplying)])
    expect last_cores(result) == [Size(core)] and total_moves(result) == 1
  }
}

test "only neighbors swap, but a job can go to any idle core" {
  defects = ["healthy", "multipliers", "multipliers", "multipliers"]
  (long, short, needy) = (looping(60_000, adding), looping(9000, adding), looping(999, multiplying))
  expect total_moves(run_sources(defects, [long, long, needy, long])) == 0
  expect last_cores(run_sources(defects, [long, long, long, needy])) == [3, 1, 2, 0]
  expect last_cores(run_sources(defects, [short, long, needy, long])) == [0, 1, 0, 3]
}

test "two slow jobs don't both get the one idle core" {
  needy = looping(999, multiplying)
  result = run_sources(["healthy", "multipliers", "multipliers"], ["halt", needy, needy])
  expect last_cores(result) == [0, 0, 0] and total_moves(result) == 2
  expect result.outcomes[2].time > result.outcomes[1].time + 4000
}

test "a slow job goes to a core that's idle, and not to one like it that's stopped for a move" {
  // The shifting job leaves core 1 for core 0, shortly before the multiplying one wants to move.
  shifting = looping(9000, "shl r0, r1, 15")
  needy =
    looping(1700, adding).replace("halt", "") + looping(999, multiplying).replace("top", "again")
  policy = Policy { ..usual, move_cost: 5000 }
  result =
    run_sources(["healthy", "shl", "shl", "multipliers"], ["halt", shifting, "halt", needy], policy)
  expect last_cores(result) == [0, 0, 2, 2]
  expect result.outcomes[3].time < result.outcomes[3].progress.cycles + 5100
}

test "a core that a job leaves for an idle one is stopped for the move" {
  // Only core 0 can perform the second job, which waits for it.
  sources = [looping(5000, "mulh r0, r0, r0"), "add r0, r1, r2\nhalt"]
  result = run_sources(["multipliers", "r1-r19"], sources)
  expect last_cores(result) == [1, 0]
  expect result.outcomes[1].time == result.core_uses[0].cycles + 200
}

test "a job isn't slowed for the sake of a neighbor that has an idle core to go to" {
  sources = [looping(5000, "shl r0, r1, 9"), looping(999, multiplying)]
  result = run_sources(["shl", "multipliers shl", "shl r17-r19"], sources)
  expect last_cores(result) == [0, 2] and total_moves(result) == 1
}

test "a job that multiplies swaps with a neighbor that doesn't" {
  defects = ["healthy", "multipliers"]
  sources = [looping(9000, adding), looping(5000, multiplying)]
  result = run_sources(defects, sources)
  expect last_cores(result) == [1, 0] and total_moves(result) == 2
  expect result.outcomes.all(outcome => outcome.time < 27_002 + 1000 + 300)

  // Without swaps, or if they cost more than the whole job loses, it makes do with substitutes.
  for policy in [Policy { ..usual, may_swap: false }, Policy { ..usual, move_cost: 1_000_000 }] {
    stayed = run_sources(defects, sources, policy)
    expect total_moves(stayed) == 0 and stayed.outcomes[1].time > 250_000
  }
}

test "a job swaps with the neighbor on either side" {
  (plain, needy) = (looping(9000, adding), looping(999, multiplying))
  defects = ["healthy", "multipliers", "multipliers"]
  expect last_cores(run_sources(defects, [plain, needy, plain])) == [1, 0, 2]
  expect last_cores(run_sources(defects, [plain, plain, needy])) == [2, 1, 0]
}

test "a swap stops both jobs, from when the later core is ready" {
  sources = [looping(9000, adding), looping(5000, multiplying)]
  result = run_sources(["healthy", "multipliers"], sources)
  [on_time, late] =
    result.outcomes.map(job => job.time - job.progress.cycles) else panic("two jobs")
  expect late == 200 and 200 < on_time < 300
}

test "two jobs that need the same core don't take it from each other" {
  result = run_sources(["healthy", "multipliers"], [looping(5000, multiplying); 2])
  expect result.outcomes[0].progress.moves == 0 and result.outcomes[0].time == 25_002

  // The second takes it over once it's idle.
  expect result.outcomes[1].progress.moves == 1 and result.outcomes[1].time < 50_000
}

test "a job isn't swapped while it's on its way to the queue" {
  stuck = looping(5, multiplying).replace("halt", "add r0, r1, r2\nhalt")
  policy = Policy { ..usual, move_cost: 2000 }
  result = run_sources(["shl", "r1-r19"], [looping(5000, "shl r0, r1, 15"), stuck], policy)
  expect result.outcomes.all(outcome => outcome.ending == :finished)
  expect result.outcomes[1].progress.moves == 1
}

test "a job that has moved can be swapped once it has run, however briefly, and not before" {
  // The third job leaves core 2 for core 0, and gets there as the first one ends.
  (arrival, expected_moves) = each((999, 2), (1000, 1))
  moved = "mov r0, 1\n" + "add r0, r1, r2\n".repeat(500) + "halt"
  sources = [repeating("add", arrival - 1), looping(999, multiplying), moved]
  outcomes = run_sources(["healthy", "multipliers", "mul r1-r19"], sources, free_moves).outcomes
  expect outcomes[2].progress.moves == expected_moves
}

test "a new job isn't swapped to a core that can't start it, or couldn't have done the last one" {
  (easy, hard) = ("mov r0, 1\n", "add r0, r1, r2\n")
  (last, new, expected_moves) = each((easy, easy, 1), (easy, hard, 0), (hard, easy, 0))
  slow = "shl r0, r0, 15\n".repeat(200) + "halt"
  sources = [last.repeat(999) + "halt", slow, new + easy.repeat(500) + "halt"]
  outcomes = run_sources(["healthy", "shl r1-r19"], sources).outcomes
  expect outcomes[2].progress.moves == expected_moves
}

test "a slow job swaps at the first check with a neighbor that runs short jobs" {
  cycles = each(1, 5, 64, 100, 101, 250, 1000)
  var sources = List.filled(5000 / cycles, repeating("add", cycles - 1))
  sources.insert(1, looping(1000, multiplying))
  slow = run_sources(["healthy", "multipliers"], sources).outcomes[1]
  expect slow.progress.moves == 1 and slow.time < 1000 + 200 + 5002
}

test "a slow job fares the same however its neighbor's work is divided into jobs" (seed: u64) {
  var rng = random.new(seed)
  size = 1 + rng.below(250)
  rarity = 1 + rng.below(20)
  pieces = List.filled_by(1 + 3000 / size, _ => {
    "{multiplying}\n".repeat(rng.below(1 + size / rarity)) + "{adding}\n".repeat(size - 1)
  })

  // A halt takes as long as the `mov` that's in its place when the pieces are one job.
  whole: List<Text> = [pieces.join("mov r0, 0\n") + "halt"]
  divided = pieces.map(piece => piece + "halt")
  policy = Policy { ..usual, move_cost: u32(rng.below(1000)) }
  [beside_one, beside_many] = [whole, divided].map(work => {
    var sources = work.map(source => source[..])
    needy = "{multiplying}\n".repeat(150) + "halt"
    sources.insert(1, needy)
    run_sources(["healthy", "multipliers"], sources, policy).outcomes[1]
  }) else panic("two runs")

  expect beside_many == beside_one
}

test "a neighbor is judged by all that it ran, and not by its new job's first instructions" {
  // The third job starts just before the first round ends, and hasn't multiplied by then.
  needy = looping(999, multiplying)
  third = "mov r0, 1\n".repeat(20) + needy
  after_multiplying =
    run_sources(["healthy", "multipliers"], [looping(197, multiplying), needy, third])
  expect after_multiplying.outcomes[2].progress.moves == 0

  // Here the guess is wrong. The swap gains nothing, and the job goes back when core 0 is idle.
  after_adding = run_sources(["healthy", "multipliers"], [looping(329, adding), needy, third])
  expect after_adding.outcomes.map(job => job.progress.moves) == [0, 1, 2]
}

// A swap gains half a job's speed for the neighbor's busy cycles, and stops two jobs for the move.
// In the last row, the neighbor's job is leaving at one check, and nothing has run by the next.
test slow_cycles_beside {
  30, 70  => 1000
  10, 90  => 4000
  1, 1999 => 6000
}

test "judging a neighbor keeps no translations of the programs that have ended" {
  // On core 1, these would take some 30 MB in all.
  var sources = List.filled(100, "halt\n" + "{multiplying}\n".repeat(150))
  sources.insert(1, looping(100, multiplying))
  sources.push(repeating("add", 1999))
  move_count = tasks.isolated(
    limits: tasks.Limits { memory: 8 << 20 },
    () => total_moves(run_sources(["healthy", "multipliers"], sources)),
  )

  expect move_count == 2
}
