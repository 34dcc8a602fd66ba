// Weighs staying on a core, with its substitutes, against moving.
//
// Nobody knows what a job will do next, so this is the rent-or-buy rule: a job moves once the work
// that it has lost by not moving is more than the move would cost.
import ./isa { Instruction }

// A speed is a job's work per cycle, where this is its speed on a healthy core.
pub const full_speed = 1 << 16

// What a job did on one core in the last round: each instruction that it ran, and how often.
pub type Profile { pub readonly program: Size, counts: List<(u32, Size)>, healthy_cycles: Int }

// `tally` is scratch space. It holds only zeros, before and after.
pub fn Profile.new(
  trace: [u32],
  program: Size,
  instructions: [Instruction],
  edit tally: List<Size>,
) -> Profile {
  require trace.size > 0

  if tally.size < instructions.size { tally.grow_to(instructions.size, 0) }
  var counts = List<(u32, Size)>(), healthy_cycles = 0
  for pc in trace {
    if tally[pc] == 0 { counts.push((pc, 0)) }
    tally[pc] += 1
  }

  for edit entry in counts {
    entry.1 = replace(edit tally[entry.0], 0)
    healthy_cycles += entry.1 * instructions[entry.0].op.cycles
  }

  Profile { program, counts, healthy_cycles }
}

// Returns none if a core with these costs for the program couldn't have done the same work.
pub fn Profile.cycles_with(self, costs: [u16?]) -> Int? {
  var cycles = 0
  for (pc, count) in @counts { cycles += count * (try costs[pc]) }
  cycles
}

pub fn Profile.speed_in(self, cycles: Int) -> Int { full_speed * @healthy_cycles / cycles }

// The speed of all this work on one core, or none if some of it can't be done there.
pub fn speed_of(work: [Profile], cycles_there: fn(Profile) -> Int?) -> Int? {
  require work.size > 0

  var cycles = 0
  for profile in work { cycles += try cycles_there(profile) }
  full_speed * work.sum(profile => profile.healthy_cycles) / cycles
}

// A move that a job could make. The speeds are totals over the one or two jobs that would move, and
// `cycles` is how much of the last round they'd have gained for.
pub data Offer { core: Size, speed_before: Int, speed_after: Int, cycles: Int }

pub fn Offer.gain(self) -> Int { @speed_after - @speed_before }

// Whether the work lost so far, as speed times cycles, is more than would be lost in moving.
fn Offer.is_worth_it(self, lost_work: Int, move_cost: u32) -> Bool {
  @gain() > 0 and lost_work > @speed_after * move_cost
}

// Counts the work that a job lost by staying for the last round, and returns the core that it
// should go to now. The count starts again whenever no move looks better.
pub fn weigh(best: Offer?, edit lost_work: Int, move_cost: u32) -> Size? {
  offer = best else {
    lost_work = 0
    return none
  }

  lost_work += offer.gain() * offer.cycles
  if offer.is_worth_it(lost_work, move_cost) { offer.core } else { none }
}
