import random
import ./model

test "the values that stay in memory are those named least often" (seed: u64) {
  var rng = random.new(seed), uses_of = [0; isa.register_numbers]
  for edit count in uses_of { count = rng.below(6) }
  core = model.random_core(edit rng)
  homes = RegisterMap(core, uses_of).homes

  var kept = List<Int>(), left_out = List<Int>()
  for register, count in uses_of {
    if homes[register] is not none { kept.push(count) } else if count > 0 { left_out.push(count) }
  }

  expect kept.all(count => left_out.all(other => other <= count))

  // Registers are set aside as shuttles only if some value has to do without.
  (named, working) = (uses_of.count(count => count > 0), core.working_register_count())
  expect kept.size == if named <= working { named } else { max(working - 2, 0) }
}
