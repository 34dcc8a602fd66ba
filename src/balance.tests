import ./assembler
import ./samples { core_of }
import ./translation { Translation }

// The speed, in hundredths, of a job that has just multiplied twice and added once.
fn speed_on(dead: Str) -> Int? {
  program = assembler.assemble("mul r0, r0, 9\nadd r0, r0, r1\nhalt")
  var tally = List<Size>()
  profile = Profile([0, 1, 0], 0, program, edit tally)
  translation = Translation(program, core_of(dead))
  speed = try speed_of([profile], it => it.cycles_with(translation.worst_costs))
  100 * speed / full_speed
}

// It takes 7 cycles when healthy, and 11 with the substitute.
test speed_on {
  "healthy" => 100
  "shl"     => 100
  "mul"     => 63
  "r1-r19"  => none
}

test "a move is worth it only for a gain, and once more has been lost than it would cost" {
  offer = Offer { core: 0, speed_before: 3, speed_after: 5, cycles: 1000 }
  expect not offer.is_worth_it(50, 10) and offer.is_worth_it(51, 10)
  expect not Offer { ..offer, speed_before: 5 }.is_worth_it(1_000_000, 0)
}
