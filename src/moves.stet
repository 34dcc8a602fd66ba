// Finds the best move that a slow job could make, by what the cores ran in the last round.
//
// There are two measures. A real speed comes from the cycles that the work takes with the values
// that it had, and a move to an idle core is judged by those. A worst speed supposes that every
// substitute takes its worst case, and a swap is judged by those.
import ./balance { Offer, Profile }
import ./catalog { Catalog }
import ./seat { Seat }
import ./translation { Translation }

// Nothing here changes an answer. It only saves time and memory. The maps are by program and kind
// of core.
pub type Judge {
  tally: List<Size> = [],  // Scratch space for making profiles.
  // A neighbor is also judged by programs whose last job ended in this round. There may be many, so
  // just their costs are kept, and not their translations.
  ended_worst_costs: Map<(Size, Size), List<u16?>> = Map(),
  kinds_timed_alike: Map<(Size, Size), Size> = Map(),  // The catalog's answers, which are slow.
}

pub fn Judge.new() -> Judge { Judge {} }

pub fn Judge.end_round(edit self) { @ended_worst_costs.clear() }

// A job that may be better off elsewhere, and what it has just done on its core.
data SlowJob { core: Size, seat: read Seat, work: Profile, worst_speed: Int }

// The job on `core` has just run. It may swap with one of the `neighbors`, or go to an `idle` core.
pub fn Judge.best_offer(
  edit self,
  edit catalog: Catalog,
  seats: [Seat],
  core: Size,
  neighbors: [Size],
  idle: [Size],
) -> Offer? {
  // Each of the two cores could go on with the other's job, if it has one.
  claim if result is some(offer) {
    (neighbors.has(offer.core) or (idle.has(offer.core) and seats[offer.core].tenant is none))
      and seats[core].could_move_to(catalog.cores[offer.core], catalog.programs)
      and seats[offer.core].could_move_to(catalog.cores[core], catalog.programs)
  }

  kind = catalog.kind_of(core)
  if neighbors.all(other => catalog.kind_of(other) == kind)
      and idle.all(other => catalog.kind_of(other) == kind) {
    return none
  }

  seat = seats[core]
  work = @profile_of(catalog, seat.history.current.program, seat.history.current.trace.pcs)
  worst_speed = @worst_speed_on(edit catalog, core, [work]) else panic("it has just run there")
  if worst_speed >= balance.full_speed { return none }

  slow = SlowJob { core, seat, work, worst_speed }
  var best: Offer? = none, kinds_tried = List<Size>()
  for other in neighbors {
    offer = @offer_to_swap(edit catalog, slow, other, seats[other]) else continue
    if offer.gain() > (best?.gain() else 0) { best = offer }
  }

  for other in idle {
    if seats[other].tenant is not none { panic("an idle core has no job") }
    offer = @offer_to_move(edit catalog, slow, other, edit kinds_tried) else continue
    if offer.gain() > (best?.gain() else 0) { best = offer }
  }

  best
}

fn Judge.offer_to_move(
  edit self,
  edit catalog: Catalog,
  slow: SlowJob,
  other: Size,
  edit kinds_tried: List<Size>,
) -> Offer? {
  claim if result is some(offer) {
    offer.core == other and slow.seat.could_move_to(catalog.cores[other], catalog.programs)
  }

  stint = slow.seat.history.current
  real_speed = slow.work.speed_in(stint.cycles)
  if real_speed >= balance.full_speed { return none }
  if catalog.kind_of(other) == catalog.kind_of(slow.core) { return none }
  there = try translation_to_go_on(edit catalog, slow.seat, other)

  // Running it again is slow, so that's left out where it couldn't give a better offer.
  if (try slow.work.cycles_with(there.least_costs)) >= stint.cycles { return none }
  kind = @first_kind_timed_like(catalog, stint.program, other)
  if kind == @first_kind_timed_like(catalog, stint.program, slow.core) or kinds_tried.has(kind) {
    return none
  }

  kinds_tried.push(kind)
  real_speed_there = slow.work.speed_in(try stint.real_cycles_with(there))
  Offer {
    core: other,
    speed_before: real_speed,
    speed_after: real_speed_there,
    cycles: stint.cycles,
  }
}

fn Judge.offer_to_swap(
  edit self,
  edit catalog: Catalog,
  slow: SlowJob,
  other: Size,
  neighbor: Seat,
) -> Offer? {
  claim if result is some(offer) {
    offer.core == other
      and slow.seat.could_move_to(catalog.cores[other], catalog.programs)
      and neighbor.could_move_to(catalog.cores[slow.core], catalog.programs)
  }

  if translation_to_go_on(edit catalog, slow.seat, other) is none { return none }
  our_worst_there = try @worst_speed_on(edit catalog, other, [slow.work])
  if our_worst_there <= slow.worst_speed { return none }

  if translation_to_go_on(edit catalog, neighbor, slow.core) is none { return none }
  their_work = neighbor.history.map_stints((program, pcs) => @profile_of(catalog, program, pcs))
  their_worst_here = try @worst_speed_on(edit catalog, slow.core, their_work)
  their_worst_there =
    @worst_speed_on(edit catalog, other, their_work) else panic("it has just run there")
  Offer {
    core: other,
    speed_before: slow.worst_speed + their_worst_there,
    speed_after: our_worst_there + their_worst_here,
    cycles: min(slow.seat.history.current.cycles, neighbor.history.busy_cycles()),
  }
}

// Returns none if the core couldn't go on with the seat's job.
fn translation_to_go_on(edit catalog: Catalog, seat: Seat, core: Size) -> Frozen<Translation>? {
  claim if result is not none { seat.could_move_to(catalog.cores[core], catalog.programs) }

  tenant = seat.tenant else panic("the seat has a job")
  translation = catalog.translation_for(tenant.job.program, core)
  if translation.can_perform(tenant.job.context.pc) { translation } else { none }
}

fn Judge.profile_of(edit self, catalog: Catalog, program: Size, pcs: [u32]) -> Profile {
  Profile(pcs, program, catalog.programs[program], edit @tally)
}

// Returns none if the core couldn't have done the work. The core that did it is estimated too, and
// not measured, so that a swap and its reverse can't both look like gains.
fn Judge.worst_speed_on(edit self, edit catalog: Catalog, core: Size, work: [Profile]) -> Int? {
  balance.speed_of(work, profile => @worst_cycles_on(edit catalog, core, profile))
}

fn Judge.worst_cycles_on(edit self, edit catalog: Catalog, core: Size, profile: Profile) -> Int? {
  program = profile.program
  if catalog.keeps(program) {
    return profile.cycles_with(catalog.translation_for(program, core).worst_costs)
  }

  worst_costs = @ended_worst_costs.get_or_insert_by(
    (program, catalog.kind_of(core)),
    () => Translation(catalog.programs[program], catalog.cores[core]).worst_costs,
  )

  profile.cycles_with(worst_costs)
}

fn Judge.first_kind_timed_like(edit self, catalog: Catalog, program: Size, core: Size) -> Size {
  @kinds_timed_alike.get_or_insert_by(
    (program, catalog.kind_of(core)),
    () => catalog.first_kind_timed_like(program, core),
  )
}
