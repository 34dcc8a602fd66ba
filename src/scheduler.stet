// Runs jobs on a chip, in rounds of simulated time. Jobs wait in one queue, and a free core takes
// the first one whose next instruction it can perform. After each round, jobs that are slowed by
// their core may swap with a neighbor on the ring, or move to an idle core. A core that's set
// aside gets only the jobs that would otherwise be impossible.
part proofs/scheduler

import ./balance
import ./catalog { Catalog }
import ./chip { Chip, Core }
import ./isa { Instruction }
import ./jobs { Ending, Job, Outcome, can_go_on }
import ./moves { Judge }
import ./processor { Processor }
import ./seat { CoreUse, Seat, Tenant }
import ./substitutes

pub const max_jobs = 1_000_000
const round_cycles = 1000

// There are `copies` jobs for each program. Job n runs program n % programs.size.
pub data Workload { programs: List<List<Instruction>>, copies: Size }

pub data Policy {
  move_cost: u32,
  max_steps: Int,
  may_swap: Bool,
  max_dead: Size = chip.core_part_count,
}

pub fn Policy.sets_aside(self, core: Core) -> Bool {
  // A healthy core is always in use, and so is every core unless a limit below 24 is given.
  claim if core.is_healthy() or @max_dead >= 24 { not result }

  core.dead_part_count() > @max_dead
}

pub data Run { outcomes: List<Outcome>, core_uses: List<CoreUse> }

data Waiting {
  job: Job,
  ready_at: Int,
  needs_core_aside: Bool,  // No core that's in use can perform its next instruction.
}

type Simulation {
  cores: [Core],
  programs: [List<Instruction>],
  policy: Policy,
  // Those that the policy doesn't set aside. They're asked about each job that joins the queue, and
  // picking them out each time would be slow if most of a large chip is set aside.
  cores_in_use: List<Core>,
  seats: List<Seat>,
  queue: List<Waiting?> = [],
  outcomes: List<Outcome?>,
  live_jobs: List<Size>,  // For each program, its jobs that haven't ended.
  catalog: Catalog,
  judge: Judge = Judge(),
}
  claim @catalog.cores == @cores and @catalog.programs == @programs
  claim @seats.size == @cores.size
  claim every core, seat in @seats { seat.processor.hardware.core == @cores[core] }
  claim every core, seat in @seats { seat.is_set_aside == @policy.sets_aside(@cores[core]) }
  claim @cores_in_use == @cores.filter(core => not @policy.sets_aside(core))
  // A core that's set aside runs nothing, so long as one that's in use has two working registers.
  claim every seat in @seats {
    if seat.is_set_aside and has_able_core_in_use(@cores, @policy) {
      seat.tenant is none and seat.use == CoreUse {}
    }
  }
  // A core runs only its own translation of its job's program.
  claim every core, seat in @seats {
    if seat.tenant is some(tenant) {
      tenant.translation.core() == @cores[core]
        and @programs.get(tenant.job.program) == tenant.translation.program
    }
  }
  // Wherever a job is, it has its own number and program, and the state that it would have on a
  // healthy machine.
  claim every entry in @queue {
    if entry is some(waiting) { @is_intact(waiting.job, false) }
  }
  claim every seat in @seats {
    if seat.tenant is some(tenant) { @is_intact(tenant.job, false) }
  }
  claim every id, entry in @outcomes {
    if entry is some(outcome) {
      outcome.id == id
        and outcome.program == program_of(id, @programs.size)
        and @programs.get(outcome.program) is some(program)
        and outcome.is_true(@cores, program, @policy.max_steps)
    }
  }
  // No job is forgotten in the queue: some core may take it, and no such core has passed it over.
  claim every seat in @seats {
    if seat.tenant is some(tenant) {
      any core in @cores { can_go_on(core, @programs, tenant.job) }
    }
  }
  claim every seat in @seats { seat.next_in_queue <= @queue.size }
  claim every entry in @queue {
    if entry is some(waiting) {
      any core in @cores { @may_have(core, waiting.job) }
    }
  }
  claim every entry in @queue {
    if entry is some(waiting) {
      waiting.needs_core_aside == @is_stuck_in_use(waiting.job)
        and not (waiting.needs_core_aside and has_able_core_in_use(@cores, @policy))
    }
  }
  claim every core, seat in @seats {
    every at in 0..seat.next_in_queue {
      if @queue[at] is some(waiting) { not @may_have(@cores[core], waiting.job) }
    }
  }
  // The queue's memory depends on how many jobs there are, and not on how often they move.
  claim @queue.size <= 2 * @outcomes.size
  claim @live_jobs.size == @programs.size
  claim every program, count in @live_jobs { count == unended(@outcomes, program, @programs.size) }

// Whether no core that's in use can take the job further.
spec fn Simulation.is_stuck_in_use(self, job: Job) -> Bool {
  every core in @cores {
    @policy.sets_aside(core) or not can_go_on(core, @programs, job)
  }
}

spec fn Simulation.may_have(self, core: Core, job: Job) -> Bool {
  can_go_on(core, @programs, job) and (not @policy.sets_aside(core) or @is_stuck_in_use(job))
}

spec fn has_able_core_in_use(cores: [Core], policy: Policy) -> Bool {
  any core in cores {
    not policy.sets_aside(core) and core.working_register_count() >= 2
  }
}

spec fn unended(outcomes: [Outcome?], program: Int, program_count: Int) -> Int {
  range_list(0, outcomes.size)
    .count(id => program_of(id, program_count) == program and outcomes[id] is none)
}

spec fn program_of(id: Int, program_count: Int) -> Int {
  if program_count > 0 { id % program_count } else { 0 }
}

// Whether each of the two cores could go on with the other's job, if it has one, and no job
// would move to a core that's set aside.
spec fn Simulation.can_exchange(self, core: Size, other: Size) -> Bool {
  @could_move(core, other)
    and @could_move(other, core)
    and not @seats[other].is_set_aside
    and (not @seats[core].is_set_aside or @seats[other].tenant is none)
}

spec fn Simulation.are_in_use(self, numbers: [Size]) -> Bool {
  every core in numbers { core < @seats.size and not @seats[core].is_set_aside }
}

spec fn Simulation.could_move(self, from: Size, to: Size) -> Bool {
  from < @seats.size and to < @seats.size and @seats[from].could_move_to(@cores[to], @programs)
}

spec fn Simulation.is_intact(self, job: Job, has_halted: Bool) -> Bool {
  job.id < @outcomes.size
    and job.program == program_of(job.id, @programs.size)
    and @programs.get(job.program) is some(program)
    and job.context.is_as_if_healthy(program, job.progress.steps, has_halted)
}

// How many times the job is in the queue, on a core or among the outcomes.
spec fn Simulation.places(self, id: Int) -> Int {
  @queue.count(entry => entry is some(waiting) and waiting.job.id == id)
    + @seats.count(seat => seat.tenant is some(tenant) and tenant.job.id == id)
    + Int(@outcomes.get(id) is some(some(_)))
}

spec fn Simulation.has_each_job_once(self) -> Bool {
  every id in 0..@outcomes.size { @places(id) == 1 }
}

spec fn Simulation.has_no_job_twice(self) -> Bool {
  every id in 0..@outcomes.size { @places(id) <= 1 }
}

spec fn Simulation.differs_by(self, before: Simulation, job_id: Int, change: Int) -> Bool {
  @outcomes.size == before.outcomes.size and every id in 0..@outcomes.size {
    @places(id) == before.places(id) + if id == job_id { change } else { 0 }
  }
}

pub fn run(cores: Chip, workload: Workload, policy: Policy) -> Run {
  proved require every program in workload.programs { isa.is_program(program) }

  // Each job is reported once, in its own place.
  claim result.outcomes.size == workload.programs.size * workload.copies
  claim every id, outcome in result.outcomes {
    outcome.id == id and outcome.program == program_of(id, workload.programs.size)
  }

  claim every outcome in result.outcomes {
    outcome.is_true(cores, workload.programs[outcome.program], policy.max_steps)
  }

  // No core that's set aside does any work, so long as one that's in use has two working registers.
  claim result.core_uses.size == cores.size
  claim every core, use in result.core_uses {
    if policy.sets_aside(cores[core]) and has_able_core_in_use(cores, policy) { use == CoreUse {} }
  }

  programs = workload.programs
  job_count = programs.size * workload.copies
  prove every program in 0..programs.size {
    range_list(0, job_count).count(id => program_of(id, programs.size) == program)
      == workload.copies
  } by {
    each_program_has_its_copies(programs.size, workload.copies, program)
  }

  var simulation = Simulation {
    cores,
    programs,
    policy,
    cores_in_use: cores.filter(core => not policy.sets_aside(core)),
    seats: cores.map(core => Seat {
      is_set_aside: policy.sets_aside(core),
      processor: Processor(core),
    }),
    outcomes: List.filled(job_count, none),
    live_jobs: List.filled(programs.size, workload.copies),
    catalog: Catalog(cores, programs),
  }

  for id in 0..job_count {
    invariant every other in 0..job_count { simulation.places(other) == Int(other < id) }

    simulation.admit(Job { id, program: id % programs.size })
  }

  var now = 0
  while simulation.live_jobs.any(count => count > 0) {
    // No job is ever lost or doubled.
    invariant simulation.has_each_job_once()

    now = max(now, simulation.earliest_busy_clock(now) else now) + round_cycles
    simulation.run_round(now)
    if policy.may_swap { simulation.rebalance(now) }
  }

  prove every id in 0..job_count { simulation.outcomes[id] is not none } by {
    prove simulation.live_jobs[program_of(id, programs.size)] == 0
    prove unended(simulation.outcomes, program_of(id, programs.size), programs.size) == 0
  }

  simulation.results()
}

fn Simulation.results(self) -> Run {
  // The run goes on until every job has ended.
  proved require every outcome in @outcomes { outcome is not none }

  Run {
    outcomes: @outcomes.map(outcome => outcome else panic("every job has ended")),
    core_uses: @seats.map(seat => seat.use),
  }
}

fn Simulation.earliest_busy_clock(self, now: Int) -> Int? {
  @seats.filter_map(seat => if seat.is_idle(now) { none } else { seat.processor.clock }).min()
}

// Jobs share nothing, so only the order in which cores come to the queue matters, whether to take a
// job or to leave one. They come in order of time, and the healthier first in a tie.
fn Simulation.run_round(edit self, end: Int) {
  proved require @has_each_job_once()
  claim @has_each_job_once()

  var turns = Heap<(Int, Int, Size)>(), unserved = List<Size>()
  for core in 0..@seats.size {
    @seats[core].history.begin_round()
    @advance(core, end)
    if @seats[core].needs_queue(end) { turns.push(@turn_of(core), (a, b) => a < b) }
  }

  while turns.pop((a, b) => a < b) is some((_, _, core)) {
    if @seats[core].tenant is not none {
      @enqueue(@unseat(core), @seats[core].processor.clock)

      // The cores that found nothing to take get another look, still in their order.
      while unserved.pop() is some(other) { turns.push(@turn_of(other), (a, b) => a < b) }
    } else if @take_from_queue(core) {
      @advance(core, end)
    } else {
      unserved.push(core)
      continue
    }

    if @seats[core].needs_queue(end) { turns.push(@turn_of(core), (a, b) => a < b) }
  }
}

fn Simulation.turn_of(self, core: Size) -> (Int, Int, Size) {
  (@seats[core].processor.clock, @cores[core].dead_part_count(), core)
}

fn Simulation.take_from_queue(edit self, core: Size) -> Bool {
  proved require @has_each_job_once()
  claim @has_each_job_once()

  at = @first_suitable(core) else {
    @seats[core].next_in_queue = @queue.size
    return false
  }

  Waiting { job, ready_at, .. } = @queue[at].take() else panic("it was just there")
  @seats[core].next_in_queue = at + 1
  @seat(core, job, ready_at)
  true
}

// Where in the queue the first job is that the core may take.
fn Simulation.first_suitable(self, core: Size) -> Size? {
  seat = @seats[core]
  for at in seat.next_in_queue..@queue.size {
    invariant every passed in 0..at {
      if @queue[passed] is some(waiting) { not @may_have(@cores[core], waiting.job) }
    }

    waiting = @queue[at] else continue
    if (not seat.is_set_aside or waiting.needs_core_aside) and @can_take(core, waiting.job) {
      return at
    }
  }

  none
}

fn Simulation.can_take(self, core: Size, job: Job) -> Bool {
  substitutes.can_perform(@cores[core], @programs[job.program][job.context.pc])
}

fn Simulation.seat(edit self, core: Size, take job: Job, ready_at: Int) {
  require @seats[core].tenant is none
  proved require @is_intact(job, false)

  // A job is never given to a core that can't take it further, nor to one that's set aside if any
  // that's in use could.
  proved require @may_have(@cores[core], job)
  proved require not @seats[core].is_set_aside or not has_able_core_in_use(@cores, @policy)
  claim @differs_by(old self, job.id, 1)

  if job.progress.last_core is none {
    job.progress.first_core = core
  } else {
    job.progress.moves += 1
  }

  job.progress.last_core = core
  translation = @catalog.translation_for(job.program, core)

  edit seat = @seats[core]
  seat.tenant = Tenant { job, translation }
  seat.history.begin_stint()
  seat.processor.clock = max(seat.processor.clock, ready_at)
}

fn Simulation.unseat(edit self, core: Size) -> Job {
  claim @is_intact(result, false) and @differs_by(old self, result.id, -1)
  claim any other in @cores { can_go_on(other, @programs, result) }

  tenant = @seats[core].tenant.take() else panic("the core has a job")
  take tenant.job
}

// Runs the core's job, if it has one, until the round ends or the job has to leave.
fn Simulation.advance(edit self, core: Size, end: Int) {
  proved require @has_each_job_once()
  claim @has_each_job_once()

  edit seat = @seats[core]
  edit tenant = seat.tenant else return
  if tenant.is_leaving() { return }
  edit job = tenant.job

  steps_left = @policy.max_steps - job.progress.steps
  has_halted = seat.history.run(
    job.program,
    tenant.translation,
    edit seat.processor,
    edit job.context,
    end,
    steps_left,
  )

  (steps, cycles) = (seat.history.current.steps(), seat.history.current.cycles)
  job.progress.steps += steps
  job.progress.cycles += cycles
  seat.use.steps += steps
  seat.use.cycles += cycles

  if not has_halted and steps < steps_left and not tenant.is_leaving() { return }

  (program, pc) = (tenant.job.program, tenant.job.context.pc)
  ending: Ending? = if has_halted {
    :finished
  } else {
    jobs.why_it_ends(@cores, @programs[program], pc, steps_left - steps)
  }

  if ending is some(reason) {
    // This can't call `unseat`, since Simulation's claims allow no job that has ended on a core.
    ended = seat.tenant.take() else panic("the core has a job")
    now = seat.processor.clock
    @end(take ended.job, reason, now)
  } else {
    seat.processor.clock += @policy.move_cost
  }
}

fn Simulation.admit(edit self, take job: Job) {
  proved require @is_intact(job, false) and @places(job.id) == 0 and job.progress.steps == 0
  proved require @has_no_job_twice()
  claim @differs_by(old self, job.id, 1)

  match jobs.why_it_ends(@cores, @programs[job.program], job.context.pc, @policy.max_steps) {
    some(ending) => @end(job, ending, 0)
    none => @enqueue(job, 0)
  }
}

fn Simulation.enqueue(edit self, take job: Job, ready_at: Int) {
  // Since some core can take each job, the queue always empties.
  proved require any core in @cores { can_go_on(core, @programs, job) }
  proved require @is_intact(job, false) and @has_no_job_twice()
  claim @differs_by(old self, job.id, 1)

  if @queue.size == 2 * @outcomes.size { @close_gaps_in_queue() }
  next = @programs[job.program][job.context.pc]
  needs_core_aside = @cores_in_use.size < @cores.size
    and not @cores_in_use.any(core => substitutes.can_perform(core, next))
  @queue.push(Waiting { job, ready_at, needs_core_aside })
}

// Every core then looks through the queue again, so this waits until at least half of it is gaps.
fn Simulation.close_gaps_in_queue(edit self) {
  proved require @has_no_job_twice()
  claim @queue.size <= @outcomes.size and @differs_by(old self, 0, 0)

  proof no_more_wait_than_there_are(@queue, @outcomes.size)
  @queue.retain(entry => entry is not none)
  for edit seat in @seats { seat.next_in_queue = 0 }
}

fn Simulation.end(edit self, take job: Job, ending: Ending, now: Int) {
  // No job ends twice, or differently from how it would on a healthy machine.
  proved require @is_intact(job, ending == :finished) and @places(job.id) == 0
  claim @differs_by(old self, job.id, 1)

  // Every job ends here, so none is declared impossible while a core could go on with it.
  proved require if ending == :impossible {
    job.program < @programs.size
      and jobs.is_stuck_everywhere(@cores, @programs[job.program], job.context.pc)
      and not @cores.any(core => core.is_healthy())
  }

  proved require if ending == :ran_off_end { job.context.pc >= @programs[job.program].size }
  proved require if ending == :out_of_steps { job.progress.steps >= @policy.max_steps }

  outcome = job.outcome(ending, now)
  prove every program in 0..@programs.size {
    unended(@outcomes.with_item_at(job.id, some(outcome)), program, @programs.size)
      == @live_jobs[program] - Int(program == job.program)
  } by {
    one_more_has_ended(@outcomes, job.id, outcome, program, @programs.size)
  }

  @outcomes[job.id] = outcome
  @live_jobs[job.program] -= 1
  if @live_jobs[job.program] == 0 { @catalog.forget(job.program) }
}

fn Simulation.rebalance(edit self, now: Int) {
  proved require @has_each_job_once()
  claim @has_each_job_once()

  // Idle cores of one kind are as good as each other, so a job needs to consider only one of each.
  var idle = Map<Size, List<Size>>()
  for core, seat in reverse @seats {
    if seat.is_idle(now) and not seat.is_set_aside {
      idle.get_or_insert(@catalog.kind_of(core), []).push(core)
    }
  }

  for core in 0..@seats.size {
    invariant every _, alike in idle { @are_in_use(alike) }

    if @cores[core].is_healthy() or not @seats[core].has_just_run() { continue }

    other = @choose_move(core, idle.filter_map((_, alike) => alike.last())) else continue
    if @seats[other].tenant is none { _ = idle[@catalog.kind_of(other)].pop() }
    @exchange(core, other)
  }

  @judge.end_round()
}

// A core that's set aside never swaps, since that would move the other job onto it.
fn Simulation.neighbors_to_swap_with(self, core: Size) -> List<Size> {
  claim @are_in_use(result) and (result.is_empty() or not @seats[core].is_set_aside)

  if @seats[core].is_set_aside { return [] }

  count = @seats.size
  neighbors = [Size((core + count - 1) % count), Size((core + 1) % count)]
  neighbors.filter(other => not @seats[other].is_set_aside and @seats[other].is_open_to_swap())
}

// Returns where the core's job should go now, if anywhere.
fn Simulation.choose_move(edit self, core: Size, idle: [Size]) -> Size? {
  proved require @are_in_use(idle)
  claim if result is some(other) { @can_exchange(core, other) }

  proved require @has_each_job_once()
  claim @has_each_job_once()

  best = @judge.best_offer(edit @catalog, @seats, core, @neighbors_to_swap_with(core), idle)
  edit tenant = @seats[core].tenant else panic("the core has a job")
  balance.weigh(best, edit tenant.lost_work, @policy.move_cost)
}

// Moves the core's job to the other core, and that one's job, if it has one, the other way.
fn Simulation.exchange(edit self, core: Size, other: Size) {
  proved require @can_exchange(core, other)

  proved require @has_each_job_once()
  claim @has_each_job_once()

  arrival = max(@seats[core].processor.clock, @seats[other].processor.clock) + @policy.move_cost
  job = @unseat(core)
  if @seats[other].tenant is not none { @seat(core, @unseat(other), arrival) }
  @seats[core].processor.clock = arrival
  @seat(other, job, arrival)
}
