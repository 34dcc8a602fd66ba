// A slow and plain model of where each job runs, and when, written from NOTES.md. It goes an
// instruction at a time, and calls none of the code in scheduler, moves or balance.
import ./chip { Core }
import ./isa { Instruction }
import ./processor { Context, Processor, Trace }
import ./scheduler { Policy, Workload }
import ./translation { Translation }

// The cores that a job was given to, in order, and when it ended.
pub data Route { cores: List<Size> = [], time: Int = 0 }

data Traveler {
  program: Size,
  context: Context = Context {},
  steps: Int = 0,
  route: Route = Route {},
  has_to_run: Bool = false,     // It has moved, and hasn't run since.
  recent: List<Executed> = [],  // What it has run since the last check or move.
  lost_work: Int = 0,
}

data Executed { program: Size, before: Context, cycles: Int }

data Station {
  job: Size? = none,
  is_sending: Bool = false,
  until: Int = 0,               // When the core's last instruction or move ends.
  recent: List<Executed> = [],  // All that it has run since the last check.
}

data Timetable {
  cores: [Core],
  programs: [List<Instruction>],
  policy: Policy,
  translations: List<List<Translation>>,
  jobs: List<Traveler>,
  stations: List<Station>,
  queue: List<Size> = [],
  now: Int = 0,
}

pub fn routes(cores: [Core], workload: Workload, policy: Policy) -> List<Route> {
  programs = workload.programs
  var model = Timetable {
    cores,
    programs,
    policy,
    translations: programs.map(program => cores.map(core => Translation(program, core))),
    jobs: List.filled_by(programs.size * workload.copies, id => Traveler {
      program: id % programs.size,
    }),
    stations: cores.map(_ => Station {}),
  }

  for id in 0..model.jobs.size {
    if not model.is_stuck(id) { model.queue.push(id) }
  }

  var next_check = 1000
  loop {
    model.serve_queue()
    if policy.may_swap and model.now == next_check {
      model.consider_moves()
      busy = model.stations.filter(station => not station.is_idle(model.now))
      next_check = (busy.map(station => station.until).min() else model.now) + 1000
      continue
    }

    for core in model.due_cores() { model.step(core) }

    later = model.stations.map(station => station.until).filter(time => time > model.now)
    soonest = later.min() else break
    model.now = if policy.may_swap { min(soonest, next_check) } else { soonest }
  }

  model.jobs.map(job => job.route)
}

fn Station.is_idle(self, now: Int) -> Bool { @job is none and @until <= now }

fn Timetable.numbers(self) -> List<Size> { List.filled_by(@cores.size, core => Size(core)) }

fn Timetable.due_cores(self) -> List<Size> {
  @numbers()
    .filter(core => @stations[core].until <= @now)
    .sorted_by(core => (@stations[core].until, @cores[core].dead_part_count()))
}

fn Timetable.can_take(self, core: Size, id: Size) -> Bool {
  @translations[@jobs[id].program][core].can_perform(@jobs[id].context.pc)
}

fn Timetable.is_stuck(self, id: Size) -> Bool { not @numbers().any(core => @can_take(core, id)) }

fn Timetable.is_set_aside(self, core: Size) -> Bool {
  Core { dead_units, dead_registers } = @cores[core]
  (dead_units[..] + dead_registers[..]).count(is_dead => is_dead) > @policy.max_dead
}

// The cores that may take the job from the queue.
fn Timetable.takers(self, id: Size) -> List<Size> {
  able = @numbers().filter(core => @can_take(core, id))
  in_use = able.filter(core => not @is_set_aside(core))
  if in_use.is_empty() { able } else { in_use }
}

fn Timetable.serve_queue(edit self) {
  due = @due_cores()
  for core in due {
    if @stations[core].is_sending {
      @queue.push(@stations[core].job.take() else panic("it's sending one"))
      @stations[core].is_sending = false
    }
  }

  for core in due {
    if @stations[core].job is none and @queue.find_where(id => @takers(id).has(core)) is some(at) {
      @give(core, @queue.remove(at))
      @stations[core].until = @now
    }
  }
}

fn Timetable.give(edit self, core: Size, id: Size) {
  @stations[core].job = id
  edit job = @jobs[id]
  job.has_to_run = not job.route.cores.is_empty()
  job.route.cores.push(core)
  job.recent.clear()
  job.lost_work = 0
}

fn Timetable.step(edit self, core: Size) {
  id = @stations[core].job else return
  edit job = @jobs[id]
  var processor = Processor(@cores[core]), trace = Trace {}
  before = job.context
  has_halted =
    @translations[job.program][core].run(edit processor, edit job.context, edit trace, 1, 1)
  executed = Executed { program: job.program, before, cycles: processor.clock }
  job.steps += 1
  job.has_to_run = false
  job.recent.push(executed)
  @stations[core].recent.push(executed)
  @stations[core].until = @now + executed.cycles

  if has_halted or job.steps == @policy.max_steps or @is_stuck(id) {
    @jobs[id].route.time = @stations[core].until
    @stations[core].job = none
  } else if not @can_take(core, id) {
    @stations[core].is_sending = true
    @stations[core].until += @policy.move_cost
  }
}

const healthy_speed = 65536

// What the instruction takes on the core with the values that it had, or else at worst.
fn Timetable.cycles(self, executed: Executed, core: Size, is_guess: Bool) -> Int? {
  translation = @translations[executed.program][core]
  worst = try translation.worst_costs[executed.before.pc]
  if is_guess { return worst }

  var processor = Processor(@cores[core]), trace = Trace {}, context = copy executed.before
  _ = translation.run(edit processor, edit context, edit trace, 1, 1)
  processor.clock
}

fn Timetable.speed(self, work: [Executed], core: Size, is_guess: Bool) -> Int? {
  var healthy = 0, here = 0
  for executed in work {
    healthy += @programs[executed.program][executed.before.pc].op.cycles
    here += try @cycles(executed, core, is_guess)
  }

  if work.is_empty() { none } else { healthy_speed * healthy / here }
}

fn Timetable.consider_moves(edit self) {
  // The order only settles ties between different cores that are equally good.
  free = @numbers().filter(core => @stations[core].is_idle(@now))
  var idle = free.sorted_by(core => {
    free.reversed().find_where(it => @cores[it] == @cores[core]) else panic("it's one of them")
  })

  for core in @numbers() {
    other = @destination(core, idle) else continue
    idle.retain(it => it != other)
    (ours, theirs) = (@stations[core].job.take(), @stations[other].job.take())
    if ours is some(id) { @give(other, id) }
    if theirs is some(id) { @give(core, id) }
    arrival = max(@stations[core].until, @stations[other].until) + @policy.move_cost
    @stations[core].until = arrival
    @stations[other].until = arrival
  }

  for edit station in @stations { station.recent.clear() }
  for edit job in @jobs { job.recent.clear() }
}

data Prospect { core: Size, gain: Int, speed: Int, cycles: Int }

fn Timetable.destination(edit self, core: Size, idle: [Size]) -> Size? {
  id = try @stations[core].job
  if @stations[core].is_sending or @jobs[id].recent.is_empty() { return none }

  count = @cores.size
  ring = [Size((core + count - 1) % count), Size((core + 1) % count)]
  others = ring.filter(other => @stations[other].job is not none) + idle
  prospects = others.filter_map(other => @prospect(id, core, other))
  best = prospects.min_by(prospect => -prospect.gain) else {
    @jobs[id].lost_work = 0
    return none
  }

  @jobs[id].lost_work += best.gain * best.cycles
  if @jobs[id].lost_work > best.speed * @policy.move_cost { best.core } else { none }
}

// What would come of moving the job from `core` to `other`, if that's allowed and looks better.
fn Timetable.prospect(self, id: Size, core: Size, other: Size) -> Prospect? {
  if @is_set_aside(other) { return none }

  ours = @jobs[id].recent
  is_swap = @stations[other].job is not none
  var before = try @speed(ours, core, is_swap), after = try @speed(ours, other, is_swap)
  if before >= healthy_speed or after <= before or not @can_take(other, id) { return none }

  var cycles = ours.sum(executed => executed.cycles)
  Station { job, is_sending, recent, .. } = @stations[other]
  if job is some(theirs) {
    if @is_set_aside(core) { return none }
    if is_sending or @jobs[theirs].has_to_run or not @can_take(core, theirs) { return none }
    before += try @speed(recent, other, is_swap)
    after += try @speed(recent, core, is_swap)
    cycles = min(cycles, recent.sum(executed => executed.cycles))
  }

  if after <= before { return none }
  Prospect { core: other, gain: after - before, speed: after, cycles }
}
