// A core in the middle of a run, and the job that it has.
import ./chip { Core }
import ./history { History }
import ./isa { Instruction }
import ./jobs { Job, can_go_on }
import ./processor { Processor }
import ./translation { Translation }

pub data Tenant {
  job: Job,
  translation: Frozen<Translation>,
  lost_work: Int = 0,  // What it would have gained by moving, since a move began to look better.
}

// A job that its core can't take further stays there for as long as a move takes, and then queues.
pub fn Tenant.is_leaving(self) -> Bool { not @translation.can_perform(@job.context.pc) }

pub data CoreUse { steps: Int = 0, cycles: Int = 0 }

pub data Seat {
  // What `Policy.sets_aside` says of the core. Counting its dead parts again in every round would
  // slow a large chip by a tenth.
  is_set_aside: Bool,
  processor: Processor,
  tenant: Tenant? = none,
  history: History = History(),
  next_in_queue: Size = 0,  // It has taken or passed over all the entries before this one.
  use: CoreUse = CoreUse {},
}

// A core that has no job may still be stopped for a move.
pub fn Seat.is_idle(self, now: Int) -> Bool { @tenant is none and @processor.clock <= now }

// A core whose turn comes after the round has to wait for it, since another's may come sooner.
pub fn Seat.needs_queue(self, end: Int) -> Bool {
  @processor.clock <= end and (@tenant?.is_leaving() else true)
}

// A job that has moved has to run before it can move again, so moving can't go on forever.
pub fn Seat.has_just_run(self) -> Bool {
  @tenant is some(tenant) and @history.current.steps() > 0 and not tenant.is_leaving()
}

// A neighbor is judged by all that it ran, so it can give up a new job that has yet to run.
pub fn Seat.is_open_to_swap(self) -> Bool {
  tenant = @tenant else return false
  is_new = tenant.job.progress.moves == 0 and not tenant.is_leaving()
  @has_just_run() or (is_new and @history.busy_cycles() > 0)
}

// Whether that core could go on with this one's job, if it has one.
pub spec fn Seat.could_move_to(self, core: Core, programs: [List<Instruction>]) -> Bool {
  if @tenant is some(tenant) { can_go_on(core, programs, tenant.job) }
}
