// What a core has run in this round. Moves are judged by it.
import ./processor { Context, Processor, Trace }
import ./translation { Translation }

// One job's work on one core in one round, with all that it takes to do that work again.
pub type Stint {
  pub readonly program: Size = 0,
  pub readonly trace: Trace = Trace {},
  pub readonly cycles: Int = 0,
  start: Context = Context {},  // How the job began, but for its memory.
}

pub fn Stint.steps(self) -> Size { @trace.pcs.size }

// What the same work, with the same values, really takes with another translation of its program.
pub fn Stint.real_cycles_with(self, translation: Translation) -> Int? {
  translation.cycles_for(@start.with_loaded(@trace.loads), @steps())
}

// This keeps the trace's room, so that a stint costs no allocation.
fn Stint.clear(edit self) {
  @trace.pcs.clear()
  @trace.loads.clear()
  @cycles = 0
}

// A stint whose job has gone is never run again, so only its instructions and its time are kept.
data PastStint { program: Size, from: Size, to: Size, cycles: Int }

pub type History {
  pub readonly current: Stint = Stint {},  // That of the job that the core was given last.
  past: List<PastStint> = [],
  past_pcs: List<u32> = [],  // Each past stint has a stretch of these.
}

pub fn History.new() -> History { History {} }

pub fn History.begin_round(edit self) {
  @current.clear()
  @past.clear()
  @past_pcs.clear()
}

// The core has been given another job, which has yet to run there.
pub fn History.begin_stint(edit self) {
  if @current.steps() == 0 { return }

  from = @past_pcs.size
  @past_pcs.extend(@current.trace.pcs)
  @past.push(PastStint {
    program: @current.program,
    from,
    to: @past_pcs.size,
    cycles: @current.cycles,
  })

  @current.clear()
}

// Runs the job as `Translation.run` does, and keeps that as the current stint.
pub inline fn History.run(
  edit self,
  program: Size,
  translation: Translation,
  edit processor: Processor,
  edit job: Context,
  clock_limit: Int,
  max_count: Int,
) -> Bool {
  require @current.steps() == 0
  proved require processor.hardware.core == translation.core()

  began_at = processor.clock
  @current.program = program
  @current.start = job.without_memory()
  has_halted =
    translation.run(edit processor, edit job, edit @current.trace, clock_limit, max_count)
  @current.cycles = processor.clock - began_at
  has_halted
}

pub fn History.busy_cycles(self) -> Int { @past.sum(stint => stint.cycles) + @current.cycles }

// Calls `f` with the program and the instructions of each stint that ran any, in order.
pub fn History.map_stints<T>(self, f: fn(Size, [u32]) -> T) -> List<T> {
  var results = @past.map(stint => f(stint.program, @past_pcs[stint.from..stint.to]))
  if @current.steps() > 0 { results.push(f(@current.program, @current.trace.pcs)) }
  results
}
