// A slow and plain model of which core takes which job, and when, written from NOTES.md. It goes an
// instruction at a time, has no rounds and no swaps, and calls none of the scheduler's code.
import ./chip { Core }
import ./isa { Instruction }
import ./processor { Context, Processor }
import ./translation { Translation }

// The cores that a job ran on, in order, and when it ended.
pub data Route { cores: List<Size> = [], time: Int = 0 }

data Traveler { context: Context = Context {}, steps: Int = 0, route: Route = Route {} }

// `until` is when the core's last instruction or move ends.
data Station { job: Size? = none, is_sending: Bool = false, until: Int = 0 }

// There's a job for each program.
pub fn routes(
  cores: [Core],
  programs: [List<Instruction>],
  move_cost: Int,
  max_steps: Int,
) -> List<Route> {
  translations = programs.map(program => cores.map(core => Translation(program, core)))
  numbers = List.filled_by(cores.size, core => Size(core))
  var jobs = programs.map(_ => Traveler {}), stations = cores.map(_ => Station {})
  var queue = List.filled_by(programs.size, id => Size(id))
  queue.retain(id => translations[id].any(translation => translation.can_perform(0)))

  var now = 0
  loop {
    due = numbers
      .filter(core => stations[core].until <= now)
      .sorted_by(core => (stations[core].until, cores[core].dead_part_count()))

    for core in due {
      if stations[core].is_sending {
        queue.push(stations[core].job else panic("it's sending one"))
        stations[core] = Station { until: now }
      }
    }

    for core in due {
      edit station = stations[core]
      if station.job is none {
        at = queue.find_where(id => translations[id][core].can_perform(jobs[id].context.pc))
          else continue
        taken = queue.remove(at)
        station.job = taken
        jobs[taken].route.cores.push(core)
      }

      id = station.job else panic("it has one now")
      edit job = jobs[id]
      var processor = Processor(cores[core])
      has_halted = translations[id][core].run(edit processor, edit job.context, 1, 1)
      job.steps += 1
      station.until = now + processor.clock

      pc = job.context.pc
      is_stuck = translations[id].all(translation => not translation.can_perform(pc))
      if has_halted or job.steps == max_steps or is_stuck {
        job.route.time = station.until
        station.job = none
      } else if not translations[id][core].can_perform(pc) {
        station.is_sending = true
        station.until += move_cost
      }
    }

    now = stations.map(station => station.until).filter(time => time > now).min() else break
  }

  jobs.map(job => job.route)
}
