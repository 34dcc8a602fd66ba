// A program rewritten for one core: substitutes first, then registers, then one list of steps.
part proofs/translation

import ./chip { Core }
import ./isa { Instruction }
import ./meaning { Place, State }
import ./processor { Context, Processor, Step, Trace, begins_at, finish_instruction, state_of }
import ./registers { RegisterMap }
import ./sequences { agree, is_forward, run }
import ./splice
import ./substitutes

pub type Translation {
  pub readonly program: ProofOnly<List<Instruction>>,
  map: RegisterMap,
  code: List<Step>,
  // These have an item for each of the program's instructions, and one for the trap at its end.
  starts: List<u32>,
  // A worst cost is the most cycles that it can take, or none if the core can't perform it.
  pub readonly worst_costs: List<u16?>,
  pub readonly least_costs: List<u16?>,  // Whatever the values, it takes no fewer than these.
}
  // No step uses a unit or a register that's dead on its core.
  claim every step in @code { @map.core.can_execute(step.instruction) }
  // It can perform just the instructions that the scheduler expects of its core.
  claim @worst_costs.size == @program.size + 1 and @worst_costs[@program.size] is none
  claim every pc, instruction in @program {
    (@worst_costs[pc] is none) == (substitutes.perform_on(@map.core, instruction) is none)
  }
  // Each instruction's steps do just what it does, or else they're a trap.
  claim isa.is_program(@program) and @starts.size == @program.size + 2 and is_marked(@code, @starts)
  claim every pc, cost in @worst_costs {
    if cost is none {
      @code[@starts[pc]].instruction.op == :trap
    } else {
      every state: State { follows(@map, @starts, @code, @program[pc], pc, state) }
    }
  }

// Whether the steps that begin an instruction are just those in `starts`.
spec fn is_marked(code: [Step], starts: [u32]) -> Bool {
  (every pc in 0..starts.size - 1 { begins_at(code, starts[pc]) is some(mark) and mark == pc })
    and every at, step in code {
      if step.begins is some(pc) { pc < starts.size - 1 and starts[pc] == at }
    }
}

// Whether a place in translated code stands for this place in the job's own program.
spec fn stands_for(map: RegisterMap, starts: [u32], real: Place, ideal: Place) -> Bool {
  0 <= ideal.at < starts.size - 1
    and real.at == starts[ideal.at]
    and real.has_halted == ideal.has_halted
    and agree(map.view(real.state), ideal.state, isa.job_register_count)
}

// Whether the steps for the instruction at `pc` take this state where the instruction would.
spec fn follows(
  map: RegisterMap,
  starts: [u32],
  code: [Step],
  instruction: Instruction,
  pc: Int,
  state: State,
) -> Bool {
  starts.get(pc) is some(start)
    and finish_instruction(code, Place { at: start, state }) is some(end)
    and stands_for(map, starts, end, Place { at: pc, state: map.view(state) }.after(instruction))
}

const trap = Instruction { op: :trap }

pub fn Translation.new(program: [Instruction], core: Core) -> Translation {
  proved require isa.is_program(program)
  claim result.core() == core and result.program == program

  var sequences = program.map(instruction => substitutes.perform_on(core, instruction))
  sequences.push(none)
  map = RegisterMap(core, count_uses(sequences))

  var parts = List<List<Instruction>>(), worst_costs = List<u16?>()
  for done, sequence in sequences {
    invariant worst_costs.size == done and parts.size == done
    invariant every pc, part in parts {
      part.size > 0
        and if worst_costs[pc] is none {
          part == [trap]
        } else {
          pc < program.size and is_part_for(map, program[pc], part)
        }
    }

    invariant every pc in 0..done { (worst_costs[pc] is none) == (sequences[pc] is none) }
    invariant every part in parts {
      every step in part { core.can_execute(step) }
    }

    if sequence is some(steps) {
      part = place(steps, map)
      proof placed_substitute_is_a_part(map, program[done], steps, part)
      worst_costs.push(u16(splice.cycles(part)))
      parts.push(part)
    } else {
      worst_costs.push(none)
      parts.push([trap])
    }
  }

  starts = splice.starts_of(parts)
  joined = splice.join(program + [trap], parts)
  code = mark_starts(joined, starts)
  prove every pc, cost in worst_costs {
    if cost is none {
      code[starts[pc]].instruction.op == :trap
    } else {
      every state: State { follows(map, starts, code, program[pc], pc, state) }
    }
  } by {
    prove splice.is_part_joined(joined, program + [trap], parts, pc)
    if cost is not none {
      prove every state: State { follows(map, starts, code, program[pc], pc, state) } by {
        one_instruction_follows(map, program, parts, joined, starts, code, pc, state)
      }
    }
  }

  least_costs = List.filled_by(
    worst_costs.size,
    pc => worst_costs[pc].map(_ => u16(splice.least_cycles(parts[pc]))),
  )
  Translation { program: proof_only(program), map, code, starts, worst_costs, least_costs }
}

// The last of `starts` is where the code ends.
fn mark_starts(joined: [Instruction], starts: [u32]) -> List<Step> {
  proved require every later in 0..starts.size {
    every earlier in 0..later { starts[earlier] < starts[later] }
  }

  claim result.size == joined.size and every at, step in result { step.instruction == joined[at] }
  claim is_marked(result, starts)

  var code = joined.map(instruction => Step { instruction, begins: none })
  for pc in 0..starts.size - 1 { code[starts[pc]].begins = u32(pc) }
  code
}

fn place(steps: [Instruction], map: RegisterMap) -> List<Instruction> {
  claim if every step in steps { map.core.has_unit_for(step.op) } {
    every step in result { map.core.can_execute(step) }
  }

  claim steps.is_empty() or result.size > 0

  // Wherever the values are kept, the steps do the same to them.
  claim if is_forward(steps) and steps.all(step => step.op.is_for_programs()) {
    map.has_placed(result, steps)
  }

  claim if steps is [only] and only.op.form is :bare | :jump { result == steps }

  // A lone step may be one of the job's own jumps, whose target isn't in `steps`.
  if steps is [only] { return map.place(only) }

  parts = steps.map(step => map.place(step))
  spec is_proper = is_forward(steps) and steps.all(step => step.op.is_for_programs())

  prove every real: State {
    if is_proper {
      map.view(splice.run_parts(steps, parts, 0, real)) == run(steps, 0, map.view(real))
    }
  } by {
    parts_follow_steps(map, steps, parts, 0, real)
  }

  splice.join(steps, parts)
}

fn count_uses(sequences: [List<Instruction>?]) -> [Int; isa.register_numbers] {
  var counts = [0; isa.register_numbers]
  for sequence in sequences {
    steps = sequence else continue
    for step in steps {
      for register in step.registers() { counts[register] += 1 }
    }
  }

  counts
}

pub fn Translation.core(self) -> Core { @map.core }

pub fn Translation.can_perform(self, pc: u32) -> Bool {
  // The scheduler asks both, and would pass a job around forever if they disagreed.
  claim result == (pc < @program.size and substitutes.can_perform(@core(), @program[pc]))

  @worst_costs[pc] is not none
}

// Runs the job as `Processor.execute` does. Its registers come from its save area and go back
// there, so that it can go on with any other translation of its program.
pub fn Translation.run(
  self,
  edit processor: Processor,
  edit job: Context,
  edit trace: Trace,
  clock_limit: Int,
  max_count: Int,
) -> Bool {
  proved require processor.hardware.core == @core()
  claim processor.hardware.core == @core()

  // Whatever is dead, and whatever the last job left in the registers, the job goes on just as it
  // would on a healthy machine.
  claim trace.pcs.size >= old trace.pcs.size
  claim every steps: Size {
    count = trace.pcs.size - old trace.pcs.size
    if (old job).is_as_if_healthy(@program, steps, false) {
      job.is_as_if_healthy(@program, steps + count, result)
    }
  }

  homes = @map.homes[..isa.job_register_count]
  for register, home in homes {
    invariant every done in 0..register {
      if homes[done] is some(at) { processor.hardware.contents()[at] == job.save_area[done] }
    }

    if home is some(at) { processor.hardware.write(at, job.save_area[register]) }
  }

  spec first = Place {
    at: @starts.get(job.pc) else 0,
    state: state_of(processor.hardware, job.flags, job),
  }

  prove every steps: Size {
    if job.is_as_if_healthy(@program, steps, false) { @is_in_step(first, steps) }
  }

  proof is_sound(self)

  has_halted =
    processor.execute(@code, @starts[job.pc], edit job, edit trace, clock_limit, max_count)
  spec last = state_of(processor.hardware, job.flags, job)
  spec done = trace.pcs.size - old trace.pcs.size
  prove every steps: Size {
    if @is_in_step(first, steps) {
      job.pc <= @program.size
        and @is_in_step(Place { at: @starts[job.pc], state: last, has_halted }, steps + done)
    }
  } by {
    keeps_in_step(self, first, steps, done)
  }

  for register, home in homes {
    // The registers so far are back in the save area, and the rest of it is untouched.
    invariant every number in 0..isa.job_register_count {
      job.save_area[number]
        == if number < register {
          @map.view(last).registers[number]
        } else {
          last.save_area[number]
        }
    }

    if home is some(at) { job.save_area[register] = processor.hardware.read(at) }
  }

  has_halted
}

// What the job's next `count` instructions would take on this core, or none if it can't perform
// them all.
pub fn Translation.cycles_for(self, take job: Context, count: Int) -> Int? {
  var processor = Processor(@core()), trace = Trace {}
  _ = @run(edit processor, edit job, edit trace, Int.max_value(), count)
  if trace.pcs.size == count { processor.clock } else { none }
}

// Whether two translations of the program differ at most in which registers they use, so that any
// work takes just as long with either.
pub fn Translation.is_timed_like(self, other: Translation, program: [Instruction]) -> Bool {
  @worst_costs == other.worst_costs
    and @map.homes.map(home => home is none) == other.map.homes.map(home => home is none)
    and program.all(instruction => {
      substitutes.perform_on(@core(), instruction)
        == substitutes.perform_on(other.core(), instruction)
    })
}

// Shows which of the job's registers were moved, and what each instruction became.
pub fn Translation.listing(self, program: [Instruction]) -> Text {
  var text = ""
  used = Set.of(program.flat_map(instruction => instruction.registers()))
  for register in used.keys().sorted() {
    match @map.homes[register] {
      some(home) => if home != register { text.add("r{register} is kept in r{home}\n") }
      none => text.add("r{register} is kept in memory\n")
    }
  }

  for pc, original in program {
    for at in @starts[pc]..@starts[pc + 1] {
      left = if at == @starts[pc] { "{"{pc}".pad_start(5)}  {original}" } else { "" }
      right = if @can_perform(u32(pc)) { "{@code[at].instruction}" } else { "(can't be performed)" }
      text.add("{left.pad_end(30)} {"{at}".pad_start(5)}  {right}\n")
    }
  }

  text
}
