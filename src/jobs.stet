// A job on its way through the machine, and the rule for when it can't go on.
import ./chip { Core }
import ./isa { Instruction }
import ./meaning
import ./processor { Context, Flags }
import ./substitutes

pub type Ending = finished | impossible | ran_off_end | out_of_steps

pub data Progress {
  steps: Size = 0,  // The job's own instructions, however many each became.
  cycles: Int = 0,  // The time spent executing them.
  moves: Int = 0,
  first_core: Size? = none,
  last_core: Size? = none,
}

pub data Job {
  id: Size,
  program: Size,
  context: Context = Context {},
  progress: Progress = Progress {},
}

// What's kept of a job's state when it ends. Its memory could be 128 KB, so that's only a hash.
pub data FinalState {
  pc: u32,
  registers: [u16; isa.job_register_count],
  flags: Flags,
  memory_hash: u64,
}

pub data Outcome {
  id: Size,
  program: Size,
  ending: Ending,
  time: Int,
  progress: Progress,
  state: FinalState,
}

pub fn Job.outcome(self, ending: Ending, time: Int) -> Outcome {
  claim result.id == @id and result.program == @program and result.progress == @progress
  claim result.ending == ending and result.time == time
  claim result.state.pc == @context.pc and result.state.flags == @context.flags
  claim result.state.memory_hash == @context.memory.hash()
  claim every register, word in result.state.registers { word == @context.save_area[register] }

  var registers = [u16(0); isa.job_register_count]
  registers[..].copy_from(@context.save_area[..isa.job_register_count])
  state = FinalState {
    pc: @context.pc,
    registers,
    flags: @context.flags,
    memory_hash: @context.memory.hash(),
  }

  Outcome { id: @id, program: @program, ending, time, progress: @progress, state }
}

pub spec fn can_go_on(core: Core, programs: [List<Instruction>], job: Job) -> Bool {
  programs.get(job.program) is some(program)
    and program.get(job.context.pc) is some(next)
    and substitutes.perform_on(core, next) is not none
}

pub spec fn is_stuck_everywhere(cores: [Core], program: [Instruction], pc: u32) -> Bool {
  pc < program.size and every core in cores { not substitutes.can_perform(core, program[pc]) }
}

// Whether the outcome has a healthy machine's registers and flags after as many instructions, and
// gives a true reason for ending there.
pub spec fn Outcome.is_true(self, cores: [Core], program: [Instruction], max_steps: Int) -> Bool {
  ideal = meaning.after_steps(program, @progress.steps) else return false
  is_reason_true = match @ending {
    :finished => true
    :impossible =>
      is_stuck_everywhere(cores, program, @state.pc) and not cores.any(core => core.is_healthy())
    :ran_off_end => @state.pc >= program.size
    :out_of_steps => @progress.steps >= max_steps
  }

  is_reason_true
    and (@ending == :finished) == ideal.has_halted
    and @state.pc == ideal.at
    and @state.flags == ideal.state.flags
    and every register, word in @state.registers { word == ideal.state.registers[register] }
}

// Says why a job that hasn't halted can't go on, or none if some core can take it further.
pub fn why_it_ends(cores: [Core], program: [Instruction], pc: u32, steps_left: Int) -> Ending? {
  // A job that has steps left is impossible exactly when no core can perform its next instruction.
  claim (result == :impossible) == (steps_left > 0 and is_stuck_everywhere(cores, program, pc))

  claim if result is none {
    pc < program.size and any core in cores { substitutes.can_perform(core, program[pc]) }
  }

  // It's never given up while some core has two working registers, whichever units are dead, or
  // while one has a single register and the instruction is a shift, or its b is a constant.
  claim if result == :impossible {
    Instruction { op, b, .. } = program[pc]
    enough = if op is :shl | :shr | :sar or b is :constant(_) { 1 } else { 2 }
    every core in cores { core.dead_registers.count(is_dead => not is_dead) < enough }
  }

  next = program.get(pc) else return :ran_off_end
  if steps_left <= 0 { return :out_of_steps }
  if cores.any(core => substitutes.can_perform(core, next)) { none } else { :impossible }
}
