// The command line. This is the only module that reads files or prints.
import cli
import io
import system
import ./assembler
import ./chip { Chip }
import ./comparison { compare }
import ./grading { Program, Trial }
import ./isa { Instruction }
import ./lot { NamedChip }
import ./percent { Percent }
import ./report
import ./scheduler { Policy, Workload, max_jobs }
import ./sheet { Row }
import ./translation { Translation }

// No file is read without a limit, and nothing that's over one is shown or written.
// `compare` has the limits on what's run.
claim never uses files except [io.read, io.read_text]
claim before io.read(_, max_bytes) { max_bytes <= 4 * 65_536 }
claim before io.read_text(_, max_bytes) { max_bytes <= 16_777_216 }

claim before Translation.listing(_, program) { program.size <= 65_536 }
claim before isa.encode(program) { program.size <= 65_536 }

const max_text_bytes = 16_777_216
const max_graded_programs = 6

const too_many_jobs: Text =
  "a run can have at most {max_jobs.with_commas()} jobs, counting programs times copies"

const too_much_text: Text =
  "a list of dead parts or an assembly source can have at most {max_text_bytes.with_commas()} bytes"

const too_large_a_lot: Text = "a lot can have at most {max_text_bytes.with_commas()} bytes"

// Emulates a multiprocessor that has different units broken on each core.
type Command =
  | run(chip: cli.File, programs: Programs, RunOptions)  // compare the chip with a healthy one
  // grade each chip of a lot against a pass mark, with the programs in every order
  | grade(lot: cli.File, programs: Programs, RunOptions, GradeOptions)
  | show(chip: cli.File, core: Size, program: cli.File)  // list what a program becomes on one core
  | assemble(source: cli.File)  // write the program bytes for an assembly file to standard output

type Programs = List<cli.File> where it.size > 0, "name at least one program"
type Positive = Int where it > 0, "has to be at least 1"
type PartCount = Int where 0 <= it <= chip.core_part_count, "has to be from 0 to 24"

data RunOptions {
  copies: Positive = 1,  // how many jobs to make of each program
  move_cost: u32 = 200,  // the cycles that it takes to move a job to another core
  max_steps: Positive = 100_000_000,  // stop a job after this many of its own instructions
  no_swaps: Bool,  // move a job only when its core can't perform its next instruction
  // set a core aside if it has more dead parts than this
  max_dead: PartCount = chip.core_part_count,
}

data GradeOptions {
  pass: Percent = 900,  // the percentage that a chip has to reach in every order
  csv: Bool,            // print only the heading and the rows, with commas between fields
}

Command is cli.Cli
RunOptions is cli.Cli
GradeOptions is cli.Cli { pass as "--pass MARK" }

fn RunOptions.policy(self) -> Policy {
  Policy {
    move_cost: @move_cost,
    max_steps: @max_steps,
    may_swap: not @no_swaps,
    max_dead: @max_dead,
  }
}

data BadInput { message: Text }

fn bad_input(file: cli.File, problem: Str) -> BadInput {
  BadInput { message: "{file.text()}: {problem}" }
}

fn unreadable(file: cli.File, e: io.Error, limit: Str) -> BadInput {
  if e.reason == :too_large {
    bad_input(file, limit)
  } else {
    BadInput { message: "{e.unquoted()}" }
  }
}

fn read_text(file: cli.File, limit: Str = too_much_text) -> Text {
  io.read_text(file.path(), max_text_bytes) catch e { fail unreadable(file, e, limit) }
}

fn read_chip(file: cli.File) -> Chip {
  text = read_text(file)
  chip.parse(text) catch e { fail bad_input(file, "{e}") }
}

fn read_lot(file: cli.File) -> List<NamedChip> {
  text = read_text(file, too_large_a_lot)
  lot.parse(text) catch e { fail bad_input(file, "{e}") }
}

fn read_program(file: cli.File) -> List<Instruction> {
  claim if succeeds {
    isa.is_program(result) and result.size <= isa.max_instructions
  }

  bytes = io.read(file.path(), 4 * isa.max_instructions) catch e {
    fail unreadable(file, e, isa.too_long)
  }

  isa.decode(bytes) catch e { fail bad_input(file, "{e}") }
}

fn check_job_count(program_files: Programs, options: RunOptions) {
  if options.copies > max_jobs / program_files.size { fail BadInput { message: too_many_jobs } }
}

fn run(chip_file: cli.File, program_files: Programs, options: RunOptions) -> u8 {
  check_job_count(program_files, options)

  cores = read_chip(chip_file)
  workload = Workload { programs: program_files.map(read_program), copies: options.copies }
  comparison = compare(cores, workload, options.policy())
  names = program_files.map(file => "{file.text()}")
  io.write_stdout(report.text(comparison, names))
  if comparison.has_all_finished() { 0 } else { 1 }
}

fn read_program_to_grade(file: cli.File, policy: Policy) -> Program {
  program = Program(system.raw_name_bytes(file.text()), read_program(file))
  if program.why_it_cannot_finish(policy) is some(reason) {
    fail bad_input(file, "it wouldn't finish on a healthy chip, since {reason}")
  }

  program
}

fn grade(
  lot_file: cli.File,
  program_files: Programs,
  options: RunOptions,
  own: GradeOptions,
) -> u8 {
  if program_files.size > max_graded_programs {
    fail BadInput { message: "grade takes at most {max_graded_programs} programs" }
  }

  check_job_count(program_files, options)

  chips = read_lot(lot_file)
  policy = options.policy()
  programs = program_files.map(file => read_program_to_grade(file, policy))
  trial = Trial(programs, options.copies, policy, own.pass)

  rows = chips.map(each => Row { name: each.name, finding: grading.examine(each.cores, trial) })
  io.write_stdout(
    if own.csv { sheet.as_csv(rows) } else { sheet.for_people(rows, own.pass).into_bytes() }
  )
  if sheet.passed_count(rows) == rows.size { 0 } else { 1 }
}

fn show(chip_file: cli.File, number: Size, program_file: cli.File) -> u8 {
  cores = read_chip(chip_file)
  core = cores.get(number) else fail bad_input(chip_file, "there's no core {number}")
  program = read_program(program_file)
  io.write_stdout("core {number}: {core}\n" + Translation(program, core).listing(program))
  0
}

fn assemble(file: cli.File) -> u8 {
  source = read_text(file)
  program = assembler.assemble(source) catch e { fail bad_input(file, "{e}") }
  io.write_stdout(isa.encode(program))
  0
}

fn perform(command: Command) -> u8 {
  match command {
    :run(chip_file, programs, options) => run(chip_file, programs, options)
    :grade(lot_file, programs, options, own) => grade(lot_file, programs, options, own)
    :show(chip_file, core, program) => show(chip_file, core, program)
    :assemble(source) => assemble(source)
  }
}

fn main() -> u8 {
  command = cli.read<Command>("makedo") catch e {
    // This number doesn't fit in an Int, so it never comes to `run`'s test.
    if "{e}".contains("--copies is out of range") {
      return io.report(2, "makedo: --copies is out of range: {system.unquoted_line(too_many_jobs)}")
    }

    return cli.report(e)
  }

  perform(command) catch failure {
    match failure {
      BadInput(bad) => io.report(2, "makedo: {system.unquoted_line(bad.message)}")
      io.Error(e) => io.report(3, "makedo: the output is incomplete: {e}")
    }
  }
}
