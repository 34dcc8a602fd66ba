// The command line. This is the only module that reads files or prints.
import cli
import io
import system
import ./assembler
import ./isa

// Emulates a multiprocessor that has different units broken on each core.
type Command =
  | assemble(source: cli.File)  // write the program bytes for an assembly file to standard output

Command is cli.Cli

data BadInput { message: Text }

fn bad_input(file: cli.File, problem: Str) -> BadInput {
  BadInput { message: "{file.text()}: {problem}" }
}

fn read_text(file: cli.File) -> Text {
  io.read_text(file.path()) catch e { fail BadInput { message: "{e.unquoted()}" } }
}

fn assemble(file: cli.File) -> u8 {
  source = read_text(file)
  program = assembler.assemble(source) catch e { fail bad_input(file, "{e}") }
  io.write_stdout(isa.encode(program))
  0
}

fn perform(command: Command) -> u8 {
  match command {
    :assemble(source) => assemble(source)
  }
}

fn main() -> u8 {
  command = cli.read<Command>("makedo") catch e { return cli.report(e) }
  perform(command) catch failure {
    match failure {
      BadInput(bad) => io.report(2, "makedo: {system.unquoted_line(bad.message)}")
      io.Error(e) => io.report(3, "makedo: the output is incomplete: {e}")
    }
  }
}
