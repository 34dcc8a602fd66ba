// Helpers for the tests in commands/, which run the real main on a simulated machine.
import server/scenarios { CommandResult, write_file }
import ./samples { repeating }

pub fn with_tool(scene: fn()) { scenarios.run(main, autostart: false, scene) }

pub fn write_program(path: Str, source: Str) {
  write_file(path, isa.encode(assembler.assemble(source)))
}

// Runs the tool with some programs already written.
pub fn with_programs(scene: fn()) {
  with_tool(() => {
    write_program("adds", repeating("add", 199))
    write_program("muls", repeating("mul", 20))
    write_program("shifts", repeating("shl", 94))
    write_program("pair", "add r0, r1, r2\nhalt")
    write_program("h", "halt")
    additions = List.filled_by(6, d => "add r{d}, r{d + 1}, r{d + 2}\n").join("")
    write_program("wide", additions.repeat(10) + "halt")
    scene()
  })
}

pub fn refusal(message: Str) -> CommandResult {
  CommandResult { exit_code: 2, stderr: "makedo: {message}\n" }
}
