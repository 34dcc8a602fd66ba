// These tests run the real main on a simulated machine.
import server/scenarios { CommandResult, run_command, write_file }

fn with_tool(scene: fn()) { scenarios.run(main, autostart: false, scene) }

fn refusal(message: Str) -> CommandResult {
  CommandResult { exit_code: 2, stderr: "makedo: {message}\n" }
}

test "assemble writes the bytes, or says what's wrong" with scenarios {
  with_tool(() => {
    write_file("good.s", "add r4, r1, r2\n")
    write_file("bad.s", "halt\nnop\n")
    expect run_command("assemble good.s").stdout.bytes == [4, 0x41, 2, 0]
    expect run_command("assemble bad.s")
      == refusal("bad.s: line 2: there's no instruction called nop")
    expect run_command("assemble gone.s") == refusal("gone.s: no such file or folder")
  })
}

fn write_program(path: Str, source: Str) {
  write_file(path, isa.encode(assembler.assemble(source)))
}

test "show lists what a program becomes on one core" with scenarios {
  with_tool(() => {
    write_file("chip", "core 0: healthy\ncore 1: shl r1\n")
    write_program("job", "shl r1, r1, 1\nhalt")
    expect run_command("show chip 1 job").stdout == """
      core 1: shl r1
      r1 is kept in r16
          0  shl r1, r1, 1               0  add r16, r16, r16
                                         1  or r16, r16, 0
          1  halt                        2  halt

      """
    expect run_command("show chip 2 job") == refusal("chip: there's no core 2")
    expect run_command("show chip 0 chip")
      == refusal("chip: instruction 7, at byte 28, is cut short")
  })
}
