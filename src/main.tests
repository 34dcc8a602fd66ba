// These tests run the real main on a simulated machine.
import server/scenarios { CommandResult, run_command, write_file }

fn with_tool(scene: fn()) { scenarios.run(main, autostart: false, scene) }

fn refusal(message: Str) -> CommandResult {
  CommandResult { exit_code: 2, stderr: "makedo: {message}\n" }
}

test "assemble writes the bytes, or says what's wrong" with scenarios {
  with_tool(() => {
    write_file("good.s", "add r4, r1, r2\n")
    write_file("bad.s", "halt\nnop\n")
    expect run_command("assemble good.s").stdout.bytes == [4, 0x41, 2, 0]
    expect run_command("assemble bad.s")
      == refusal("bad.s: line 2: there's no instruction called nop")
    expect run_command("assemble gone.s") == refusal("gone.s: no such file or folder")
  })
}
