// LF, CR LF and a lone CR each end a line, in all three text formats.
import random
import server/scenarios { CommandResult, run_command, write_file }
import ../main { refusal, with_programs, with_tool }

test "a lone CR ends a comment in a list of dead parts" with scenarios {
  with_programs(() => {
    write_file("chip.txt", "core 0: healthy # ok\rcore 1: multipliers\r")
    expect run_command("run chip.txt muls --copies=2") == CommandResult {
      stdout: """
        core  dead parts  instructions  busy cycles
           0  -                     22           62
           1  mul mulh              20        1,040

        job  program  r0  instructions  cycles  if healthy  ran on
          0  muls      0            21      61          61  0
          1  muls      0            21   1,041          61  1 > 0

        chip     jobs finished  instructions  cycles  per cycle
        broken          2 of 2            42   1,241      0.034
        healthy         2 of 2            42      61      0.689

        throughput: 4.9% of a healthy chip

        """,
    }
  })
}

test "a lone CR ends a comment in a lot" with scenarios {
  with_programs(() => {
    lot_text = """
      chip A
      core 0: healthy
      core 1: healthy
      core 2: healthy
      core 3: healthy
      chip B
      core 0: healthy
      core 1: mul mulh
      chip C
      core 0: healthy
      chip D
      core 0: healthy
      core 1: r19

      """

    write_file("lot.txt", lot_text.replace("\n", " # seen\r"))
    expect run_command("grade lot.txt adds muls shifts --pass=100 --copies=2") == CommandResult {
      exit_code: 1,
      stdout: """
        chip  worst   best  verdict  cause        mended  worst order
        A     100.0  100.0  pass     -                 -  -
        B      28.6  100.0  slow     multipliers   100.0  adds muls shifts
        C     100.0  100.0  pass     -                 -  -
        D     100.0  100.0  pass     -                 -  -

        passed: 3 of 4 at 100.0%
        with multipliers mended: 1 more
        with shifters mended: 0 more
        with registers mended: 0 more

        """,
    }
  })
}

test "a lone CR ends a comment in an assembly source" with scenarios {
  with_tool(() => {
    write_file("job.s", "add r0, r1, r2 # one\rnext: mul r3, r0, r1\r\n\rhalt\r")
    expect run_command("assemble job.s").stdout.bytes == [4, 1, 2, 0, 12, 0x30, 1, 0, 0, 0, 0, 0]
  })
}

test "a refusal counts one line for each LF, CR LF or lone CR" with scenarios {
  with_programs(() => {
    write_file("lot.txt", "chip A\r\ncore 0: healthy # ok\r\rchip B\ncore 0: mull\r")
    expect run_command("grade lot.txt pair") == refusal(
      "lot.txt: line 5: 'mull' isn't mul, mulh, multipliers, shl, shr, shifters or within r0-r19"
    )
  })
}

test "each text format is read the same, and refused at the same line, however its lines end" (
  seed: u64,
) with scenarios {
  (command, entries) = each(
    ("run text h", ["core 0: healthy", "core 1: mul", "core 2: r3", "core 3: shl"]),
    ("grade text h", ["chip A", "core 0: mul", "chip B", "core 0: healthy"]),
    ("assemble text", ["top:", "add r0, r1, r2", "jz top", "halt"]),
  )

  var rng = random.new(seed)
  var lines = entries.map(entry => entry + ["", " # a note"][rng.below(2)])
  for _ in 0..rng.below(5) {
    lines.insert(rng.below(lines.size + 1), ["", "", "# a note", "a mistake"][rng.below(4)])
  }

  var mixed = ["", "\u{feff}"][rng.below(2)] + lines[0]
  for line in lines[1..] {
    // An LF just after a CR would be part of the same ending.
    mixed.add(["\r", "\r\n", "\n"][rng.below(if mixed.ends_with("\r") { 2 } else { 3 })] + line)
  }

  mixed.add(["", "\r", "\r\n", "\n"][rng.below(4)])
  with_programs(() => {
    write_file("text", lines.join("\n"))
    expected = run_command(command)
    write_file("text", mixed)
    expect run_command(command) == expected
  })
}
