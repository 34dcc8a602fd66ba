// The listings that `show` prints.
import server/scenarios { CommandResult, run_command, write_file }
import ../main { refusal, with_tool, write_program }

test "show lists what a program becomes on one core" with scenarios {
  with_tool(() => {
    write_file("chip", "core 0: healthy\ncore 1: shl r1\n")
    write_program("job", "shl r1, r1, 1\nhalt")
    expect run_command("show chip 1 job").stdout == """
      core 1: shl r1
      r1 is kept in r16
          0  shl r1, r1, 1               0  add r16, r16, r16
                                         1  or r16, r16, 0
          1  halt                        2  halt

      """
    expect run_command("show chip 2 job") == refusal("chip: there's no core 2")
    expect run_command("show chip 0 chip")
      == refusal("chip: instruction 7, at byte 28, is cut short")
  })
}

test "show gives a dead register a spare, and then one that the program doesn't name"
    with scenarios {
  with_tool(() => {
    write_file("chip.txt", "core 0: healthy\ncore 1: r1 r3 r16 r18-r19\n")
    write_program("keep", "store r1, r3\nload r2, r3\nadd r1, r2, r1\nhalt")
    expect run_command("show chip.txt 1 keep") == CommandResult {
      stdout: """
        core 1: r1 r3 r16 r18-r19
        r1 is kept in r17
        r3 is kept in r0
            0  store r1, r3                0  store r17, r0
            1  load r2, r3                 1  load r2, r0
            2  add r1, r2, r1              2  add r17, r2, r17
            3  halt                        3  halt

        """,
    }
  })
}

test "show lists values that are kept in memory, and what can't be performed" with scenarios {
  with_tool(() => {
    write_file("chip.txt", "core 0: r0-r18\n")
    write_program("mixed", "top: mov r0, r1\nadd r0, r1, r2\njz top\nhalt")
    expect run_command("show chip.txt 0 mixed") == CommandResult {
      stdout: """
        core 0: r0-r18
        r0 is kept in memory
        r1 is kept in memory
        r2 is kept in memory
            0  mov r0, r1                  0  fill r19, 1
                                           1  mov r19, r19
                                           2  spill r19, 0
            1  add r0, r1, r2              3  (can't be performed)
            2  jz 0                        4  jz 0
            3  halt                        5  halt

        """,
    }
  })
}
