// What `--max-dead` does to a run.
import server/scenarios { CommandResult, run_command, write_file }
import ../main { refusal, with_programs, write_program }
import ../samples { repeating }

test "a core that's set aside keeps its row, and the healthy chip still uses it" with scenarios {
  with_programs(() => {
    write_file("chip.txt", "core 0: healthy\ncore 1: r3\ncore 2: mul mulh shl shr\n")
    expect run_command("run chip.txt muls --copies=3 --no-swaps --max-dead=3") == CommandResult {
      stdout: """
        core  dead parts        instructions  busy cycles
           0  -                           42          122
           1  r3                          21           61
           2  mul mulh shl shr             0            0
        set aside: 2

        job  program  r0  instructions  cycles  if healthy  ran on
          0  muls      0            21      61          61  0
          1  muls      0            21      61          61  1
          2  muls      0            21      61          61  0

        chip     jobs finished  instructions  cycles  per cycle
        broken          3 of 3            63     122      0.516
        healthy         3 of 3            63      61      1.033

        throughput: 50.0% of a healthy chip

        """,
    }
  })
}

test "each dead part counts once, however often it's listed" with scenarios {
  with_programs(() => {
    chip_text = """
      core 0: multipliers mul r16
      core 1: shl r3 r18-r19
      core 2: r4-r6 r5
      core 3: multipliers shifters
      """

    write_file("chip.txt", chip_text)
    expect run_command("run chip.txt adds shifts --copies=2 --max-dead=3") == CommandResult {
      stdout: """
        core  dead parts        instructions  busy cycles
           0  mul mulh r16               295          295
           1  shl r3 r18-r19               0            0
           2  r4-r6                      295          295
           3  mul mulh shl shr             0            0
        set aside: 1, 3

        job  program  r0  instructions  cycles  if healthy  ran on
          0  adds      0           200     200         200  0
          1  shifts    0            95      95          95  2
          2  adds      0           200     200         200  2
          3  shifts    0            95      95          95  0

        chip     jobs finished  instructions  cycles  per cycle
        broken          4 of 4           590     295      2.000
        healthy         4 of 4           590     200      2.950

        throughput: 67.7% of a healthy chip

        """,
    }
  })
}

test "a core with just as many dead parts as are allowed stays in use" with scenarios {
  with_programs(() => {
    write_file("chip.txt", "core 0: healthy\ncore 1: mul mulh shl shr\n")
    expect run_command("run chip.txt adds muls --max-dead=4") == CommandResult {
      stdout: """
        core  dead parts        instructions  busy cycles
           0  -                          201          201
           1  mul mulh shl shr            20        1,040

        job  program  r0  instructions  cycles  if healthy  ran on
          0  adds      0           200     200         200  0
          1  muls      0            21   1,041          61  1 > 0

        chip     jobs finished  instructions  cycles  per cycle
        broken          2 of 2           221   1,241      0.178
        healthy         2 of 2           221     200      1.105

        throughput: 16.1% of a healthy chip

        """,
    }
  })
}

test "no core is set aside at --max-dead=24, or without the option" with scenarios {
  with_programs(() => {
    write_file("chip", "core 0: healthy\ncore 1: multipliers shifters r0-r19\n")
    plain = run_command("run chip h h")
    expect not plain.stdout.contains("set aside") and plain.stdout.contains("throughput: 100.0%")
    expect run_command("run chip h h --max-dead=24") == plain
    expect run_command("run chip h h --max-dead=23").stdout.contains("\nset aside: 1\n\n")
  })
}

test "a slow job stays where it is if the only idle core is set aside" with scenarios {
  with_programs(() => {
    write_file("chip.txt", "core 0: mul mulh\ncore 1: r17 r18 r19\n")
    write_program("long-muls", repeating("mul", 300))
    expect run_command("run chip.txt long-muls --max-dead=2") == CommandResult {
      stdout: """
        core  dead parts  instructions  busy cycles
           0  mul mulh             301       15,601
           1  r17-r19                0            0
        set aside: 1

        job  program    r0  instructions  cycles  if healthy  ran on
          0  long-muls   0           301  15,601         901  0

        chip     jobs finished  instructions  cycles  per cycle
        broken          1 of 1           301  15,601      0.019
        healthy         1 of 1           301     901      0.334

        throughput: 5.7% of a healthy chip

        """,
    }
  })
}

test "a core that's set aside keeps its place in the ring" with scenarios {
  with_programs(() => {
    chip_text = """
      core 0: mul mulh
      core 1: r10 r11 r12 r13 r14 r15 r16 r17 r18 r19
      core 2: healthy
      core 3: r10 r11 r12 r13 r14 r15 r16 r17 r18 r19
      """

    write_file("chip.txt", chip_text)
    write_program("long-adds", repeating("add", 1499))
    write_program("long-muls", repeating("mul", 300))
    expect run_command("run chip.txt long-adds long-muls --max-dead=2") == CommandResult {
      stdout: """
        core  dead parts  instructions  busy cycles
           0  mul mulh              39        2,028
           1  r10-r19                0            0
           2  -                  1,762        2,284
           3  r10-r19                0            0
        set aside: 1, 3

        job  program    r0  instructions  cycles  if healthy  ran on
          0  long-adds   0         1,500   1,500       1,500  2
          1  long-muls   0           301   2,812         901  0 > 2

        chip     jobs finished  instructions  cycles  per cycle
        broken          2 of 2         1,801   3,012      0.598
        healthy         2 of 2         1,801   1,500      1.201

        throughput: 49.8% of a healthy chip

        """,
    }
  })
}

test "a job that a core can perform isn't impossible, even if every core is set aside"
    with scenarios {
  with_programs(() => {
    write_file("chip", "core 0: r3\ncore 1: r4 r5\n")
    expect run_command("run chip pair --max-dead=0") == CommandResult {
      stdout: """
        core  dead parts  instructions  busy cycles
           0  r3                     2            2
           1  r4-r5                  0            0
        set aside: 0, 1

        job  program  r0  instructions  cycles  if healthy  ran on
          0  pair      0             2       2           2  0

        chip     jobs finished  instructions  cycles  per cycle
        broken          1 of 1             2       2      1.000
        healthy         1 of 1             2       2      1.000

        throughput: 100.0% of a healthy chip

        """,
    }
  })
}

test "--max-dead has to be a whole number from 0 to 24" with scenarios {
  with_programs(() => {
    write_file("chip.txt", "core 0: healthy\n")
    write_file("lot.txt", "chip A\ncore 0: healthy\n")
    command = each("run chip.txt h", "grade lot.txt h")
    for rest in ["=25", "=-1", " -1"] {
      expect run_command("{command} --max-dead{rest}")
        == refusal("--max-dead: has to be from 0 to 24 (see --help)")
    }

    for value in ["", "1.5", "2.0", "1e1", "0x3", "few"] {
      expect run_command("{command} --max-dead={value}")
        == refusal("--max-dead has to be an integer (see --help)")
    }

    expect run_command("{command} --max-dead=99999999999999999999")
      == refusal("--max-dead is out of range (see --help)")
    expect run_command("{command} --max-dead")
      == refusal("--max-dead needs a value after it: N (see --help)")
  })
}
