// The report that `run` prints, its exit codes, and what it refuses.
import server/scenarios { CommandResult, run_command, write_file }
import ../main { refusal, with_tool, write_program }
import ../samples { repeating }

test "run reports each core, each job and the throughput" with scenarios {
  with_tool(() => {
    write_file("chip", "core 0: shifters r0\ncore 1: healthy\n")
    write_program("job", "mov r0, 5\nshl r0, r0, 3\nhalt")
    expect run_command("run chip job --copies 2") == CommandResult {
      stdout: """
        core  dead parts  instructions  busy cycles
           0  shl shr r0             3            6
           1  -                      3            3

        job  program  r0  instructions  cycles  if healthy  ran on
          0  job      40             3       3           3  1
          1  job      40             3       6           3  0

        chip     jobs finished  instructions  cycles  per cycle
        broken          2 of 2             6       6      1.000
        healthy         2 of 2             6       3      2.000

        throughput: 50.0% of a healthy chip

        """,
    }
  })
}

test "a report shows a job's moves, and lists only the jobs that can't finish" with scenarios {
  with_tool(() => {
    write_file("chip", "core 0: mulh r1-r19\ncore 1: mul r1-r19\n")
    write_program("twice", "mul r0, r0, r0\nmulh r0, r0, r0\nmul r0, r0, r0\nhalt")
    write_program("once", "mulh r0, r0, r0\nmul r0, r0, r0\nhalt")
    write_program("never", "add r0, r1, r2")
    report = run_command("run chip twice once never").stdout
    expect report.contains("  0 > 0 (2 moves)\n") and report.contains("  1 > 0\n")
    expect report.contains("  -\n\njob 2 (never) is impossible") and report.count("\njob ") == 2
    expect run_command("show chip 0 never").stdout.ends_with("0  (can't be performed)\n")
    expect run_command("run chip gone") == refusal("gone: no such file or folder")
  })
}

test "run names each job that can't finish, and exits with 1" with scenarios {
  with_tool(() => {
    write_file("chip", "core 0: r1-r19\n")
    write_program("sum", "mov r1, 1\nadd r0, r1, r2\nhalt")
    write_program("spin", "x: jmp x")
    write_program("empty", "")
    result = run_command("run chip sum spin empty --max-steps 50")
    expect result.exit_code == 1
    expect result.stdout.contains("""
      job 0 (sum) is impossible: no core can perform instruction 1, add r0, r1, r2
      job 1 (spin) was stopped by --max-steps, at instruction 0
      job 2 (empty) ran off the end of its program without a halt
      """)
    expect ["sum", "spin", "empty"].all(name => result.stdout.contains("{name.pad_end(7)}   -  "))
    expect result.stdout.ends_with("throughput: 0.0% of a healthy chip\n")
  })
}

test "run's report accounts for jobs that can't finish, each in its own way" with scenarios {
  with_tool(() => {
    write_file("chip.txt", "core 0: r1-r19\ncore 1: mul r1-r19\n")
    write_program("adds", repeating("add", 9))
    write_program("pairs", "add r0, r0, r0\n".repeat(3) + "add r0, r1, r2\n".repeat(86) + "halt")
    write_program("spin", "top: add r0, r0, r0\njmp top")
    write_program("open", "add r0, r0, r0\n".repeat(2))
    expect run_command("run chip.txt adds pairs spin open --max-steps=100") == CommandResult {
      exit_code: 1,
      stdout: """
        core  dead parts  instructions  busy cycles
           0  r1-r19                12           12
           1  mul r1-r19           103          103

        job  program  r0  instructions  cycles  if healthy  ran on
          0  adds      0            10      10          10  0
          1  pairs     -             3       3          90  1
          2  spin      -           100     100         100  1
          3  open      -             2       2           2  0

        job 1 (pairs) is impossible: no core can perform instruction 3, add r0, r1, r2
        job 2 (spin) was stopped by --max-steps, at instruction 0
        job 3 (open) ran off the end of its program without a halt

        chip     jobs finished  instructions  cycles  per cycle
        broken          1 of 4            10      10      1.000
        healthy         2 of 4           100      90      1.111

        throughput: 10.0% of a healthy chip, over the time that the healthy one takes

        """,
    }
  })
}

test "the throughput is unknown if no job finishes on a healthy chip" with scenarios {
  with_tool(() => {
    write_file("chip.txt", "core 0: healthy\n")
    write_program("spin", "top: add r0, r0, r0\njmp top")
    expect run_command("run chip.txt spin --max-steps=5") == CommandResult {
      exit_code: 1,
      stdout: """
        core  dead parts  instructions  busy cycles
           0  -                      5            5

        job  program  r0  instructions  cycles  if healthy  ran on
          0  spin      -             5       5           5  0

        job 0 (spin) was stopped by --max-steps, at instruction 1

        chip     jobs finished  instructions  cycles  per cycle
        broken          0 of 1             0       0          -
        healthy         0 of 1             0       0          -

        throughput: unknown, since no job finishes on a healthy chip either

        """,
    }
  })
}

test "run exits with 1 for a job that's stopped or has no halt, even on a healthy chip"
    with scenarios {
  with_tool(() => {
    write_file("chip", "core 0: healthy\n")
    write_program("good", "halt")
    write_program("bad", each("x: jmp x", "mov r0, 1"))
    expect run_command("run chip good bad --max-steps 50").exit_code == 1
  })
}

test "run refuses bad input" with scenarios {
  with_tool(() => {
    write_file("chip", "core 0: healthy\n")
    write_file("odd", "core 1: healthy\n")
    write_file("junk", "junk")
    write_program("job", "halt")
    expect run_command("run odd job")
      == refusal("odd: line 1: expected the line to begin with 'core 0:'")
    expect run_command("run chip job junk")
      == refusal("junk: instruction 0, at byte 0, has an unknown opcode")
    for rest in ["", "job --copies 0", "job --max-steps 0", "job --move-cost -1"] {
      expect run_command("run chip {rest}").exit_code == 2
    }
  })
}

test "run refuses a program that jumps outside itself" with scenarios {
  with_tool(() => {
    write_file("chip.txt", "core 0: healthy\n")
    write_program("adds", repeating("add", 9))
    write_file("astray", [4, 0, 0, 0, 17, 0, 3, 0, 0, 0, 0, 0])
    expect run_command("run chip.txt adds astray")
      == refusal("astray: instruction 1, at byte 4, jumps outside the program")
  })
}

test "run refuses more than 1,000,000 jobs, counting programs times copies" with scenarios {
  with_tool(() => {
    write_file("chip", "core 0: healthy\n")
    write_program("h", "halt")
    rest = each(
      "--copies=1000001",
      "h --copies=500001",
      "--copies=4294967295",
      "--copies=4294967296",
      "h --copies=9223372036854775807",
    )

    expect run_command("run chip h {rest}")
      == refusal("a run can have at most 1,000,000 jobs, counting programs times copies")
  })
}

test "a number of copies that's too long to read is refused with the limit too" with scenarios {
  with_tool(() => {
    expect run_command("run chip h --copies=99999999999999999999") == refusal(
      "--copies is out of range: a run can have at most 1,000,000 jobs, counting programs times copies"
    )
  })
}
