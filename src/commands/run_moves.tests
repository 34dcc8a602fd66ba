// How jobs move between cores, as `run` reports it.
import server/scenarios { CommandResult, run_command, write_file }
import ../main { with_tool, write_program }
import ../samples { repeating }

const one_multiplies = "core 0: healthy\ncore 1: mul mulh\n"

// The rows for jobs of `quick` that follow job 1, given where each ran.
fn quick_rows(cycles: Int, routes: [Str]) -> Text {
  count = "{cycles}".pad_start(3)
  rows = List.filled_by(routes.size, at => {
    id = "{at + 2}".pad_start(3)
    "{id}  quick     0           {count}     {count}         {count}  {routes[at]}"
  })

  rows.join("\n")
}

// With zeros, these are faster on `mulh shr`, though their worst case is better on `mul shl`.
fn write_scaling() {
  write_program("scale", "mul r2, r1, r4\nshr r2, r2, r3\n".repeat(300) + "halt")
}

test "--no-swaps and --move-cost each keep a slow job where it is" with scenarios {
  with_tool(() => {
    write_file("chip", "core 0: multipliers\ncore 1: r17-r19\n")
    write_program("job", "mov r1, 99\nx: mul r0, r1, r1\nsub r1, r1, 1\njnz x\nhalt")
    expect run_command("run chip job").stdout.contains("  0 > 1\n")
    for option in ["--no-swaps", "--move-cost 100000"] {
      expect run_command("run chip job {option}").stdout.contains("  0\n\nchip ")
    }
  })
}

test "a job is passed between cores even with --no-swaps, and pays for each move" with scenarios {
  with_tool(() => {
    write_file("chip.txt", "# Probed twice\n\ncore 0: mulh, r1-r19\ncore  1 : r1-r9,r10-r19 mul\n")
    write_program("both", "mul r0, r0, r0\nmulh r0, r0, r0\nmul r0, r0, r0\nhalt")
    expect run_command("run chip.txt both --move-cost=50 --no-swaps") == CommandResult {
      stdout: """
        core  dead parts   instructions  busy cycles
           0  mulh r1-r19             3            7
           1  mul r1-r19              1            3

        job  program  r0  instructions  cycles  if healthy  ran on
          0  both      0             4      10          10  0 > 0 (2 moves)

        chip     jobs finished  instructions  cycles  per cycle
        broken          1 of 1             4     110      0.036
        healthy         1 of 1             4      10      0.400

        throughput: 9.0% of a healthy chip

        """,
    }
  })
}

test "a slow job swaps with a job that has yet to run" with scenarios {
  with_tool(() => {
    write_file("chip", one_multiplies)
    write_program("quick", repeating("add", 99))
    write_program("slow", repeating("mul", 600))
    routes = List<Str>.filled(9, "0") + ["0 > 1"] + List<Str>.filled(17, "1") + ["0", "1"]
    expect run_command("run chip quick slow" + " quick".repeat(29)) == CommandResult {
      stdout: """
        core  dead parts  instructions  busy cycles
           0  -                  1,681        2,841
           1  mul mulh           1,920        2,940

        job  program  r0  instructions  cycles  if healthy  ran on
          0  quick     0           100     100         100  0
          1  slow      0           601   2,781       1,801  1 > 0
        {quick_rows(100, routes)}

        chip     jobs finished  instructions  cycles  per cycle
        broken        31 of 31         3,601   3,140      1.147
        healthy       31 of 31         3,601   2,401      1.500

        throughput: 76.4% of a healthy chip

        """,
    }
  })
}

test "a slow job swaps with a job that has only just begun" with scenarios {
  with_tool(() => {
    write_file("chip", one_multiplies)
    write_program("quick", repeating("add", 63))
    write_program("slow", repeating("mul", 600))
    routes =
      List<Str>.filled(14, "0") + ["0 > 1"] + List<Str>.filled(27, "1") + ["0", "1", "0", "1"]
    expect run_command("run chip quick slow" + " quick".repeat(46)) == CommandResult {
      stdout: """
        core  dead parts  instructions  busy cycles
           0  -                  1,709        2,869
           1  mul mulh           1,900        2,920

        job  program  r0  instructions  cycles  if healthy  ran on
          0  quick     0            64      64          64  0
          1  slow      0           601   2,781       1,801  1 > 0
        {quick_rows(64, routes)}

        chip     jobs finished  instructions  cycles  per cycle
        broken        48 of 48         3,609   3,120      1.157
        healthy       48 of 48         3,609   2,432      1.484

        throughput: 77.9% of a healthy chip

        """,
    }
  })
}

test "a job that starts late in a round moves at the first check" with scenarios {
  with_tool(() => {
    write_file("chip", one_multiplies)
    write_program("a", repeating("add", 799))
    write_program("b", repeating("add", 699))
    write_program("slow", repeating("mul", 100))
    expect run_command("run chip a b slow --move-cost=20") == CommandResult {
      stdout: """
        core  dead parts  instructions  busy cycles
           0  -                    895        1,083
           1  mul mulh             706        1,012

        job  program  r0  instructions  cycles  if healthy  ran on
          0  a         0           800     800         800  0
          1  b         0           700     700         700  1
          2  slow      0           101     595         301  1 > 0

        chip     jobs finished  instructions  cycles  per cycle
        broken          3 of 3         1,601   1,315      1.217
        healthy         3 of 3         1,601   1,001      1.599

        throughput: 76.1% of a healthy chip

        """,
    }
  })
}

test "a swap comes a round late if the neighbor's new job is unlike its last" with scenarios {
  with_tool(() => {
    write_file("chip", one_multiplies)
    write_program("first", repeating("mul", 233))
    write_program("slow", repeating("mul", 200))
    write_program("adds", repeating("add", 1499))
    expect run_command("run chip first slow adds --move-cost=100") == CommandResult {
      stdout: """
        core  dead parts  instructions  busy cycles
           0  -                  1,696        2,484
           1  mul mulh             239        2,228

        job  program  r0  instructions  cycles  if healthy  ran on
          0  first     0           234     700         700  0
          1  slow      0           201   2,512         601  1 > 0
          2  adds      0         1,500   1,500       1,500  0 > 1

        chip     jobs finished  instructions  cycles  per cycle
        broken          3 of 3         1,935   2,612      0.741
        healthy         3 of 3         1,935   2,101      0.921

        throughput: 80.4% of a healthy chip

        """,
    }
  })
}

test "a steady loop ends on the core where it's really faster, whichever is listed first"
    with scenarios {
  with_tool(() => {
    write_program(
      "scale",
      """
        mov r3, 8
        mov r4, 3
        mov r1, 20000
        next: mul r2, r1, r4
        shr r2, r2, r3
        add r0, r0, r2
        sub r1, r1, 1
        jnz next
        halt
        """,
    )

    (first, second, route, score) =
      each(("mulh shr", "mul shl", "0", "25.9"), ("mul shl", "mulh shr", "0 > 1", "25.8"))
    write_file("chip", "core 0: {first}\ncore 1: {second}\n")
    report = run_command("run chip scale").stdout
    expect report.contains("  {route}\n\nchip ") and report.contains("throughput: {score}%")
  })
}

test "a job doesn't move to an idle core that's faster only for other values" with scenarios {
  with_tool(() => {
    write_file("chip.txt", "core 0: mulh shr\ncore 1: mul shl\n")
    write_scaling()
    expect run_command("run chip.txt scale") == CommandResult {
      stdout: """
        core  dead parts  instructions  busy cycles
           0  mulh shr             601        4,201
           1  mul shl                0            0

        job  program  r0  instructions  cycles  if healthy  ran on
          0  scale     0           601   4,201       1,201  0

        chip     jobs finished  instructions  cycles  per cycle
        broken          1 of 1           601   4,201      0.143
        healthy         1 of 1           601   1,201      0.500

        throughput: 28.5% of a healthy chip

        """,
    }
  })
}

test "a job moves to an idle core that's faster for the values that it has" with scenarios {
  with_tool(() => {
    write_file("chip.txt", "core 0: mul shl\ncore 1: mulh shr\n")
    write_scaling()
    expect run_command("run chip.txt scale") == CommandResult {
      stdout: """
        core  dead parts  instructions  busy cycles
           0  mul shl               43        1,033
           1  mulh shr             558        3,904

        job  program  r0  instructions  cycles  if healthy  ran on
          0  scale     0           601   4,937       1,201  0 > 1

        chip     jobs finished  instructions  cycles  per cycle
        broken          1 of 1           601   5,137      0.117
        healthy         1 of 1           601   1,201      0.500

        throughput: 23.3% of a healthy chip

        """,
    }
  })
}
