// These tests run the real main on a simulated machine.
import random
import server/scenarios { CommandResult, run_command, write_file }
import ./by_hand { Defects, Task }
import ./samples { repeating }

fn with_tool(scene: fn()) { scenarios.run(main, autostart: false, scene) }

fn refusal(message: Str) -> CommandResult {
  CommandResult { exit_code: 2, stderr: "makedo: {message}\n" }
}

test "assemble writes the bytes, or says what's wrong" with scenarios {
  with_tool(() => {
    write_file("good.s", "add r4, r1, r2\n")
    write_file("bad.s", "halt\nnop\n")
    expect run_command("assemble good.s").stdout.bytes == [4, 0x41, 2, 0]
    expect run_command("assemble bad.s")
      == refusal("bad.s: line 2: there's no instruction called nop")
    expect run_command("assemble gone.s") == refusal("gone.s: no such file or folder")
  })
}

fn write_program(path: Str, source: Str) {
  write_file(path, isa.encode(assembler.assemble(source)))
}

test "show lists what a program becomes on one core" with scenarios {
  with_tool(() => {
    write_file("chip", "core 0: healthy\ncore 1: shl r1\n")
    write_program("job", "shl r1, r1, 1\nhalt")
    expect run_command("show chip 1 job").stdout == """
      core 1: shl r1
      r1 is kept in r16
          0  shl r1, r1, 1               0  add r16, r16, r16
                                         1  or r16, r16, 0
          1  halt                        2  halt

      """
    expect run_command("show chip 2 job") == refusal("chip: there's no core 2")
    expect run_command("show chip 0 chip")
      == refusal("chip: instruction 7, at byte 28, is cut short")
  })
}

test "run reports each core, each job and the throughput" with scenarios {
  with_tool(() => {
    write_file("chip", "core 0: shifters r0\ncore 1: healthy\n")
    write_program("job", "mov r0, 5\nshl r0, r0, 3\nhalt")
    expect run_command("run chip job --copies 2") == CommandResult {
      stdout: """
        core  dead parts  instructions  busy cycles
           0  shl shr r0             3            6
           1  -                      3            3

        job  program  r0  instructions  cycles  if healthy  ran on
          0  job      40             3       3           3  1
          1  job      40             3       6           3  0

        chip     jobs finished  instructions  cycles  per cycle
        broken          2 of 2             6       6      1.000
        healthy         2 of 2             6       3      2.000

        throughput: 50.0% of a healthy chip

        """,
    }
  })
}

test "run names each job that can't finish, and exits with 1" with scenarios {
  with_tool(() => {
    write_file("chip", "core 0: r1-r19\n")
    write_program("sum", "mov r1, 1\nadd r0, r1, r2\nhalt")
    write_program("spin", "x: jmp x")
    write_program("empty", "")
    result = run_command("run chip sum spin empty --max-steps 50")
    expect result.exit_code == 1
    expect result.stdout.contains("""
      job 0 (sum) is impossible: no core can perform instruction 1, add r0, r1, r2
      job 1 (spin) was stopped by --max-steps, at instruction 0
      job 2 (empty) ran off the end of its program without a halt
      """)
    expect ["sum", "spin", "empty"].all(name => result.stdout.contains("{name.pad_end(7)}   -  "))
    expect result.stdout.ends_with("throughput: 0.0% of a healthy chip\n")
  })
}

test "run refuses bad input" with scenarios {
  with_tool(() => {
    write_file("chip", "core 0: healthy\n")
    write_file("odd", "core 1: healthy\n")
    write_file("junk", "junk")
    write_program("job", "halt")
    expect run_command("run odd job")
      == refusal("odd: line 1: expected the line to begin with 'core 0:'")
    expect run_command("run chip job junk")
      == refusal("junk: instruction 0, at byte 0, has an unknown opcode")
    for rest in ["", "job --copies 0", "job --max-steps 0", "job --move-cost -1"] {
      expect run_command("run chip {rest}").exit_code == 2
    }
  })
}

test "run refuses more than 1,000,000 jobs, counting programs times copies" with scenarios {
  with_tool(() => {
    write_file("chip", "core 0: healthy\n")
    write_program("h", "halt")
    rest = each(
      "--copies=1000001",
      "h --copies=500001",
      "--copies=4294967295",
      "--copies=4294967296",
      "h --copies=9223372036854775807",
    )

    expect run_command("run chip h {rest}")
      == refusal("a run can have at most 1,000,000 jobs, counting programs times copies")
  })
}

test "a number of copies that's too long to read is refused with the limit too" with scenarios {
  with_tool(() => {
    expect run_command("run chip h --copies=99999999999999999999") == refusal(
      "--copies is out of range: a run can have at most 1,000,000 jobs, counting programs times copies"
    )
  })
}

test "a report shows a job's moves, and lists only the jobs that can't finish" with scenarios {
  with_tool(() => {
    write_file("chip", "core 0: mulh r1-r19\ncore 1: mul r1-r19\n")
    write_program("twice", "mul r0, r0, r0\nmulh r0, r0, r0\nmul r0, r0, r0\nhalt")
    write_program("once", "mulh r0, r0, r0\nmul r0, r0, r0\nhalt")
    write_program("never", "add r0, r1, r2")
    report = run_command("run chip twice once never").stdout
    expect report.contains("  0 > 0 (2 moves)\n") and report.contains("  1 > 0\n")
    expect report.contains("  -\n\njob 2 (never) is impossible") and report.count("\njob ") == 2
    expect run_command("show chip 0 never").stdout.ends_with("0  (can't be performed)\n")
    expect run_command("run chip gone") == refusal("gone: no such file or folder")
  })
}

test "run exits with 1 for a job that's stopped or has no halt, even on a healthy chip"
    with scenarios {
  with_tool(() => {
    write_file("chip", "core 0: healthy\n")
    write_program("good", "halt")
    write_program("bad", each("x: jmp x", "mov r0, 1"))
    expect run_command("run chip good bad --max-steps 50").exit_code == 1
  })
}

test "--no-swaps and --move-cost each keep a slow job where it is" with scenarios {
  with_tool(() => {
    write_file("chip", "core 0: multipliers\ncore 1: r17-r19\n")
    write_program("job", "mov r1, 99\nx: mul r0, r1, r1\nsub r1, r1, 1\njnz x\nhalt")
    expect run_command("run chip job").stdout.contains("  0 > 1\n")
    for option in ["--no-swaps", "--move-cost 100000"] {
      expect run_command("run chip job {option}").stdout.contains("  0\n\nchip ")
    }
  })
}

const one_multiplies = "core 0: healthy\ncore 1: mul mulh\n"

// The rows for jobs of `quick` that follow job 1, given where each ran.
fn quick_rows(cycles: Int, routes: [Str]) -> Text {
  count = "{cycles}".pad_start(3)
  rows = List.filled_by(routes.size, at => {
    id = "{at + 2}".pad_start(3)
    "{id}  quick     0           {count}     {count}         {count}  {routes[at]}"
  })

  rows.join("\n")
}

test "a slow job swaps with a job that has yet to run" with scenarios {
  with_tool(() => {
    write_file("chip", one_multiplies)
    write_program("quick", repeating("add", 99))
    write_program("slow", repeating("mul", 600))
    routes = List<Str>.filled(9, "0") + ["0 > 1"] + List<Str>.filled(17, "1") + ["0", "1"]
    expect run_command("run chip quick slow" + " quick".repeat(29)) == CommandResult {
      stdout: """
        core  dead parts  instructions  busy cycles
           0  -                  1,681        2,841
           1  mul mulh           1,920        2,940

        job  program  r0  instructions  cycles  if healthy  ran on
          0  quick     0           100     100         100  0
          1  slow      0           601   2,781       1,801  1 > 0
        {quick_rows(100, routes)}

        chip     jobs finished  instructions  cycles  per cycle
        broken        31 of 31         3,601   3,140      1.147
        healthy       31 of 31         3,601   2,401      1.500

        throughput: 76.4% of a healthy chip

        """,
    }
  })
}

test "a slow job swaps with a job that has only just begun" with scenarios {
  with_tool(() => {
    write_file("chip", one_multiplies)
    write_program("quick", repeating("add", 63))
    write_program("slow", repeating("mul", 600))
    routes =
      List<Str>.filled(14, "0") + ["0 > 1"] + List<Str>.filled(27, "1") + ["0", "1", "0", "1"]
    expect run_command("run chip quick slow" + " quick".repeat(46)) == CommandResult {
      stdout: """
        core  dead parts  instructions  busy cycles
           0  -                  1,709        2,869
           1  mul mulh           1,900        2,920

        job  program  r0  instructions  cycles  if healthy  ran on
          0  quick     0            64      64          64  0
          1  slow      0           601   2,781       1,801  1 > 0
        {quick_rows(64, routes)}

        chip     jobs finished  instructions  cycles  per cycle
        broken        48 of 48         3,609   3,120      1.157
        healthy       48 of 48         3,609   2,432      1.484

        throughput: 77.9% of a healthy chip

        """,
    }
  })
}

test "a job that starts late in a round moves at the first check" with scenarios {
  with_tool(() => {
    write_file("chip", one_multiplies)
    write_program("a", repeating("add", 799))
    write_program("b", repeating("add", 699))
    write_program("slow", repeating("mul", 100))
    expect run_command("run chip a b slow --move-cost=20") == CommandResult {
      stdout: """
        core  dead parts  instructions  busy cycles
           0  -                    895        1,083
           1  mul mulh             706        1,012

        job  program  r0  instructions  cycles  if healthy  ran on
          0  a         0           800     800         800  0
          1  b         0           700     700         700  1
          2  slow      0           101     595         301  1 > 0

        chip     jobs finished  instructions  cycles  per cycle
        broken          3 of 3         1,601   1,315      1.217
        healthy         3 of 3         1,601   1,001      1.599

        throughput: 76.1% of a healthy chip

        """,
    }
  })
}

test "a swap comes a round late if the neighbor's new job is unlike its last" with scenarios {
  with_tool(() => {
    write_file("chip", one_multiplies)
    write_program("first", repeating("mul", 233))
    write_program("slow", repeating("mul", 200))
    write_program("adds", repeating("add", 1499))
    expect run_command("run chip first slow adds --move-cost=100") == CommandResult {
      stdout: """
        core  dead parts  instructions  busy cycles
           0  -                  1,696        2,484
           1  mul mulh             239        2,228

        job  program  r0  instructions  cycles  if healthy  ran on
          0  first     0           234     700         700  0
          1  slow      0           201   2,512         601  1 > 0
          2  adds      0         1,500   1,500       1,500  0 > 1

        chip     jobs finished  instructions  cycles  per cycle
        broken          3 of 3         1,935   2,612      0.741
        healthy         3 of 3         1,935   2,101      0.921

        throughput: 80.4% of a healthy chip

        """,
    }
  })
}

// Runs the tool with some programs to grade by.
fn with_programs(scene: fn()) {
  with_tool(() => {
    write_program("adds", repeating("add", 199))
    write_program("muls", repeating("mul", 20))
    write_program("shifts", repeating("shl", 94))
    write_program("pair", "add r0, r1, r2\nhalt")
    write_program("h", "halt")
    additions = List.filled_by(6, d => "add r{d}, r{d + 1}, r{d + 2}\n").join("")
    write_program("wide", additions.repeat(10) + "halt")
    scene()
  })
}

test "grade gives each chip's scores, verdict and cause" with scenarios {
  with_programs(() => {
    lot_text = """
      chip W1.a
      core 0: healthy
      core 1: healthy
      core 2: r3
      chip W1.b
      core 0: healthy
      core 1: mul mulh
      core 2: healthy
      chip W2-7
      core 0: shl shr
      core 1: shl shr
      chip W_3
      core 0: r3-r19
      chip W4
      core 0: mul mulh shl shr
      core 1: mul mulh shl shr
      core 2: healthy
      """

    write_file("lot.txt", lot_text)
    expect run_command("grade lot.txt wide muls shifts") == CommandResult {
      exit_code: 1,
      stdout: """
        chip  worst   best  verdict  cause        mended  worst order
        W1.a  100.0  100.0  pass     -                 -  -
        W1.b    7.6  100.0  slow     multipliers   100.0  shifts wide muls
        W2-7   11.7   14.2  slow     shifters      100.0  muls shifts wide
        W_3    41.9   41.9  slow     registers     100.0  muls shifts wide
        W4      7.6    7.8  slow     multipliers     7.8  shifts muls wide

        passed: 1 of 5 at 90.0%
        with multipliers mended: 1 more
        with shifters mended: 1 more
        with registers mended: 1 more

        """,
    }
  })
}

test "grade takes run's options, and counts a program twice if it's named twice" with scenarios {
  with_programs(() => {
    lot_text = """
      # Wafer 9

      chip edge  # the last one
      core 0: healthy

      core 1: multipliers
      """

    write_file("lot.txt", lot_text)
    expect run_command("grade lot.txt muls adds muls --pass=49 --copies=3 --move-cost=20")
      == CommandResult {
        stdout: """
          chip  worst  best  verdict  cause  mended  worst order
          edge   49.0  54.9  pass     -           -  -

          passed: 1 of 1 at 49.0%
          with multipliers mended: 0 more
          with shifters mended: 0 more
          with registers mended: 0 more

          """,
      }
  })
}

test "a chip that loses a job doesn't pass, even at a mark of 0" with scenarios {
  with_programs(() => {
    lot_text = """
      chip one-register
      core 0: r1-r19
      chip dark
      core 0: mul r0-r19
      chip poor
      core 0: mul mulh shl shr
      """

    write_file("lot.txt", lot_text)
    expect run_command("grade lot.txt pair shifts --pass=0") == CommandResult {
      exit_code: 1,
      stdout: """
        chip          worst  best  verdict  cause      mended  worst order
        one-register   97.9  97.9  lost     registers   100.0  pair shifts
        dark            0.0   0.0  lost     registers   100.0  pair shifts
        poor            9.3   9.3  pass     -               -  -

        passed: 1 of 3 at 0.0%
        with multipliers mended: 0 more
        with shifters mended: 0 more
        with registers mended: 2 more

        """,
    }
  })
}

test "the cause is unclear if no mending betters the chip" with scenarios {
  with_programs(() => {
    lot_text = """
      chip X
      core 0: mul mulh
      core 1: shl shr
      chip Y
      core 0: mul shl
      core 1: mul shl
      chip Z
      core 0: mul
      core 1: mul r0-r19
      core 2: shl shr
      """

    write_file("lot.txt", lot_text)
    expect run_command("grade lot.txt muls shifts --pass=99.5 --no-swaps") == CommandResult {
      exit_code: 1,
      stdout: """
        chip  worst   best  verdict  cause     mended  worst order
        X       9.1  100.0  slow     unclear        -  muls shifts
        Y       9.1    9.1  slow     shifters    21.5  muls shifts
        Z       9.1  100.0  slow     shifters    21.5  muls shifts

        passed: 0 of 3 at 99.5%
        with multipliers mended: 0 more
        with shifters mended: 0 more
        with registers mended: 0 more

        """,
    }
  })
}

test "--csv prints only the heading and the rows" with scenarios {
  with_programs(() => {
    write_program("one,two", repeating("mul", 20))
    lot_text = """
      chip W4
      core 0: mul mulh shl shr
      core 1: mul mulh shl shr
      core 2: healthy
      chip W1.a
      core 0: healthy
      core 1: healthy
      core 2: r3
      chip W1.b
      core 0: healthy
      core 1: mul mulh
      core 2: healthy
      """

    write_file("lot.txt", lot_text)
    expect run_command("grade lot.txt shifts one,two wide --csv") == CommandResult {
      exit_code: 1,
      stdout: """
        chip,worst,best,verdict,cause,mended,worst order
        W4,7.6,7.8,slow,multipliers,7.8,"shifts one,two wide"
        W1.a,100.0,100.0,pass,-,-,-
        W1.b,7.6,100.0,slow,multipliers,100.0,"shifts wide one,two"

        """,
    }
  })
}

test "grade refuses a bad lot, with the line's number" with scenarios {
  with_programs(() => {
    write_file("lot.txt", "chip A\ncore 0: healthy\nchip B\ncore 0: mul\nchip A\ncore 0: shl\n")
    write_file("empty", "")
    expect run_command("grade lot.txt h") == refusal("lot.txt: line 5: there's already a chip A")
    expect run_command("grade empty h") == refusal("empty: line 1: no chips are listed")
    expect run_command("grade gone h") == refusal("gone: no such file or folder")
  })
}

test "grade names a program that wouldn't finish on a healthy chip" with scenarios {
  with_programs(() => {
    write_file("lot.txt", "chip A\ncore 0: healthy\n")
    write_program("endless", "x: jmp x")
    write_program("open", each("", "mov r0, 1"))
    since = "it wouldn't finish on a healthy chip, since"
    expect run_command("grade lot.txt h endless --max-steps=1000")
      == refusal("endless: {since} --max-steps stops it")
    expect run_command("grade lot.txt open h endless")
      == refusal("open: {since} it runs off its end without a halt")
    expect run_command("grade lot.txt muls --max-steps=20")
      == refusal("muls: {since} --max-steps stops it")
    expect run_command("grade lot.txt muls --max-steps=21").exit_code == 0
  })
}

test "grade refuses more than 6 programs, too many jobs and a bad mark" with scenarios {
  with_programs(() => {
    write_file("lot.txt", "chip A\ncore 0: healthy\n")
    expect run_command("grade lot.txt h h h h h h --pass=100").exit_code == 0
    expect run_command("grade lot.txt h h h h h h h") == refusal("grade takes at most 6 programs")
    expect run_command("grade lot.txt h h --copies=500001")
      == refusal("a run can have at most 1,000,000 jobs, counting programs times copies")
    for mark in ["100.1", "-1", "90.55", "high", ""] {
      expect run_command("grade lot.txt h --pass={mark}")
        == refusal("--pass has to be from 0 to 100, with at most one decimal place (see --help)")
    }

    expect run_command("grade lot.txt").exit_code == 2
    expect run_command("run lot.txt h --pass=90") == refusal("unknown option --pass (see --help)")
  })
}

// These come from so few words that chips are often alike, or become alike when they're mended.
fn random_defects(edit rng: random.Rng) -> Defects {
  words: List<Text> = ["mul", "mulh", "shl", "shr", "r1-r9", "r10-r19"]
  List.filled_by(1 + rng.below(3), _ => words.filter(_ => rng.below(5) < 2))
}

// Grades a random lot, with `more_options` after the usual ones.
fn expect_rows_as_by_hand(edit rng: random.Rng, more_options: Str) {
  names: List<Text> = ["adds", "h", "muls", "pair", "shifts", "wide"]
  task = Task {
    programs: List.filled_by(1 + rng.below(3), _ => names[rng.below(names.size)]),
    options: "--copies={1 + rng.below(2)} --move-cost={rng.below(300)}{more_options}"
      + if rng.below(3) == 0 { " --no-swaps" } else { "" },
    mark: [0, 1000, rng.below(1001), rng.below(1001)][rng.below(4)],
  }

  chips = List.filled_by(3, _ => random_defects(edit rng))
  with_programs(() => {
    var lot_text = "", expected = "chip,worst,best,verdict,cause,mended,worst order\n"
    for number, defects in chips {
      lot_text.add("chip {number}\n{by_hand.listing(defects)}")
      expected.add("{number},{by_hand.row(defects, task)}\n")
    }

    write_file("lot.txt", lot_text)
    options = "{task.options} --pass={task.mark / 10}.{task.mark % 10} --csv"
    exit_code = if expected.count(",pass,") == chips.size { 0 } else { 1 }
    for programs in [task.programs, task.programs.reversed()] {
      expect run_command("grade lot.txt {programs.join(" ")} {options}")
        == CommandResult { exit_code, stdout: expected }
    }
  })
}

test "each chip's row is what run gives for it alone, however the programs are named" (seed: u64)
    with scenarios {
  var rng = random.new(seed)
  expect_rows_as_by_hand(edit rng, "")
}

test "a core that's set aside keeps its row, and the healthy chip still uses it" with scenarios {
  with_programs(() => {
    write_file("chip.txt", "core 0: healthy\ncore 1: r3\ncore 2: mul mulh shl shr\n")
    expect run_command("run chip.txt muls --copies=3 --no-swaps --max-dead=3") == CommandResult {
      stdout: """
        core  dead parts        instructions  busy cycles
           0  -                           42          122
           1  r3                          21           61
           2  mul mulh shl shr             0            0
        set aside: 2

        job  program  r0  instructions  cycles  if healthy  ran on
          0  muls      0            21      61          61  0
          1  muls      0            21      61          61  1
          2  muls      0            21      61          61  0

        chip     jobs finished  instructions  cycles  per cycle
        broken          3 of 3            63     122      0.516
        healthy         3 of 3            63      61      1.033

        throughput: 50.0% of a healthy chip

        """,
    }
  })
}

test "each dead part counts once, however often it's listed" with scenarios {
  with_programs(() => {
    chip_text = """
      core 0: multipliers mul r16
      core 1: shl r3 r18-r19
      core 2: r4-r6 r5
      core 3: multipliers shifters
      """

    write_file("chip.txt", chip_text)
    expect run_command("run chip.txt adds shifts --copies=2 --max-dead=3") == CommandResult {
      stdout: """
        core  dead parts        instructions  busy cycles
           0  mul mulh r16               295          295
           1  shl r3 r18-r19               0            0
           2  r4-r6                      295          295
           3  mul mulh shl shr             0            0
        set aside: 1, 3

        job  program  r0  instructions  cycles  if healthy  ran on
          0  adds      0           200     200         200  0
          1  shifts    0            95      95          95  2
          2  adds      0           200     200         200  2
          3  shifts    0            95      95          95  0

        chip     jobs finished  instructions  cycles  per cycle
        broken          4 of 4           590     295      2.000
        healthy         4 of 4           590     200      2.950

        throughput: 67.7% of a healthy chip

        """,
    }
  })
}

test "a slow job stays where it is if the only idle core is set aside" with scenarios {
  with_programs(() => {
    write_file("chip.txt", "core 0: mul mulh\ncore 1: r17 r18 r19\n")
    write_program("long-muls", repeating("mul", 300))
    expect run_command("run chip.txt long-muls --max-dead=2") == CommandResult {
      stdout: """
        core  dead parts  instructions  busy cycles
           0  mul mulh             301       15,601
           1  r17-r19                0            0
        set aside: 1

        job  program    r0  instructions  cycles  if healthy  ran on
          0  long-muls   0           301  15,601         901  0

        chip     jobs finished  instructions  cycles  per cycle
        broken          1 of 1           301  15,601      0.019
        healthy         1 of 1           301     901      0.334

        throughput: 5.7% of a healthy chip

        """,
    }
  })
}

test "a core that's set aside keeps its place in the ring" with scenarios {
  with_programs(() => {
    chip_text = """
      core 0: mul mulh
      core 1: r10 r11 r12 r13 r14 r15 r16 r17 r18 r19
      core 2: healthy
      core 3: r10 r11 r12 r13 r14 r15 r16 r17 r18 r19
      """

    write_file("chip.txt", chip_text)
    write_program("long-adds", repeating("add", 1499))
    write_program("long-muls", repeating("mul", 300))
    expect run_command("run chip.txt long-adds long-muls --max-dead=2") == CommandResult {
      stdout: """
        core  dead parts  instructions  busy cycles
           0  mul mulh              39        2,028
           1  r10-r19                0            0
           2  -                  1,762        2,284
           3  r10-r19                0            0
        set aside: 1, 3

        job  program    r0  instructions  cycles  if healthy  ran on
          0  long-adds   0         1,500   1,500       1,500  2
          1  long-muls   0           301   2,812         901  0 > 2

        chip     jobs finished  instructions  cycles  per cycle
        broken          2 of 2         1,801   3,012      0.598
        healthy         2 of 2         1,801   1,500      1.201

        throughput: 49.8% of a healthy chip

        """,
    }
  })
}

test "a core with just as many dead parts as are allowed stays in use" with scenarios {
  with_programs(() => {
    write_file("chip.txt", "core 0: healthy\ncore 1: mul mulh shl shr\n")
    expect run_command("run chip.txt adds muls --max-dead=4") == CommandResult {
      stdout: """
        core  dead parts        instructions  busy cycles
           0  -                          201          201
           1  mul mulh shl shr            20        1,040

        job  program  r0  instructions  cycles  if healthy  ran on
          0  adds      0           200     200         200  0
          1  muls      0            21   1,041          61  1 > 0

        chip     jobs finished  instructions  cycles  per cycle
        broken          2 of 2           221   1,241      0.178
        healthy         2 of 2           221     200      1.105

        throughput: 16.1% of a healthy chip

        """,
    }
  })
}

test "no core is set aside at --max-dead=24, or without the option" with scenarios {
  with_programs(() => {
    write_file("chip", "core 0: healthy\ncore 1: multipliers shifters r0-r19\n")
    plain = run_command("run chip h h")
    expect not plain.stdout.contains("set aside") and plain.stdout.contains("throughput: 100.0%")
    expect run_command("run chip h h --max-dead=24") == plain
    expect run_command("run chip h h --max-dead=23").stdout.contains("\nset aside: 1\n\n")
  })
}

test "a job that a core can perform isn't impossible, even if every core is set aside"
    with scenarios {
  with_programs(() => {
    write_file("chip", "core 0: r3\ncore 1: r4 r5\n")
    expect run_command("run chip pair --max-dead=0") == CommandResult {
      stdout: """
        core  dead parts  instructions  busy cycles
           0  r3                     2            2
           1  r4-r5                  0            0
        set aside: 0, 1

        job  program  r0  instructions  cycles  if healthy  ran on
          0  pair      0             2       2           2  0

        chip     jobs finished  instructions  cycles  per cycle
        broken          1 of 1             2       2      1.000
        healthy         1 of 1             2       2      1.000

        throughput: 100.0% of a healthy chip

        """,
    }
  })
}

test "--max-dead has to be a whole number from 0 to 24" with scenarios {
  with_programs(() => {
    write_file("chip.txt", "core 0: healthy\n")
    write_file("lot.txt", "chip A\ncore 0: healthy\n")
    command = each("run chip.txt h", "grade lot.txt h")
    for rest in ["=25", "=-1", " -1"] {
      expect run_command("{command} --max-dead{rest}")
        == refusal("--max-dead: has to be from 0 to 24 (see --help)")
    }

    for value in ["", "1.5", "2.0", "1e1", "0x3", "few"] {
      expect run_command("{command} --max-dead={value}")
        == refusal("--max-dead has to be an integer (see --help)")
    }

    expect run_command("{command} --max-dead=99999999999999999999")
      == refusal("--max-dead is out of range (see --help)")
    expect run_command("{command} --max-dead")
      == refusal("--max-dead needs a value after it: N (see --help)")
  })
}

test "grade sets cores aside, and a mending can bring one back" with scenarios {
  with_programs(() => {
    lot_text = """
      chip A
      core 0: healthy
      core 1: r7
      chip B
      core 0: healthy
      core 1: r16 r17 r18 r19
      chip C
      core 0: r2
      core 1: mul mulh r5 r6
      chip D
      core 0: healthy
      core 1: mul mulh shl shr r8 r9 r10 r11
      """

    write_file("lot.txt", lot_text)
    expect run_command("grade lot.txt muls shifts --pass=90 --max-dead=2") == CommandResult {
      exit_code: 1,
      stdout: """
        chip  worst   best  verdict  cause        mended  worst order
        A     100.0  100.0  pass     -                 -  -
        B      60.8   60.8  slow     registers     100.0  muls shifts
        C      60.8   60.8  slow     multipliers   100.0  muls shifts
        D      60.8   60.8  slow     unclear           -  muls shifts

        passed: 1 of 4 at 90.0%
        with multipliers mended: 1 more
        with shifters mended: 0 more
        with registers mended: 1 more

        """,
    }
  })
}

test "a chip isn't lost for a job that only a core that's set aside can perform" with scenarios {
  with_programs(() => {
    write_file("lot.txt", "chip A\ncore 0: r1-r19\ncore 1: multipliers r2-r19\n")
    result = run_command("grade lot.txt pair --pass=0 --max-dead={each(0, 19)}")
    expect result.exit_code == 1 and result.stdout.contains("A      25.0  25.0  aside  ")
  })
}

test "with --max-dead, each chip's row is still what run gives for it" (seed: u64) with scenarios {
  var rng = random.new(seed)
  max_dead = [0, 1, 2, 3, 9, 10, 11, 12, 19, 20][rng.below(10)]
  expect_rows_as_by_hand(edit rng, " --max-dead={max_dead}")
}

test "a chip doesn't pass if a core that's set aside did its work, and is mended like any other"
    with scenarios {
  with_programs(() => {
    lot_text = """
      chip A
      core 0: r19
      core 1: r19
      chip B
      core 0: healthy
      core 1: r19
      chip C
      core 0: mul r19
      core 1: shl r19
      chip D
      core 0: mul
      core 1: r19
      chip E
      core 0: healthy
      core 1: healthy
      """

    write_file("lot.txt", lot_text)
    expect run_command("grade lot.txt muls shifts --pass=90 --max-dead=0") == CommandResult {
      exit_code: 1,
      stdout: """
        chip  worst   best  verdict  cause        mended  worst order
        A     100.0  100.0  aside    registers     100.0  muls shifts
        B      60.8   60.8  slow     registers     100.0  muls shifts
        C       7.7  100.0  aside    shifters       21.5  muls shifts
        D      21.5  100.0  aside    multipliers    60.8  muls shifts
        E     100.0  100.0  pass     -                 -  -

        passed: 1 of 5 at 90.0%
        with multipliers mended: 0 more
        with shifters mended: 0 more
        with registers mended: 2 more

        """,
    }
  })
}

test "a chip that needs a core that's set aside doesn't pass, even at a mark of 0" with scenarios {
  with_programs(() => {
    lot_text = """
      chip A
      core 0: r1-r19
      core 1: mul mulh r2-r19
      chip B
      core 0: healthy
      core 1: mul mulh r2-r19
      chip C
      core 0: shl r1-r19
      chip D
      core 0: mul mulh r2-r19
      """

    write_file("lot.txt", lot_text)
    expect run_command("grade lot.txt pair --pass=0 --max-dead=19 --csv") == CommandResult {
      exit_code: 1,
      stdout: """
        chip,worst,best,verdict,cause,mended,worst order
        A,25.0,25.0,aside,registers,100.0,pair
        B,100.0,100.0,pass,-,-,-
        C,0.0,0.0,lost,registers,100.0,pair
        D,25.0,25.0,aside,registers,100.0,pair

        """,
    }
  })
}

test "a lone CR ends a comment in a list of dead parts" with scenarios {
  with_programs(() => {
    write_file("chip.txt", "core 0: healthy # ok\rcore 1: multipliers\r")
    expect run_command("run chip.txt muls --copies=2") == CommandResult {
      stdout: """
        core  dead parts  instructions  busy cycles
           0  -                     22           62
           1  mul mulh              20        1,040

        job  program  r0  instructions  cycles  if healthy  ran on
          0  muls      0            21      61          61  0
          1  muls      0            21   1,041          61  1 > 0

        chip     jobs finished  instructions  cycles  per cycle
        broken          2 of 2            42   1,241      0.034
        healthy         2 of 2            42      61      0.689

        throughput: 4.9% of a healthy chip

        """,
    }
  })
}

test "a lone CR ends a comment in a lot" with scenarios {
  with_programs(() => {
    lot_text = """
      chip A
      core 0: healthy
      core 1: healthy
      core 2: healthy
      core 3: healthy
      chip B
      core 0: healthy
      core 1: mul mulh
      chip C
      core 0: healthy
      chip D
      core 0: healthy
      core 1: r19

      """

    write_file("lot.txt", lot_text.replace("\n", " # seen\r"))
    expect run_command("grade lot.txt adds muls shifts --pass=100 --copies=2") == CommandResult {
      exit_code: 1,
      stdout: """
        chip  worst   best  verdict  cause        mended  worst order
        A     100.0  100.0  pass     -                 -  -
        B      28.6  100.0  slow     multipliers   100.0  adds muls shifts
        C     100.0  100.0  pass     -                 -  -
        D     100.0  100.0  pass     -                 -  -

        passed: 3 of 4 at 100.0%
        with multipliers mended: 1 more
        with shifters mended: 0 more
        with registers mended: 0 more

        """,
    }
  })
}

test "a lone CR ends a comment in an assembly source" with scenarios {
  with_tool(() => {
    write_file("job.s", "add r0, r1, r2 # one\rnext: mul r3, r0, r1\r\n\rhalt\r")
    expect run_command("assemble job.s").stdout.bytes == [4, 1, 2, 0, 12, 0x30, 1, 0, 0, 0, 0, 0]
  })
}

test "a refusal counts one line for each LF, CR LF or lone CR" with scenarios {
  with_programs(() => {
    write_file("lot.txt", "chip A\r\ncore 0: healthy # ok\r\rchip B\ncore 0: mull\r")
    expect run_command("grade lot.txt pair") == refusal(
      "lot.txt: line 5: 'mull' isn't mul, mulh, multipliers, shl, shr, shifters or within r0-r19"
    )
  })
}

test "each text format is read the same, and refused at the same line, however its lines end" (
  seed: u64,
) with scenarios {
  (command, entries) = each(
    ("run text h", ["core 0: healthy", "core 1: mul", "core 2: r3", "core 3: shl"]),
    ("grade text h", ["chip A", "core 0: mul", "chip B", "core 0: healthy"]),
    ("assemble text", ["top:", "add r0, r1, r2", "jz top", "halt"]),
  )

  var rng = random.new(seed)
  var lines = entries.map(entry => entry + ["", " # a note"][rng.below(2)])
  for _ in 0..rng.below(5) {
    lines.insert(rng.below(lines.size + 1), ["", "", "# a note", "a mistake"][rng.below(4)])
  }

  var mixed = ["", "\u{feff}"][rng.below(2)] + lines[0]
  for line in lines[1..] {
    // An LF just after a CR would be part of the same ending.
    mixed.add(["\r", "\r\n", "\n"][rng.below(if mixed.ends_with("\r") { 2 } else { 3 })] + line)
  }

  mixed.add(["", "\r", "\r\n", "\n"][rng.below(4)])
  with_programs(() => {
    write_file("text", lines.join("\n"))
    expected = run_command(command)
    write_file("text", mixed)
    expect run_command(command) == expected
  })
}

test "a steady loop ends on the core where it's really faster, whichever is listed first"
    with scenarios {
  with_tool(() => {
    write_program(
      "scale",
      """
        mov r3, 8
        mov r4, 3
        mov r1, 20000
        next: mul r2, r1, r4
        shr r2, r2, r3
        add r0, r0, r2
        sub r1, r1, 1
        jnz next
        halt
        """,
    )

    (first, second, route, score) =
      each(("mulh shr", "mul shl", "0", "25.9"), ("mul shl", "mulh shr", "0 > 1", "25.8"))
    write_file("chip", "core 0: {first}\ncore 1: {second}\n")
    report = run_command("run chip scale").stdout
    expect report.contains("  {route}\n\nchip ") and report.contains("throughput: {score}%")
  })
}

// With zeros, these are faster on `mulh shr`, though their worst case is better on `mul shl`.
fn write_scaling() {
  write_program("scale", "mul r2, r1, r4\nshr r2, r2, r3\n".repeat(300) + "halt")
}

test "a job doesn't move to an idle core that's faster only for other values" with scenarios {
  with_tool(() => {
    write_file("chip.txt", "core 0: mulh shr\ncore 1: mul shl\n")
    write_scaling()
    expect run_command("run chip.txt scale") == CommandResult {
      stdout: """
        core  dead parts  instructions  busy cycles
           0  mulh shr             601        4,201
           1  mul shl                0            0

        job  program  r0  instructions  cycles  if healthy  ran on
          0  scale     0           601   4,201       1,201  0

        chip     jobs finished  instructions  cycles  per cycle
        broken          1 of 1           601   4,201      0.143
        healthy         1 of 1           601   1,201      0.500

        throughput: 28.5% of a healthy chip

        """,
    }
  })
}

test "a job moves to an idle core that's faster for the values that it has" with scenarios {
  with_tool(() => {
    write_file("chip.txt", "core 0: mul shl\ncore 1: mulh shr\n")
    write_scaling()
    expect run_command("run chip.txt scale") == CommandResult {
      stdout: """
        core  dead parts  instructions  busy cycles
           0  mul shl               43        1,033
           1  mulh shr             558        3,904

        job  program  r0  instructions  cycles  if healthy  ran on
          0  scale     0           601   4,937       1,201  0 > 1

        chip     jobs finished  instructions  cycles  per cycle
        broken          1 of 1           601   5,137      0.117
        healthy         1 of 1           601   1,201      0.500

        throughput: 23.3% of a healthy chip

        """,
    }
  })
}

test "run's report accounts for jobs that can't finish, each in its own way" with scenarios {
  with_tool(() => {
    write_file("chip.txt", "core 0: r1-r19\ncore 1: mul r1-r19\n")
    write_program("adds", repeating("add", 9))
    write_program("pairs", "add r0, r0, r0\n".repeat(3) + "add r0, r1, r2\n".repeat(86) + "halt")
    write_program("spin", "top: add r0, r0, r0\njmp top")
    write_program("open", "add r0, r0, r0\n".repeat(2))
    expect run_command("run chip.txt adds pairs spin open --max-steps=100") == CommandResult {
      exit_code: 1,
      stdout: """
        core  dead parts  instructions  busy cycles
           0  r1-r19                12           12
           1  mul r1-r19           103          103

        job  program  r0  instructions  cycles  if healthy  ran on
          0  adds      0            10      10          10  0
          1  pairs     -             3       3          90  1
          2  spin      -           100     100         100  1
          3  open      -             2       2           2  0

        job 1 (pairs) is impossible: no core can perform instruction 3, add r0, r1, r2
        job 2 (spin) was stopped by --max-steps, at instruction 0
        job 3 (open) ran off the end of its program without a halt

        chip     jobs finished  instructions  cycles  per cycle
        broken          1 of 4            10      10      1.000
        healthy         2 of 4           100      90      1.111

        throughput: 10.0% of a healthy chip, over the time that the healthy one takes

        """,
    }
  })
}

test "the throughput is unknown if no job finishes on a healthy chip" with scenarios {
  with_tool(() => {
    write_file("chip.txt", "core 0: healthy\n")
    write_program("spin", "top: add r0, r0, r0\njmp top")
    expect run_command("run chip.txt spin --max-steps=5") == CommandResult {
      exit_code: 1,
      stdout: """
        core  dead parts  instructions  busy cycles
           0  -                      5            5

        job  program  r0  instructions  cycles  if healthy  ran on
          0  spin      -             5       5           5  0

        job 0 (spin) was stopped by --max-steps, at instruction 1

        chip     jobs finished  instructions  cycles  per cycle
        broken          0 of 1             0       0          -
        healthy         0 of 1             0       0          -

        throughput: unknown, since no job finishes on a healthy chip either

        """,
    }
  })
}

test "a job is passed between cores even with --no-swaps, and pays for each move" with scenarios {
  with_tool(() => {
    write_file("chip.txt", "# Probed twice\n\ncore 0: mulh, r1-r19\ncore  1 : r1-r9,r10-r19 mul\n")
    write_program("both", "mul r0, r0, r0\nmulh r0, r0, r0\nmul r0, r0, r0\nhalt")
    expect run_command("run chip.txt both --move-cost=50 --no-swaps") == CommandResult {
      stdout: """
        core  dead parts   instructions  busy cycles
           0  mulh r1-r19             3            7
           1  mul r1-r19              1            3

        job  program  r0  instructions  cycles  if healthy  ran on
          0  both      0             4      10          10  0 > 0 (2 moves)

        chip     jobs finished  instructions  cycles  per cycle
        broken          1 of 1             4     110      0.036
        healthy         1 of 1             4      10      0.400

        throughput: 9.0% of a healthy chip

        """,
    }
  })
}

test "show gives a dead register a spare, and then one that the program doesn't name"
    with scenarios {
  with_tool(() => {
    write_file("chip.txt", "core 0: healthy\ncore 1: r1 r3 r16 r18-r19\n")
    write_program("keep", "store r1, r3\nload r2, r3\nadd r1, r2, r1\nhalt")
    expect run_command("show chip.txt 1 keep") == CommandResult {
      stdout: """
        core 1: r1 r3 r16 r18-r19
        r1 is kept in r17
        r3 is kept in r0
            0  store r1, r3                0  store r17, r0
            1  load r2, r3                 1  load r2, r0
            2  add r1, r2, r1              2  add r17, r2, r17
            3  halt                        3  halt

        """,
    }
  })
}

test "show lists values that are kept in memory, and what can't be performed" with scenarios {
  with_tool(() => {
    write_file("chip.txt", "core 0: r0-r18\n")
    write_program("mixed", "top: mov r0, r1\nadd r0, r1, r2\njz top\nhalt")
    expect run_command("show chip.txt 0 mixed") == CommandResult {
      stdout: """
        core 0: r0-r18
        r0 is kept in memory
        r1 is kept in memory
        r2 is kept in memory
            0  mov r0, r1                  0  fill r19, 1
                                           1  mov r19, r19
                                           2  spill r19, 0
            1  add r0, r1, r2              3  (can't be performed)
            2  jz 0                        4  jz 0
            3  halt                        5  halt

        """,
    }
  })
}

test "a jump's label can come before it or after it" with scenarios {
  with_tool(() => {
    source = """
      # Labels, either way
      top:
        cmp r1, r2
        jge end
        store r3,r4
        jmp top
      end: halt

      """

    write_file("job.s", source)
    result = run_command("assemble job.s")
    expect result.exit_code == 0
    expect result.stdout.bytes == [8, 1, 2, 0, 25, 0, 4, 0, 3, 3, 4, 0, 17, 0, 0, 0, 0, 0, 0, 0]
  })
}

test "a jump to a label that isn't there is refused with its line" with scenarios {
  with_tool(() => {
    write_file("job.s", "# No such label\n\ntop: add r0, r0, r0\njnz tops\nhalt\n")
    expect run_command("assemble job.s") == refusal("job.s: line 4: there's no label called tops")
  })
}

test "run refuses a program that jumps outside itself" with scenarios {
  with_tool(() => {
    write_file("chip.txt", "core 0: healthy\n")
    write_program("adds", repeating("add", 9))
    write_file("astray", [4, 0, 0, 0, 17, 0, 3, 0, 0, 0, 0, 0])
    expect run_command("run chip.txt adds astray")
      == refusal("astray: instruction 1, at byte 4, jumps outside the program")
  })
}
