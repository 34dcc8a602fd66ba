// The rows that `grade` prints, its exit codes, and what it refuses.
import random
import server/scenarios { CommandResult, run_command, write_file }
import ../by_hand { Defects, Task }
import ../main { refusal, with_programs, write_program }
import ../samples { repeating }

// These come from so few words that chips are often alike, or become alike when they're mended.
fn random_defects(edit rng: random.Rng) -> Defects {
  words: List<Text> = ["mul", "mulh", "shl", "shr", "r1-r9", "r10-r19"]
  List.filled_by(1 + rng.below(3), _ => words.filter(_ => rng.below(5) < 2))
}

// Grades a random lot, with `more_options` after the usual ones.
fn expect_rows_as_by_hand(edit rng: random.Rng, more_options: Str) {
  names: List<Text> = ["adds", "h", "muls", "pair", "shifts", "wide"]
  task = Task {
    programs: List.filled_by(1 + rng.below(3), _ => names[rng.below(names.size)]),
    options: "--copies={1 + rng.below(2)} --move-cost={rng.below(300)}{more_options}"
      + if rng.below(3) == 0 { " --no-swaps" } else { "" },
    mark: [0, 1000, rng.below(1001), rng.below(1001)][rng.below(4)],
  }

  chips = List.filled_by(3, _ => random_defects(edit rng))
  with_programs(() => {
    var lot_text = "", expected = "chip,worst,best,verdict,cause,mended,worst order\n"
    for number, defects in chips {
      lot_text.add("chip {number}\n{by_hand.listing(defects)}")
      expected.add("{number},{by_hand.row(defects, task)}\n")
    }

    write_file("lot.txt", lot_text)
    options = "{task.options} --pass={task.mark / 10}.{task.mark % 10} --csv"
    exit_code = if expected.count(",pass,") == chips.size { 0 } else { 1 }
    for programs in [task.programs, task.programs.reversed()] {
      expect run_command("grade lot.txt {programs.join(" ")} {options}")
        == CommandResult { exit_code, stdout: expected }
    }
  })
}

test "grade gives each chip's scores, verdict and cause" with scenarios {
  with_programs(() => {
    lot_text = """
      chip W1.a
      core 0: healthy
      core 1: healthy
      core 2: r3
      chip W1.b
      core 0: healthy
      core 1: mul mulh
      core 2: healthy
      chip W2-7
      core 0: shl shr
      core 1: shl shr
      chip W_3
      core 0: r3-r19
      chip W4
      core 0: mul mulh shl shr
      core 1: mul mulh shl shr
      core 2: healthy
      """

    write_file("lot.txt", lot_text)
    expect run_command("grade lot.txt wide muls shifts") == CommandResult {
      exit_code: 1,
      stdout: """
        chip  worst   best  verdict  cause        mended  worst order
        W1.a  100.0  100.0  pass     -                 -  -
        W1.b    7.6  100.0  slow     multipliers   100.0  shifts wide muls
        W2-7   11.7   14.2  slow     shifters      100.0  muls shifts wide
        W_3    41.9   41.9  slow     registers     100.0  muls shifts wide
        W4      7.6    7.8  slow     multipliers     7.8  shifts muls wide

        passed: 1 of 5 at 90.0%
        with multipliers mended: 1 more
        with shifters mended: 1 more
        with registers mended: 1 more

        """,
    }
  })
}

test "grade takes run's options, and counts a program twice if it's named twice" with scenarios {
  with_programs(() => {
    lot_text = """
      # Wafer 9

      chip edge  # the last one
      core 0: healthy

      core 1: multipliers
      """

    write_file("lot.txt", lot_text)
    expect run_command("grade lot.txt muls adds muls --pass=49 --copies=3 --move-cost=20")
      == CommandResult {
        stdout: """
          chip  worst  best  verdict  cause  mended  worst order
          edge   49.0  54.9  pass     -           -  -

          passed: 1 of 1 at 49.0%
          with multipliers mended: 0 more
          with shifters mended: 0 more
          with registers mended: 0 more

          """,
      }
  })
}

test "a chip that loses a job doesn't pass, even at a mark of 0" with scenarios {
  with_programs(() => {
    lot_text = """
      chip one-register
      core 0: r1-r19
      chip dark
      core 0: mul r0-r19
      chip poor
      core 0: mul mulh shl shr
      """

    write_file("lot.txt", lot_text)
    expect run_command("grade lot.txt pair shifts --pass=0") == CommandResult {
      exit_code: 1,
      stdout: """
        chip          worst  best  verdict  cause      mended  worst order
        one-register   97.9  97.9  lost     registers   100.0  pair shifts
        dark            0.0   0.0  lost     registers   100.0  pair shifts
        poor            9.3   9.3  pass     -               -  -

        passed: 1 of 3 at 0.0%
        with multipliers mended: 0 more
        with shifters mended: 0 more
        with registers mended: 2 more

        """,
    }
  })
}

test "the cause is unclear if no mending betters the chip" with scenarios {
  with_programs(() => {
    lot_text = """
      chip X
      core 0: mul mulh
      core 1: shl shr
      chip Y
      core 0: mul shl
      core 1: mul shl
      chip Z
      core 0: mul
      core 1: mul r0-r19
      core 2: shl shr
      """

    write_file("lot.txt", lot_text)
    expect run_command("grade lot.txt muls shifts --pass=99.5 --no-swaps") == CommandResult {
      exit_code: 1,
      stdout: """
        chip  worst   best  verdict  cause     mended  worst order
        X       9.1  100.0  slow     unclear        -  muls shifts
        Y       9.1    9.1  slow     shifters    21.5  muls shifts
        Z       9.1  100.0  slow     shifters    21.5  muls shifts

        passed: 0 of 3 at 99.5%
        with multipliers mended: 0 more
        with shifters mended: 0 more
        with registers mended: 0 more

        """,
    }
  })
}

test "--csv prints only the heading and the rows" with scenarios {
  with_programs(() => {
    write_program("one,two", repeating("mul", 20))
    lot_text = """
      chip W4
      core 0: mul mulh shl shr
      core 1: mul mulh shl shr
      core 2: healthy
      chip W1.a
      core 0: healthy
      core 1: healthy
      core 2: r3
      chip W1.b
      core 0: healthy
      core 1: mul mulh
      core 2: healthy
      """

    write_file("lot.txt", lot_text)
    expect run_command("grade lot.txt shifts one,two wide --csv") == CommandResult {
      exit_code: 1,
      stdout: """
        chip,worst,best,verdict,cause,mended,worst order
        W4,7.6,7.8,slow,multipliers,7.8,"shifts one,two wide"
        W1.a,100.0,100.0,pass,-,-,-
        W1.b,7.6,100.0,slow,multipliers,100.0,"shifts wide one,two"

        """,
    }
  })
}

test "grade sets cores aside, and a mending can bring one back" with scenarios {
  with_programs(() => {
    lot_text = """
      chip A
      core 0: healthy
      core 1: r7
      chip B
      core 0: healthy
      core 1: r16 r17 r18 r19
      chip C
      core 0: r2
      core 1: mul mulh r5 r6
      chip D
      core 0: healthy
      core 1: mul mulh shl shr r8 r9 r10 r11
      """

    write_file("lot.txt", lot_text)
    expect run_command("grade lot.txt muls shifts --pass=90 --max-dead=2") == CommandResult {
      exit_code: 1,
      stdout: """
        chip  worst   best  verdict  cause        mended  worst order
        A     100.0  100.0  pass     -                 -  -
        B      60.8   60.8  slow     registers     100.0  muls shifts
        C      60.8   60.8  slow     multipliers   100.0  muls shifts
        D      60.8   60.8  slow     unclear           -  muls shifts

        passed: 1 of 4 at 90.0%
        with multipliers mended: 1 more
        with shifters mended: 0 more
        with registers mended: 1 more

        """,
    }
  })
}

test "a chip isn't lost for a job that only a core that's set aside can perform" with scenarios {
  with_programs(() => {
    write_file("lot.txt", "chip A\ncore 0: r1-r19\ncore 1: multipliers r2-r19\n")
    result = run_command("grade lot.txt pair --pass=0 --max-dead={each(0, 19)}")
    expect result.exit_code == 1 and result.stdout.contains("A      25.0  25.0  aside  ")
  })
}

test "a chip doesn't pass if a core that's set aside did its work, and is mended like any other"
    with scenarios {
  with_programs(() => {
    lot_text = """
      chip A
      core 0: r19
      core 1: r19
      chip B
      core 0: healthy
      core 1: r19
      chip C
      core 0: mul r19
      core 1: shl r19
      chip D
      core 0: mul
      core 1: r19
      chip E
      core 0: healthy
      core 1: healthy
      """

    write_file("lot.txt", lot_text)
    expect run_command("grade lot.txt muls shifts --pass=90 --max-dead=0") == CommandResult {
      exit_code: 1,
      stdout: """
        chip  worst   best  verdict  cause        mended  worst order
        A     100.0  100.0  aside    registers     100.0  muls shifts
        B      60.8   60.8  slow     registers     100.0  muls shifts
        C       7.7  100.0  aside    shifters       21.5  muls shifts
        D      21.5  100.0  aside    multipliers    60.8  muls shifts
        E     100.0  100.0  pass     -                 -  -

        passed: 1 of 5 at 90.0%
        with multipliers mended: 0 more
        with shifters mended: 0 more
        with registers mended: 2 more

        """,
    }
  })
}

test "a chip that needs a core that's set aside doesn't pass, even at a mark of 0" with scenarios {
  with_programs(() => {
    lot_text = """
      chip A
      core 0: r1-r19
      core 1: mul mulh r2-r19
      chip B
      core 0: healthy
      core 1: mul mulh r2-r19
      chip C
      core 0: shl r1-r19
      chip D
      core 0: mul mulh r2-r19
      """

    write_file("lot.txt", lot_text)
    expect run_command("grade lot.txt pair --pass=0 --max-dead=19 --csv") == CommandResult {
      exit_code: 1,
      stdout: """
        chip,worst,best,verdict,cause,mended,worst order
        A,25.0,25.0,aside,registers,100.0,pair
        B,100.0,100.0,pass,-,-,-
        C,0.0,0.0,lost,registers,100.0,pair
        D,25.0,25.0,aside,registers,100.0,pair

        """,
    }
  })
}

test "grade refuses a bad lot, with the line's number" with scenarios {
  with_programs(() => {
    write_file("lot.txt", "chip A\ncore 0: healthy\nchip B\ncore 0: mul\nchip A\ncore 0: shl\n")
    write_file("empty", "")
    expect run_command("grade lot.txt h") == refusal("lot.txt: line 5: there's already a chip A")
    expect run_command("grade empty h") == refusal("empty: line 1: no chips are listed")
    expect run_command("grade gone h") == refusal("gone: no such file or folder")
  })
}

test "grade names a program that wouldn't finish on a healthy chip" with scenarios {
  with_programs(() => {
    write_file("lot.txt", "chip A\ncore 0: healthy\n")
    write_program("endless", "x: jmp x")
    write_program("open", each("", "mov r0, 1"))
    since = "it wouldn't finish on a healthy chip, since"
    expect run_command("grade lot.txt h endless --max-steps=1000")
      == refusal("endless: {since} --max-steps stops it")
    expect run_command("grade lot.txt open h endless")
      == refusal("open: {since} it runs off its end without a halt")
    expect run_command("grade lot.txt muls --max-steps=20")
      == refusal("muls: {since} --max-steps stops it")
    expect run_command("grade lot.txt muls --max-steps=21").exit_code == 0
  })
}

test "grade refuses more than 6 programs, too many jobs and a bad mark" with scenarios {
  with_programs(() => {
    write_file("lot.txt", "chip A\ncore 0: healthy\n")
    expect run_command("grade lot.txt h h h h h h --pass=100").exit_code == 0
    expect run_command("grade lot.txt h h h h h h h") == refusal("grade takes at most 6 programs")
    expect run_command("grade lot.txt h h --copies=500001")
      == refusal("a run can have at most 1,000,000 jobs, counting programs times copies")
    for mark in ["100.1", "-1", "90.55", "high", ""] {
      expect run_command("grade lot.txt h --pass={mark}")
        == refusal("--pass has to be from 0 to 100, with at most one decimal place (see --help)")
    }

    expect run_command("grade lot.txt").exit_code == 2
    expect run_command("run lot.txt h --pass=90") == refusal("unknown option --pass (see --help)")
  })
}

test "each chip's row is what run gives for it alone, however the programs are named" (seed: u64)
    with scenarios {
  var rng = random.new(seed)
  expect_rows_as_by_hand(edit rng, "")
}

test "with --max-dead, each chip's row is still what run gives for it" (seed: u64) with scenarios {
  var rng = random.new(seed)
  max_dead = [0, 1, 2, 3, 9, 10, 11, 12, 19, 20][rng.below(10)]
  expect_rows_as_by_hand(edit rng, " --max-dead={max_dead}")
}
