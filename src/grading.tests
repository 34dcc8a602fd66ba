import random
import tasks
import ./assembler
import ./samples { chip_of, repeating }

fn program(name: [u8], source: Str) -> Program { Program(copy name, assembler.assemble(source)) }

fn trial_of(take programs: List<Program>, mark: Percent = 900) -> Trial {
  policy = Policy { move_cost: 200, max_steps: 1000, may_swap: true }
  Trial { programs, copies: 1, policy, mark }
}

fn muls_and_shifts() -> List<Program> {
  [program("muls", repeating("mul", 20)), program("shifts", repeating("shl", 94))]
}

test "the worst and the best are over every order, and only the worst has to reach the mark" {
  cores = chip_of(["healthy", "multipliers"])
  worst_order = [copy "shifts".bytes, copy "muls".bytes]
  for (mark, verdict) in [(Percent(75), Verdict.pass), (76, :pass), (77, :slow), (1000, :slow)] {
    expect grade_of(cores, trial_of(muls_and_shifts(), mark))
      == Grade { verdict, worst: 76, best: 1000, worst_order }
  }
}

test "a chip with an impossible job is lost, whatever its score" {
  programs = [program("p", "add r0, r1, r2\nhalt"), program("s", repeating("shl", 94))]
  grade = grade_of(chip_of(["r1-r19"]), trial_of(programs, mark: each(0, 1000)))
  expect grade.verdict == :lost and grade.worst == 979
}

test "an impossible job makes a chip lost, even if a core that's set aside ran the others" {
  var trial = trial_of([program("p", "add r0, r1, r2\nhalt"), program("s", repeating("shl", 94))])
  trial.policy.max_dead = 0
  expect grade_of(chip_of(["r1-r19"]), trial).verdict == :lost
}

test "of the worst orders, the first is found by comparing names in turn, byte by byte" {
  // Joined with spaces, "a !" would come before "a".
  names: List<Name> = [['B'], ['a'], ['a', ' ', '!'], [0x80], [0xc3, 0xa9]]
  programs = names.reversed().map(name => program(name, "halt"))
  expect grade_of(chip_of(["mul"]), trial_of(programs)).worst_order == names
}

// Even one run of so many jobs would take far more memory than this allows.
test "any chip with nothing dead gets full marks, without the cost of a run" (seed: u64) {
  var rng = random.new(seed)
  programs = List.filled_by(1 + rng.below(6), _ => {
    program("p{rng.below(9)}", repeating(["add", "mul", "shl"][rng.below(3)], rng.below(50)))
  })

  var trial = trial_of(programs, mark: Percent(rng.below(1001)))
  trial.copies = 100_000
  trial.policy.max_dead = rng.below(25)
  cores = List.filled(1 + rng.below(8), Core {})
  finding = tasks.isolated(limits: tasks.Limits { memory: 64 << 10 }, () => examine(cores, trial))
  expect finding.grade
    == Grade { verdict: :pass, worst: 1000, best: 1000, worst_order: names_of(programs).sorted() }
}

fn graded(verdict: Verdict, worst: Percent) -> Grade {
  Grade { verdict, worst, best: 1000, worst_order: [] }
}

// The three mended grades are for the multipliers, the shifters and the registers.
fn cause_of(own: (Verdict, Percent), mended: [(Verdict, Percent); 3]) -> Defect? {
  mendings = Defect.all.map(defect => {
    (verdict, worst) = mended[Int(defect)]
    Mending { defect, grade: graded(verdict, worst) }
  })

  Finding { grade: graded(own.0, own.1), mendings }.cause()?.defect
}

test cause_of {
  (:slow, 500), [(:slow, 600), (:slow, 700), (:slow, 650)]     => :shifters
  (:slow, 500), [(:pass, 950), (:pass, 950), (:pass, 951)]     => :registers
  (:slow, 500), [(:slow, 600), (:slow, 600), (:slow, 600)]     => :multipliers
  (:slow, 500), [(:slow, 500), (:slow, 600), (:slow, 600)]     => :shifters
  (:slow, 500), [(:slow, 500), (:slow, 499), (:slow, 500)]     => none
  (:lost, 900), [(:lost, 990), (:lost, 900), (:slow, 100)]     => :registers
  (:lost, 500), [(:lost, 501), (:lost, 500), (:lost, 500)]     => :multipliers
  (:aside, 999), [(:lost, 1000), (:slow, 100), (:aside, 1000)] => :shifters
  (:lost, 900), [(:lost, 990), (:lost, 900), (:aside, 100)]    => :registers
}

test "a chip is cured by each kind that would make it pass, and not only by its cause" {
  finding = examine(chip_of(["mul shl"]), trial_of(muls_and_shifts(), mark: 120))
  expect finding.grade.verdict == :slow and finding.cause()?.defect == :shifters
  expect Defect.all.filter(defect => finding.is_cured_by(defect)) == [:multipliers, :shifters]
}

test "a chip that passes has no cause and needs no cure, even if a mending would speed it up" {
  finding = examine(chip_of(["mul shl"]), trial_of(muls_and_shifts(), mark: 0))
  expect finding.cause() is none and not Defect.all.any(defect => finding.is_cured_by(defect))
}
