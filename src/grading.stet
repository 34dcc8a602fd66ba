// Grades a chip against a pass mark, by running the programs on it in every order, and finds the
// kind of defect that holds it back.
part proofs/grading

import parallel
import ./chip { Chip, Core, Defect }
import ./comparison { compare }
import ./isa { Instruction }
import ./orders
import ./percent { Percent }
import ./scheduler { Policy, Workload, max_jobs }

// A file's name needn't be UTF-8, and names are compared byte by byte.
pub type Name = List<u8>

pub type Program { pub readonly name: Name, pub readonly code: Frozen<List<Instruction>> }
  claim isa.is_program(@code) and @code.size <= isa.max_instructions

pub fn Program.new(take name: Name, take code: List<Instruction>) -> Program {
  proved require isa.is_program(code) and code.size <= isa.max_instructions

  Program { name, code: Frozen.of(code) }
}

// A job ends alike on every healthy chip, so one core is enough to tell.
pub fn Program.why_it_cannot_finish(self, policy: Policy) -> Text? {
  run = scheduler.run([Core {}], Workload { programs: [@code], copies: 1 }, policy)
  match run.outcomes[0].ending {
    :finished => none
    :ran_off_end => "it runs off its end without a halt"
    :out_of_steps => "--max-steps stops it"
    :impossible => panic("a healthy core can perform any instruction")
  }
}

// What every chip is put through. Each program has to finish on a healthy chip.
pub type Trial {
  pub readonly programs: List<Program>,
  pub readonly copies: Size,
  pub readonly policy: Policy,
  pub readonly mark: Percent,
}
  claim @programs.size * @copies <= max_jobs

pub fn Trial.new(
  take programs: List<Program>,
  copies: Size,
  policy: Policy,
  mark: Percent,
) -> Trial {
  proved require programs.size * copies <= max_jobs

  Trial { programs, copies, policy, mark }
}

// These go from the worst to the best.
pub type Verdict = lost | aside | slow | pass

pub data Grade { verdict: Verdict, worst: Percent, best: Percent, worst_order: List<Name> }

fn names_of(order: [Program]) -> List<Name> { order.map(program => program.name) }

// What `run` finds with the programs in one order.
data Attempt { order: List<Name>, score: Percent, has_impossible_job: Bool, has_work_aside: Bool }

fn attempt(cores: Chip, trial: Trial, order: [Program]) -> Attempt {
  proved require order.size == trial.programs.size

  // The claims about grades rest on this being just what `run` would report.
  claim {
    theirs = compare(
      cores,
      Workload { programs: order.map(each => each.code), copies: trial.copies },
      trial.policy,
    )
    result.score == theirs.totals.score()
      and result.has_impossible_job
        == any outcome in theirs.broken.outcomes { outcome.ending == :impossible }
      and result.has_work_aside == theirs.has_work_aside()
  }

  claim if chip.is_healthy(cores) {
    result.score == 1000 and not result.has_impossible_job and not result.has_work_aside
  }

  workload = Workload { programs: order.map(program => program.code), copies: trial.copies }
  comparison = compare(cores, workload, trial.policy)
  Attempt {
    order: names_of(order),
    score: comparison.totals.score(),
    has_impossible_job: comparison.has_impossible_job(),
    has_work_aside: comparison.has_work_aside(),
  }
}

fn grade_of(cores: Chip, trial: Trial) -> Grade {
  // Sparing a healthy chip its runs changes nothing in its grade.
  claim if try_every_order(cores, trial) returns tried { result == tried }

  if chip.is_healthy(cores) { full_marks(trial.programs) } else { try_every_order(cores, trial) }
}

fn full_marks(programs: [Program]) -> Grade {
  // Every order ties, so the one that's given is the first by name.
  claim every order: List<Program> {
    if is_permutation(order, programs) { result.worst_order <= names_of(order) }
  } by {
    if is_permutation(order, programs) { sorted_comes_first(result.worst_order, names_of(order)) }
  }

  Grade {
    verdict: :pass,
    worst: 1000,
    best: 1000,
    worst_order: names_of(programs.sorted_by(program => program.name)),
  }
}

fn try_every_order(cores: Chip, trial: Trial) -> Grade {
  // No order scores outside the two, and none that scores the worst comes before the one given.
  claim every order: List<Program> {
    if is_permutation(order, trial.programs) {
      tried = attempt(cores, trial, order)
      result.worst <= tried.score <= result.best
        and (tried.score > result.worst or names_of(order) >= result.worst_order)
        and (result.verdict == :lost or not tried.has_impossible_job)
        and (result.verdict is :lost | :aside or not tried.has_work_aside)
    }
  }

  // Some order does give each score, and some order gives the reason if the chip is lost or aside.
  claim any order: List<Program> {
    is_permutation(order, trial.programs)
      and names_of(order) == result.worst_order
      and attempt(cores, trial, order).score == result.worst
  }

  claim any order: List<Program> {
    is_permutation(order, trial.programs) and attempt(cores, trial, order).score == result.best
  }

  claim if result.verdict == :lost {
    any order: List<Program> {
      is_permutation(order, trial.programs) and attempt(cores, trial, order).has_impossible_job
    }
  } else if result.verdict == :aside {
    any order: List<Program> {
      is_permutation(order, trial.programs) and attempt(cores, trial, order).has_work_aside
    }
  } else {
    (result.verdict == :pass) == (result.worst >= trial.mark)
  }

  // So a chip with nothing dead needn't be tried.
  claim if chip.is_healthy(cores) { result == full_marks(trial.programs) }

  attempts = parallel.map(orders.all_of(trial.programs), order => attempt(cores, trial, order))

  worst = attempts.min_by(each => (each.score, each.order)) else panic("there's always an order")
  best = attempts.max_by(each => each.score) else panic("there's always an order")
  verdict: Verdict = if attempts.any(each => each.has_impossible_job) {
    :lost
  } else if attempts.any(each => each.has_work_aside) {
    :aside
  } else if worst.score >= trial.mark {
    :pass
  } else {
    :slow
  }

  Grade { verdict, worst: worst.score, best: best.score, worst_order: worst.order }
}

// Of two grades, the one with the higher rank is better.
fn Grade.rank(self) -> (Int, Percent) { (Int(@verdict), @worst) }

spec fn is_better(a: Grade, b: Grade) -> Bool {
  if a.verdict == b.verdict { return a.worst > b.worst }
  a.verdict == :pass or b.verdict == :lost or (a.verdict == :slow and b.verdict == :aside)
}

// A chip's grade once one kind of defect is mended on all of its cores.
pub data Mending { defect: Defect, grade: Grade }

// A chip that passes has no mendings. Any other has one for each kind of defect, in their order.
pub data Finding { grade: Grade, mendings: List<Mending> }

pub fn examine(cores: Chip, trial: Trial) -> Finding {
  // Each mending is graded from the chip as it came, with only that kind mended.
  claim result.grade == grade_of(cores, trial)
  claim result.mendings.size == if result.grade.verdict == :pass { 0 } else { 3 }
  claim every at, mending in result.mendings {
    Int(mending.defect) == at
      and mending.grade == grade_of(cores.map(core => core.with_mended(mending.defect)), trial)
  }

  grade = grade_of(cores, trial)
  if grade.verdict == :pass { return Finding { grade, mendings: [] } }

  mendings = Defect.all.map(defect => {
    mended = cores.map(core => core.with_mended(defect))
    Mending { defect, grade: if mended == cores { grade } else { grade_of(mended, trial) } }
  })

  Finding { grade, mendings }
}

// Returns the first of the best mendings, or none if no mending betters the chip's own grade.
pub fn Finding.cause(self) -> Mending? {
  claim (result is none) == every mending in @mendings { not is_better(mending.grade, @grade) }
  claim if result is some(cause) {
    any at, mending in @mendings {
      mending == cause
        and (every earlier in @mendings[..at] { is_better(cause.grade, earlier.grade) })
        and every other in @mendings { not is_better(other.grade, cause.grade) }
    }
  }

  best = @mendings[try @mendings.find_max_by(mending => mending.grade.rank())]
  if best.grade.rank() > @grade.rank() { best } else { none }
}

pub fn Finding.is_cured_by(self, defect: Defect) -> Bool {
  @mendings.any(mending => mending.defect == defect and mending.grade.verdict == :pass)
}
