// The two rules that a lab relies on when it sorts chips.
part of grading

// This is in terms of `compare`, which is what `run` reports on. It's never called, but as
// ordinary code it needs no proof that a run ends.
pub fn no_bad_chip_passes(cores: Chip, trial: Trial, order: List<Program>) -> ProofOnly<Bool> {
  proved require is_permutation(order, trial.programs)
  claim result

  has_passed = examine(cores, trial).grade.verdict == :pass
  workload = Workload { programs: order.map(program => program.code), copies: trial.copies }
  comparison = compare(cores, workload, trial.policy)
  score = comparison.totals.score()
  proof_only(
    if has_passed {
      score >= trial.mark
        and (every outcome in comparison.broken.outcomes { outcome.ending != :impossible })
        and every core, use in comparison.broken.core_uses {
          use.steps <= 0 or cores[core].dead_part_count() <= trial.policy.max_dead
        }
    }
  )
}

// This holds of every chip, so it holds of the mended ones too, and the cause comes from those.
pub proof fn naming_order_is_ignored(cores: Chip, a: Trial, b: Trial) {
  require is_permutation(a.programs, b.programs)
  require a.copies == b.copies, a.policy == b.policy, a.mark == b.mark

  claim if grade_of(cores, a) returns ours and grade_of(cores, b) returns theirs { ours == theirs }

  prove every order: List<Program> {
    is_permutation(order, a.programs) == is_permutation(order, b.programs)
  }

  // Each grade comes from orders that the other one also tried, so neither can go beyond the other.
  if grade_of(cores, a) returns ours and grade_of(cores, b) returns theirs {
    prove ours.worst == theirs.worst
    prove ours.best == theirs.best
    prove ours.verdict == theirs.verdict
    prove ours.worst_order <= theirs.worst_order
    prove theirs.worst_order <= ours.worst_order
  }
}

proof fn sorted_comes_first(sorted: [Name], other: [Name]) {
  require is_permutation(sorted, other), sorted.is_sorted()
  claim sorted <= other
  decreases sorted.size

  if sorted.size > 0 and sorted[0] == other[0] { sorted_comes_first(sorted[1..], other[1..]) }
}
