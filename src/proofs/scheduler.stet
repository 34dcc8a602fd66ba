// Lemmas on the count of each program's jobs that haven't ended.
part of scheduler

proof fn one_more_has_ended(
  outcomes: [Outcome?],
  id: Int,
  outcome: Outcome,
  program: Int,
  program_count: Int,
) {
  require 0 <= id < outcomes.size, outcomes[id] is none
  claim unended(outcomes.with_item_at(id, some(outcome)), program, program_count)
    == unended(outcomes, program, program_count) - Int(program_of(id, program_count) == program)
}

proof fn each_program_has_its_copies(program_count: Int, copies: Int, program: Int) {
  require 0 <= program < program_count, copies >= 0
  claim range_list(0, program_count * copies).count(id => program_of(id, program_count) == program)
    == copies
  decreases copies

  if copies > 0 {
    each_program_has_its_copies(program_count, copies - 1, program)
    first = program_count * (copies - 1)
    prove every id in first..first + program_count { program_of(id, program_count) == id - first }
    prove range_list(first, first + program_count)
        .count(id => program_of(id, program_count) == program)
      == 1
  }
}
