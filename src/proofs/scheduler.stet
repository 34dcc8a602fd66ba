// Lemmas on the count of each program's jobs that haven't ended, and of the jobs in the queue.
part of scheduler

proof fn one_more_has_ended(
  outcomes: [Outcome?],
  id: Int,
  outcome: Outcome,
  program: Int,
  program_count: Int,
) {
  require 0 <= id < outcomes.size, outcomes[id] is none
  claim unended(outcomes.with_item_at(id, some(outcome)), program, program_count)
    == unended(outcomes, program, program_count) - Int(program_of(id, program_count) == program)
}

proof fn each_program_has_its_copies(program_count: Int, copies: Int, program: Int) {
  require 0 <= program < program_count, copies >= 0
  claim range_list(0, program_count * copies).count(id => program_of(id, program_count) == program)
    == copies
  decreases copies

  if copies > 0 {
    each_program_has_its_copies(program_count, copies - 1, program)
    first = program_count * (copies - 1)
    prove every id in first..first + program_count { program_of(id, program_count) == id - first }
    prove range_list(first, first + program_count)
        .count(id => program_of(id, program_count) == program)
      == 1
  }
}

proof fn no_more_wait_than_there_are(queue: [Waiting?], job_count: Int) {
  require job_count >= 0,
    every id in 0..job_count {
      queue.count(entry => entry is some(waiting) and waiting.job.id == id) <= 1
    }

  claim queue.count(entry => entry is some(waiting) and waiting.job.id < job_count) <= job_count
  decreases job_count

  if job_count > 0 {
    no_more_wait_than_there_are(queue, job_count - 1)
    counts_one_more_job(queue, job_count - 1)
  }
}

proof fn counts_one_more_job(queue: [Waiting?], id: Int) {
  claim queue.count(entry => entry is some(waiting) and waiting.job.id < id + 1)
    == queue.count(entry => entry is some(waiting) and waiting.job.id < id)
      + queue.count(entry => entry is some(waiting) and waiting.job.id == id)
  decreases queue.size

  if queue.size > 0 { counts_one_more_job(queue[..queue.size - 1], id) }
}
