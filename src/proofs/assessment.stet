part of assessment

// Replaying the same attempts gives the same assessment, in any order, with any duplicates and with
// any failures at retired exercises.
pub proof fn same_attempts_give_same_assessment(
  curriculum: Curriculum,
  a: [Attempt],
  b: [Attempt],
  date: Date,
) {
  require evidence.are_among(a, b, curriculum, date), evidence.are_among(b, a, curriculum, date)
  claim if assess(curriculum, a, date) returns first {
    if assess(curriculum, b, date) returns second { identical(first, second) }
  }

  evidence.same_attempts_give_same_trials(curriculum, a, b, date)
}
