part of report

// Order, duplicates and the attempts that scores leave out make no difference.
pub proof fn same_attempts_give_same_progress(
  rules: Curriculum,
  a: [Attempt],
  b: [Attempt],
  assigned: [Assigned],
  date: Date,
) {
  require evidence.are_among(a, b, rules, date), evidence.are_among(b, a, rules, date)
  claim if progress(rules, a, assigned, date) returns first {
    if progress(rules, b, assigned, date) returns second { identical(first, second) }
  }

  assessment.same_attempts_give_same_assessment(rules, a, b, date)
  same_attempts_give_same_outcomes(rules, a, b, date)
}

// A learner who lacks nothing for one of their assignments, and hasn't tried it that day, is
// recommended an assigned exercise.
pub proof fn the_ready_are_assigned(
  rules: Curriculum,
  attempts: [Attempt],
  assigned: [Assigned],
  date: Date,
  id: Id,
) {
  require prerequisites.is_sound(rules), any one in assigned { one.exercise == id }
  require every one in attempts { one.exercise != id or evidence.age_of(one, date) != 0 }
  claim if progress(rules, attempts, assigned, date) returns found {
    if rules.exercises.get(id)?.is_retired == false {
      found.row.next.kind is :assigned
        or any skill in found.unmastered { prerequisites.is_needed_for(skill, id, rules) }
    }
  }

  (found, learner) =
    (progress(rules, attempts, assigned, date), assessment.assess(rules, attempts, date))
  if rules.exercises.has(id)
      and (every skill in found.unmastered { not prerequisites.is_needed_for(skill, id, rules) }) {
    unlocking.mastery_unlocks(rules, id, learner.mastered())
  }
}
