part of progress_routes

// Once /skills has answered for a date and revision, asking for those again gives the same reply.
// Anything may have changed in between, except the learner's attempts up to that date. Even among
// those, failures at exercises that the revision has retired may have come or gone.
pub proof fn replies_agree(
  earlier: State,
  later: State,
  learner: Id,
  as_of: AsOf,
  todays: (Date, Date),
) {
  require earlier.matches_its_edits(), later.matches_its_edits(), later.follows(earlier)
  claim if skills_for(earlier, learner, as_of, todays.0) returns first {
    if earlier.curriculum_at(first.revision) is some(rules)
        and earlier.has_attempts_as(later, learner, rules, first.date) {
      if skills_for(
        later,
        learner,
        AsOf { date: first.date, revision: first.revision },
        todays.1,
      ) returns second {
        identical(first, second)
      }
    }
  }

  // So does /next, if the learner's assignments for that date are the same too.
  claim if next_for(earlier, learner, as_of, todays.0) returns first {
    if earlier.curriculum_at(first.revision) is some(rules)
        and earlier.has_attempts_as(later, learner, rules, first.date)
        and earlier.assigns_as(later, learner, first.date) {
      if next_for(
        later,
        learner,
        AsOf { date: first.date, revision: first.revision },
        todays.1,
      ) returns second {
        identical(first, second)
      }
    }
  }

  (date, revision) = (as_of.date else todays.0, as_of.revision else earlier.revision())
  state.revisions_are_fixed(earlier, later, revision)
  if earlier.curriculum_at(revision) is some(rules)
      and earlier.has_attempts_as(later, learner, rules, date) {
    assessment.same_attempts_give_same_assessment(
      rules,
      earlier.attempts_of(learner),
      later.attempts_of(learner),
      date,
    )
  }

  if earlier.assigns_as(later, learner, date) {
    state.same_classes_assign_the_same(earlier, later, learner, date)
  }
}

// Saving or deleting a class changes nobody's scores. It only changes a recommendation if the
// learner was or is in the class, with an assignment for that date.
pub proof fn assignments_change_nothing_else(
  before: State,
  after: State,
  class: Id,
  learner: Id,
  as_of: AsOf,
  today: Date,
) {
  require before.matches_its_edits(), after.differs_only_in_class(before, class)
  claim if skills_for(before, learner, as_of, today) returns first {
    if skills_for(after, learner, as_of, today) returns second { identical(first, second) }
  }

  claim if next_for(before, learner, as_of, today) returns first {
    if not (before.assigns(class, learner, first.date)
        or after.assigns(class, learner, first.date)) {
      if next_for(after, learner, as_of, today) returns second { identical(first, second) }
    }
  }

  replies_agree(before, after, learner, as_of, (today, today))
}
