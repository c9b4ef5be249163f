part of teaching_routes

// For a given date and revision, the report and the lesson only depend on who is in the class, on
// their assignments for that date, and on which of their attempts scores count. So neither order
// nor duplicates matter.
pub proof fn class_replies_agree(
  earlier: State,
  later: State,
  id: Id,
  date: Date,
  revision: Int,
  wanted: Wanted,
  todays: (Date, Date),
) {
  require earlier.matches_its_edits(), later.matches_its_edits(), later.follows(earlier)
  require earlier.classes.row(id) is some(class)
    and identical(later.classes.row(id), some(class))
    and every learner in class.learners {
      earlier.curriculum_at(revision) is some(rules)
        and earlier.has_attempts_as(later, learner, rules, date)
        and earlier.assigns_as(later, learner, date)
    }

  claim if report_for(earlier, id, AsOf { date, revision }, todays.0) returns first {
    if report_for(later, id, AsOf { date, revision }, todays.1) returns second {
      identical(first, second)
    }
  }

  claim if lesson_for(earlier, id, AsOf { date, revision }, wanted, todays.0) returns first {
    if lesson_for(later, id, AsOf { date, revision }, wanted, todays.1) returns second {
      identical(first, second)
    }
  }

  state.revisions_are_fixed(earlier, later, revision)
  if earlier.curriculum_at(revision) is some(rules) and earlier.classes.row(id) is some(class) {
    same_attempts_give_same_class_progress(earlier, later, class.learners, rules, date)
    same_attempts_give_same_pupils(earlier, later, class.learners, rules, date)
  }
}

spec fn shows_mastered(own: SkillsReply, mastered: Set<Id>) -> Bool {
  every id: Id { mastered.has(id) == own.has_mastered(id) }
}

proof fn mastered_counts_agree(mastered: Set<Id>) {
  claim every own: SkillsReply {
    if shows_mastered(own, mastered) { mastered.size == mastered_in(own).size }
  } by {
    pigeonhole(mastered.keys(), id => id, mastered_in(own))
    pigeonhole(mastered_in(own), id => id, mastered.keys())
  }
}

spec fn agrees_with(one: Progress, own: SkillsReply) -> Bool {
  has_same_skills(one.row, own)
    and (every skill: Id { one.struggling.has(skill) == is_struggling_in(own, skill) })
    and every skill: Id { one.unmastered.has(skill) == is_unmastered_in(own, skill) }
}

proof fn progress_agrees_with_skills(
  state: State,
  learner: Id,
  as_of: AsOf,
  today: Date,
  rules: Curriculum,
  date: Date,
) {
  require date == (as_of.date else today)
  require identical(state.curriculum_at(as_of.revision else state.revision()), some(rules))
  claim if report.progress(
    rules,
    state.attempts_of(learner),
    state.assigned_to(learner, date),
    date,
  ) returns one {
    if skills_for(state, learner, as_of, today) returns own { agrees_with(one, own) }
  }

  found = assessment.assess(rules, state.attempts_of(learner), date)
  mastered = found.mastered()
  prove if skills_for(state, learner, as_of, today) returns own {
    every skill: Id {
      own.skills.get(skill)?.status == found.standings.get(skill)?.status
    }
  }

  prove if skills_for(state, learner, as_of, today) returns own { shows_mastered(own, mastered) }
  mastered_counts_agree(mastered)
}

spec fn is_accounted_for(one: Progress, exercise: Id, rules: Curriculum) -> Bool {
  one.row.next.kind is :assigned
    or any skill in one.unmastered { prerequisites.is_needed_for(skill, exercise, rules) }
}

proof fn everyone_is_accounted_for(
  state: State,
  id: Id,
  class: Class,
  rules: Curriculum,
  date: Date,
) {
  require identical(state.classes.row(id), some(class))
  claim if prerequisites.is_sound(rules)
      and class.assignment is some(own)
      and report.is_offered_on(own, rules, date) {
    if progress_for(state, class.learners, rules, date) returns found {
      every learner, one in found {
        has_tried(state, learner, own) or is_accounted_for(one, own.exercise, rules)
      }
    }
  }

  if prerequisites.is_sound(rules)
      and class.assignment is some(own)
      and report.is_offered_on(own, rules, date) {
    prove every learner in class.learners {
      if report.progress(
        rules,
        state.attempts_of(learner),
        state.assigned_to(learner, date),
        date,
      ) returns one {
        has_tried(state, learner, own) or is_accounted_for(one, own.exercise, rules)
      }
    } by {
      prove state.assigns(id, learner, date)
      if not has_tried(state, learner, own) {
        report.the_ready_are_assigned(
          rules,
          state.attempts_of(learner),
          state.assigned_to(learner, date),
          date,
          own.exercise,
        )
      }
    }
  }
}

proof fn same_attempts_give_same_class_progress(
  a: State,
  b: State,
  learners: [Id],
  rules: Curriculum,
  date: Date,
) {
  require every id in learners {
    a.has_attempts_as(b, id, rules, date) and a.assigns_as(b, id, date)
  }

  claim if progress_for(a, learners, rules, date) returns first {
    if progress_for(b, learners, rules, date) returns second { identical(first, second) }
  }

  prove every id in learners {
    if report.progress(rules, a.attempts_of(id), a.assigned_to(id, date), date) returns first {
      if report.progress(rules, b.attempts_of(id), b.assigned_to(id, date), date) returns second {
        identical(first, second)
      }
    }
  } by {
    state.same_classes_assign_the_same(a, b, id, date)
    report.same_attempts_give_same_progress(
      rules,
      a.attempts_of(id),
      b.attempts_of(id),
      a.assigned_to(id, date),
      date,
    )
  }
}

proof fn same_attempts_give_same_pupils(
  a: State,
  b: State,
  learners: [Id],
  rules: Curriculum,
  date: Date,
) {
  require every id in learners {
    a.has_attempts_as(b, id, rules, date) and a.assigns_as(b, id, date)
  }

  claim if pupils_for(a, learners, rules, date) returns first {
    if pupils_for(b, learners, rules, date) returns second { identical(first, second) }
  }

  prove every id in learners {
    if assessment.assess(rules, a.attempts_of(id), date) returns first {
      if assessment.assess(rules, b.attempts_of(id), date) returns second {
        identical(first, second)
      }
    }
  } by {
    assessment.same_attempts_give_same_assessment(rules, a.attempts_of(id), b.attempts_of(id), date)
  }

  prove every id in learners {
    if a.assigned_to(id, date) returns first {
      if b.assigned_to(id, date) returns second { identical(first, second) }
    }
  } by {
    state.same_classes_assign_the_same(a, b, id, date)
  }
}
