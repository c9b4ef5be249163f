part of state

pub proof fn new_state_is_valid() { claim State {}.matches_its_edits() and State {}.is_sound() }

// A revision reads back exactly as it did, whatever has been edited since.
pub proof fn revisions_are_fixed(earlier: State, later: State, revision: Int) {
  require earlier.matches_its_edits(), later.matches_its_edits(), later.follows(earlier)
  claim if earlier.curriculum_at(revision) returns some(first) {
    if later.curriculum_at(revision) returns second { identical(second, some(first)) }
  }

  if earlier.curriculum_at(revision) is some(a) and later.curriculum_at(revision) is some(b) {
    prove every id: Id {
      identical(a.skills.get(id), b.skills.get(id))
        and identical(a.exercises.get(id), b.exercises.get(id))
    } by {
      later_edits_are_ignored(earlier.edits, later.edits, revision, id)
    }

    id_maps.only_one_is_by_id(a.skills, b.skills)
    id_maps.only_one_is_by_id(a.exercises, b.exercises)
  }
}

// Each revision was once the latest, and reads back as it did then, so this goes for them all.
pub proof fn latest_revision_is_sound(state: State) {
  require state.matches_its_edits(), state.is_sound()
  claim if state.curriculum_at(state.revision()) returns some(rules) {
    prerequisites.is_sound(rules)
  }

  if state.curriculum_at(state.revision()) is some(rules) {
    prove every id: Id {
      identical(rules.skills.get(id), state.skills.row(id))
        and identical(rules.exercises.get(id), state.exercises.row(id))
    }

    prove every path: [Id] {
      is_cycle_in(path, state.skills) == prerequisites.is_cycle(path, rules.skills)
    }
  }
}

// Whether the learner has the same attempts in both, apart from those that scores leave out.
pub spec fn State.has_attempts_as(
  self,
  other: State,
  learner: Id,
  rules: Curriculum,
  date: Date,
) -> Bool {
  every attempt: Attempt {
    evidence.is_left_out(attempt, rules, date)
      or @has_attempt(learner, attempt) == other.has_attempt(learner, attempt)
  }
}

// Whether the same classes have an assignment for this learner and date, with the same exercises
// and titles.
pub spec fn State.assigns_as(self, other: State, learner: Id, date: Date) -> Bool {
  every id: Id {
    if @assigns(id, learner, date) or other.assigns(id, learner, date) {
      @assigns(id, learner, date)
        and other.assigns(id, learner, date)
        and @classes.row(id)?.title == other.classes.row(id)?.title
        and @classes.row(id)?.assignment == other.classes.row(id)?.assignment
    }
  }
}

pub proof fn same_classes_assign_the_same(a: State, b: State, learner: Id, date: Date) {
  require a.assigns_as(b, learner, date)
  claim if a.assigned_to(learner, date) returns first {
    if b.assigned_to(learner, date) returns second { identical(first, second) }
  }

  same_members_sorted(
    a.classes_assigning(learner, date),
    b.classes_assigning(learner, date),
    (x, y) => x < y,
  )
}

pub spec fn State.differs_only_in_class(self, other: State, id: Id) -> Bool {
  identical(self, State { ..other, classes: @classes })
    and @classes.differs_only_at(other.classes, id)
}

// A revision only depends on the edits up to it.
proof fn later_edits_are_ignored(a: Edits, b: Edits, revision: Int, id: Id) {
  require every n in 1..=revision { identical(a.row(n), b.row(n)) }
  claim identical(skill_at(a, revision, id), skill_at(b, revision, id))
  claim identical(exercise_at(a, revision, id), exercise_at(b, revision, id))

  if revision > 0 { later_edits_are_ignored(a, b, revision - 1, id) }
}
