// Decides what a learner should do next.
import json { Json }
import ./assessment { Assessment }
import ./candidates { Candidate }
import ./classes { Assigned }
import ./curriculum { Curriculum, Id }
import ./diagnosis { Diagnosis }
import ./practice { Practice }
import ./prerequisites
import ./unlocking

pub type Recommendation =
  | assigned(Assigned, skills: List<Id>)
  | diagnostic(Diagnosis)
  | practice(Practice)
  | no_exercise_helps(List<Id>)  // These skills are unlocked and unmastered, but have to wait.
  | finished

pub type Kind = new | review | diagnostic | assigned | nothing
pub Kind is Json

pub fn Recommendation.kind(self) -> Kind {
  claim (result is :nothing) == (@exercise() is none)
  claim (result is :assigned) == (self is :assigned(_, _))
  claim (result is :diagnostic) == (self is :diagnostic(_))
  claim (result is :review) == (self is :practice(chosen) and not chosen.is_new)

  match self {
    :assigned(_, _) => :assigned
    :diagnostic(_) => :diagnostic
    :practice(chosen) => if chosen.is_new { :new } else { :review }
    :no_exercise_helps(_) | :finished => :nothing
  }
}

pub fn Recommendation.exercise(self) -> Id? {
  match self {
    :assigned(chosen, _) => chosen.exercise
    :diagnostic(chosen) => chosen.exercise
    :practice(chosen) => chosen.exercise
    :no_exercise_helps(_) | :finished => none
  }
}

// The skills that the recommendation is about.
pub fn Recommendation.skills(self) -> List<Id> {
  match self {
    :assigned(_, skills) => skills
    :diagnostic(chosen) => chosen.tested
    :practice(chosen) => [chosen.skill]
    :no_exercise_helps(skills) => skills
    :finished => []
  }
}

// An assigned exercise has to be a candidate like any other, so it can't skip a prerequisite.
fn first_that_applies(assigned: [Assigned], options: [Candidate]) -> Assigned? {
  claim if result is some(chosen) {
    assigned.has(chosen) and any candidate in options { candidate.id == chosen.exercise }
  }

  claim if result is none {
    every one in assigned {
      every candidate in options { candidate.id != one.exercise or candidate.was_tried_since(0) }
    }
  }

  if assigned.is_empty() { return none }
  var open = Set<Id>()
  for at, candidate in options {
    invariant every done in options[..at] { done.was_tried_since(0) or open.has(done.id) }

    if not candidate.was_tried_since(0) { open.add(candidate.id) }
  }

  assigned.first_where(one => open.has(one.exercise))
}

// `assigned` has what the learner's classes have assigned for the day, and the first has priority.
pub fn recommend(
  rules: Curriculum,
  learner: Assessment,
  assigned: [Assigned] = [],
) -> Recommendation {
  // No exercise of any kind comes before its prerequisites are mastered, however far down they are.
  claim if result.exercise() is some(id) {
    prerequisites.is_ready_for(id, rules, skill => learner.has_mastered(skill))
  }

  claim if result.exercise() is some(id) { rules.exercises.get(id)?.is_retired == false }

  claim if result is :assigned(chosen, _) { assigned.has(chosen) }

  // An assignment that the learner is ready for is only passed over once they've tried it.
  claim if result is not :assigned(_, _) {
    if unlocking.unlocked_skills(rules.skills, learner.mastered()) returns ready {
      every one in assigned {
        if candidates.is_offered_within(one.exercise, rules, ready) {
          candidates.was_tried_today(one.exercise, learner)
        }
      }
    }
  }

  // A diagnostic separates the likely gaps that its explanation names.
  claim if result is :diagnostic(chosen) {
    chosen.names_likely_gaps(learner)
      and rules.exercises.get(chosen.exercise) is some(exercise)
      and chosen.is_separated_by(exercise.skills, rules.skills)
  }

  claim if result is :practice(chosen) {
    rules.exercises.get(chosen.exercise) is some(exercise)
      and chosen.suits(exercise.skills, learner)
  }

  // A learner isn't left with nothing while they're ready for an exercise that they've never tried.
  claim if result.exercise() is none {
    if unlocking.unlocked_skills(rules.skills, learner.mastered()) returns ready {
      every id, exercise in rules.exercises {
        if candidates.is_offered_within(id, rules, ready) and candidates.is_untried(id, learner) {
          every skill, _ in exercise.skills { learner.has_mastered(skill) }
        }
      }
    }
  }

  unlocked = candidates.unlocked_for(rules, learner)
  options = unlocked.candidates
  if first_that_applies(assigned, options) is some(chosen) {
    return :assigned(chosen, rules.exercises[chosen.exercise].skills.keys().sorted())
  }

  if diagnosis.choose(options, rules.skills, learner) is some(chosen) { return :diagnostic(chosen) }
  if practice.choose(options, rules.skills, learner) is some(chosen) { return :practice(chosen) }

  waiting = unlocked.skills.keys().filter(skill => not learner.has_mastered(skill))
  if waiting.is_empty() { :finished } else { :no_exercise_helps(waiting.sorted()) }
}
