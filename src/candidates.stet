// The exercises that may be recommended. Every kind of recommendation chooses among these.
import ./assessment { Assessment }
import ./curriculum { Curriculum, Exercise, Id }
import ./evidence { Outcome }
import ./prerequisites
import ./unlocking

// `last` is none if the learner has never tried the exercise.
pub data Candidate { id: Id, exercise: Exercise, last: Outcome? }

pub fn Candidate.was_tried_since(self, age: Size) -> Bool {
  @last is some(last) and last.age <= age
}

// Whether the curriculum offers this exercise, and all of its skills are among these.
pub spec fn is_offered_within(id: Id, rules: Curriculum, unlocked: Set<Id>) -> Bool {
  rules.exercises.get(id) is some(exercise)
    and not exercise.is_retired
    and every skill, _ in exercise.skills { unlocked.has(skill) }
}

pub spec fn is_untried(id: Id, learner: Assessment) -> Bool {
  every trial in learner.trials { trial.exercise != id }
}

pub spec fn was_tried_today(id: Id, learner: Assessment) -> Bool {
  any trial in learner.trials { trial.exercise == id and trial.outcome.age == 0 }
}

// The skills that a learner may work on, and the exercises that use no others.
pub data Unlocked { skills: Set<Id>, candidates: List<Candidate> }

// Recommendations and lessons both choose from this, so neither can skip a prerequisite.
pub fn unlocked_for(rules: Curriculum, learner: Assessment) -> Unlocked {
  claim every candidate in result.candidates {
    prerequisites.is_ready_for(candidate.id, rules, skill => learner.has_mastered(skill))
  }

  mastered = learner.mastered()
  skills = unlocking.unlocked_skills(rules.skills, mastered)
  found = list(rules, learner, skills)
  prove every candidate in found {
    prerequisites.is_ready_for(candidate.id, rules, skill => mastered.has(skill))
  } by {
    unlocking.unlocked_means_ready(candidate.id, rules, skills, mastered)
  }

  Unlocked { skills, candidates: found }
}

fn list(rules: Curriculum, learner: Assessment, unlocked: Set<Id>) -> List<Candidate> {
  claim every candidate in result { is_offered_within(candidate.id, rules, unlocked) }
  claim every candidate in result {
    identical(rules.exercises.get(candidate.id), some(candidate.exercise))
  }

  claim every candidate in result {
    (candidate.last is none) == is_untried(candidate.id, learner)
  }

  claim every candidate in result {
    if candidate.was_tried_since(0) { was_tried_today(candidate.id, learner) }
  }

  claim every id, _ in rules.exercises {
    if is_offered_within(id, rules, unlocked) {
      any candidate in result { candidate.id == id }
    }
  }

  outcomes = Map.of(learner.trials, trial => (trial.exercise, trial.outcome))
  var found = List<Candidate>()
  for id, exercise in rules.exercises {
    if exercise.is_retired or not exercise.skills.all((skill, _) => unlocked.has(skill)) {
      continue
    }

    found.push(Candidate { id, exercise, last: outcomes.get(id) })
  }

  found
}
