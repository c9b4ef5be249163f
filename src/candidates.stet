// The exercises that may be recommended. Every kind of recommendation chooses among these.
import ./assessment { Assessment }
import ./curriculum { Curriculum, Exercise, Id }
import ./evidence { Outcome }

// `last` is none if the learner has never tried the exercise.
pub data Candidate { id: Id, exercise: Exercise, last: Outcome? }

pub fn Candidate.was_tried_since(self, age: Size) -> Bool {
  @last is some(last) and last.age <= age
}

pub fn unlocked_skills(rules: Curriculum, learner: Assessment) -> Set<Id> {
  curriculum.unlocked_skills(rules.skills, learner.mastered())
}

pub fn list(rules: Curriculum, learner: Assessment) -> List<Candidate> {
  unlocked = unlocked_skills(rules, learner)
  outcomes = Map.of(learner.trials, trial => (trial.exercise, trial.outcome))
  var found = List<Candidate>()
  for id, exercise in rules.exercises {
    if exercise.is_retired or not exercise.skills.all((skill, _) => unlocked.has(skill)) {
      continue
    }

    found.push(Candidate { id, exercise, last: outcomes.get(id) })
  }

  found
}
