// Decides what a learner should do next.
import json { Json }
import ./assessment { Assessment }
import ./candidates
import ./curriculum { Curriculum, Id }
import ./practice { Practice }

pub type Recommendation =
  | practice(Practice)
  | stuck(List<Id>)  // These skills are unlocked and unmastered, but no exercise can help today.
  | finished

pub type Kind = new | review | nothing
pub Kind is Json

pub fn Recommendation.kind(self) -> Kind {
  match self {
    :practice(chosen) => if chosen.is_new { :new } else { :review }
    :stuck(_) | :finished => :nothing
  }
}

pub fn Recommendation.exercise(self) -> Id? {
  match self {
    :practice(chosen) => chosen.exercise
    :stuck(_) | :finished => none
  }
}

// The skills that the recommendation is about.
pub fn Recommendation.skills(self) -> List<Id> {
  match self {
    :practice(chosen) => [chosen.skill]
    :stuck(skills) => skills
    :finished => []
  }
}

pub fn recommend(rules: Curriculum, learner: Assessment) -> Recommendation {
  options = candidates.list(rules, learner)
  if practice.choose(options, rules.skills, learner) is some(chosen) { return :practice(chosen) }

  waiting = candidates.unlocked_skills(rules, learner).difference(learner.mastered())
  if waiting.is_empty() { :finished } else { :stuck(waiting.keys().sorted()) }
}
