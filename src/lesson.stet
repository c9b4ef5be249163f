// Splits a class into a few groups, each of which works on one exercise.
import json { Json }
import time { Date }
import ./assessment
import ./candidates { Candidate }
import ./curriculum { Curriculum, Id }
import ./evidence { Attempt }
import ./recommendation

pub type GroupCount = Int where 1 <= it <= 10

// A learner, and the exercises that they could be given.
pub data Pupil { id: Id, recommended: Id?, suitable: Set<Id> }

pub fn pupil(id: Id, rules: Curriculum, attempts: [Attempt], date: Date) -> Pupil {
  learner = assessment.assess(rules, attempts, date)
  choice = recommendation.recommend(rules, learner)
  var suitable = Set<Id>()
  if choice.exercise() is some(exercise) { suitable.add(exercise) }
  if choice is :practice(chosen) {
    unlocked = curriculum.unlocked_skills(rules.skills, learner.mastered())
    for candidate in candidates.list(rules, learner, unlocked) {
      if is_alternative(candidate, chosen.skill) { suitable.add(candidate.id) }
    }
  }

  Pupil { id, recommended: choice.exercise(), suitable }
}

fn is_alternative(candidate: Candidate, skill: Id) -> Bool {
  candidate.exercise.skills.has(skill)
    and candidate.last?.passed != true
    and not candidate.was_tried_since(0)
}

pub data Group is Json { exercise: Id, learners: List<Id> }
pub data Lesson { groups: List<Group>, unplaced: List<Id> }

// Each list of learners is in the order that they're given.
pub fn plan(take waiting: List<Pupil>, max_groups: GroupCount) -> Lesson {
  var groups = List<Group>()
  while groups.size < max_groups {
    exercise = best_exercise(waiting) else break
    learners = waiting.filter(one => one.suitable.has(exercise)).map(one => one.id)
    groups.push(Group { exercise, learners })
    waiting.retain(one => not one.suitable.has(exercise))
  }

  Lesson { groups, unplaced: waiting.map(one => one.id) }
}

// Returns none if no exercise suits any of them.
fn best_exercise(pupils: [Pupil]) -> Id? {
  var suited = Map<Id, Int>(), recommended = Map<Id, Int>()
  for one in pupils {
    for exercise in one.suitable { suited.increment(exercise) }
    if one.recommended is some(exercise) { recommended.increment(exercise) }
  }

  suited.keys().min_by(id => (-suited[id], -(recommended.get(id) else 0), id))
}
