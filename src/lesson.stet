// Splits a class into a few groups, each of which works on one exercise.
import json { Json }
import ./assessment { Assessment }
import ./candidates { Candidate }
import ./classes { Assigned }
import ./curriculum { Curriculum, Id }
import ./prerequisites
import ./recommendation

pub type GroupCount = Int where 1 <= it <= 10

// A learner, and the exercises that they could be given.
pub data Pupil { id: Id, recommended: Id?, suitable: Set<Id> }

pub fn pupil(id: Id, rules: Curriculum, learner: Assessment, assigned: [Assigned]) -> Pupil {
  claim result.id == id
  claim every exercise in result.suitable {
    prerequisites.is_ready_for(exercise, rules, skill => learner.has_mastered(skill))
  }

  choice = recommendation.recommend(rules, learner, assigned)
  var suitable = Set<Id>()
  if choice.exercise() is some(exercise) { suitable.add(exercise) }
  if choice is :practice(chosen) {
    for candidate in candidates.unlocked_for(rules, learner).candidates {
      if is_alternative(candidate, chosen.skill) { suitable.add(candidate.id) }
    }
  }

  Pupil { id, recommended: choice.exercise(), suitable }
}

fn is_alternative(candidate: Candidate, skill: Id) -> Bool {
  candidate.exercise.skills.has(skill)
    and candidate.last?.passed != true
    and not candidate.was_tried_since(0)
}

pub data Group is Json { exercise: Id, learners: List<Id> }
pub data Lesson { groups: List<Group>, unplaced: List<Id> }

pub spec fn times_placed(groups: [Group], learner: Id) -> Int {
  groups.sum(group => group.learners.count(id => id == learner))
}

pub spec fn Group.suits(self, pupils: [Pupil]) -> Bool {
  every id in @learners {
    any one in pupils { one.id == id and one.suitable.has(@exercise) }
  }
}

// Each list of learners is in the order that they're given.
pub fn plan(pupils: List<Pupil>, max_groups: GroupCount) -> Lesson {
  claim every learner: Id {
    times_placed(result.groups, learner) + result.unplaced.count(id => id == learner)
      == pupils.count(one => one.id == learner)
  }

  claim result.groups.size <= max_groups
  claim every group in result.groups { group.learners.size > 0 and group.suits(pupils) }

  var groups = List<Group>(), waiting = pupils
  while groups.size < max_groups {
    invariant every learner: Id {
      times_placed(groups, learner) + waiting.count(one => one.id == learner)
        == pupils.count(one => one.id == learner)
    }

    invariant every one in waiting {
      any other in pupils { identical(one, other) }
    }

    invariant every group in groups { group.learners.size > 0 and group.suits(pupils) }

    exercise = best_exercise(waiting) else break
    learners = waiting.filter(one => one.suitable.has(exercise)).map(one => one.id)
    groups.push(Group { exercise, learners })
    waiting.retain(one => not one.suitable.has(exercise))
  }

  Lesson { groups, unplaced: waiting.map(one => one.id) }
}

// Returns none if no exercise suits any of them.
fn best_exercise(pupils: [Pupil]) -> Id? {
  claim if result is some(exercise) {
    any one in pupils { one.suitable.has(exercise) }
  }

  var suited = Map<Id, Int>(), recommended = Map<Id, Int>()
  for one in pupils {
    for exercise in one.suitable { suited.increment(exercise) }
    if one.recommended is some(exercise) { recommended.increment(exercise) }
  }

  suited.keys().min_by(id => (-suited[id], -(recommended.get(id) else 0), id))
}
