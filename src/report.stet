// What a teacher is told about a class: how each learner is doing, and which skills need help.
part proofs/report

import json { Json }
import time { Date }
import ./assessment { Assessment }
import ./classes { Assigned, Assignment }
import ./curriculum { Curriculum, Id }
import ./evidence { Attempt }
import ./prerequisites
import ./recommendation { Kind }
import ./stuck { is_stuck, recent_outcomes, same_attempts_give_same_outcomes }
import ./unlocking

pub data Next { kind: Kind, exercise: Id?, skills: List<Id> }
pub Next is Json { writes_null = true }

// What the report shows of one learner.
pub data Row { mastered: Int, last_attempt: Date?, next: Next, stuck: List<Id> }
pub Row is Json { writes_null = true }

// What's found out about one learner. The gaps are made from `struggling`, and `not_ready` from
// `unmastered`.
pub data Progress { row: Row, struggling: List<Id>, unmastered: List<Id> }

pub fn progress(
  rules: Curriculum,
  attempts: [Attempt],
  assigned: [Assigned],
  date: Date,
) -> Progress {
  claim if assessment.assess(rules, attempts, date) returns learner {
    result.row.mastered == learner.mastered().size and every id: Id {
      result.struggling.has(id) == (learner.standings.get(id)?.status is some(:struggling))
    }
  }

  claim if assessment.assess(rules, attempts, date) returns learner {
    if recommendation.recommend(rules, learner, assigned) returns choice {
      (result.row.next.kind, result.row.next.exercise, result.row.next.skills)
        == (choice.kind(), choice.exercise(), choice.skills())
    }
  }

  claim if assessment.assess(rules, attempts, date) returns learner {
    (every id in result.row.stuck { not learner.has_mastered(id) }) and every id: Id {
      result.unmastered.has(id) == (learner.standings.has(id) and not learner.has_mastered(id))
    }
  }

  learner = assessment.assess(rules, attempts, date)
  choice = recommendation.recommend(rules, learner, assigned)
  unmastered = learner.standings.keys().filter(id => not learner.has_mastered(id)).sorted()
  recent = recent_outcomes(rules, attempts, date)
  row = Row {
    mastered: learner.mastered().size,
    last_attempt: last_attempt(learner, date),
    next: Next { kind: choice.kind(), exercise: choice.exercise(), skills: choice.skills() },
    stuck: unmastered.filter(id => is_stuck(rules.skills[id], learner.standings[id], recent)),
  }

  struggling = unmastered.filter(id => learner.standings[id].status is :struggling)
  Progress { row, struggling, unmastered }
}

fn last_attempt(learner: Assessment, date: Date) -> Date? {
  age = try learner.trials.map(trial => trial.outcome.age).min()
  date.plus_days(-age) else panic("it's an attempt's date")
}

// These are in the order that they're given.
pub fn rows(take learners: Map<Id, Progress>) -> Map<Id, Row> {
  claim every learner, _ in old learners { result.has(learner) }
  claim every learner, row in result {
    (old learners).get(learner) is some(one) and identical(row, one.row)
  }

  var found = Map<Id, Row>()
  for learner, one in take learners { found[learner] = one.row }
  found
}

pub data Gap is Json { skill: Id, struggling: List<Id>, stuck: List<Id> }

pub spec fn is_listed_as_struggling(learner: Id, skill: Id, found: [Gap]) -> Bool {
  any gap in found { gap.skill == skill and gap.struggling.has(learner) }
}

pub spec fn is_listed_as_stuck(learner: Id, skill: Id, found: [Gap]) -> Bool {
  any gap in found { gap.skill == skill and gap.stuck.has(learner) }
}

// The most urgent comes first. Each lists its learners in the order that they're given.
pub fn gaps(learners: Map<Id, Progress>) -> List<Gap> {
  claim every learner: Id {
    every skill: Id {
      is_listed_as_struggling(learner, skill, result)
          == (learners.get(learner) is some(one) and one.struggling.has(skill))
        and is_listed_as_stuck(learner, skill, result)
          == (learners.get(learner) is some(one) and one.row.stuck.has(skill))
    }
  }

  var struggling = Map<Id, List<Id>>(), stuck = Map<Id, List<Id>>()
  for learner, one in learners {
    invariant every who: Id {
      every skill: Id {
        is_listed_under(who, skill, struggling)
            == (not _rest.has(who) and learners.get(who) is some(it) and it.struggling.has(skill))
          and is_listed_under(who, skill, stuck)
            == (not _rest.has(who) and learners.get(who) is some(it) and it.row.stuck.has(skill))
      }
    }

    list_under(edit struggling, one.struggling, learner)
    list_under(edit stuck, one.row.stuck, learner)
  }

  found = Set.of(struggling.keys() + stuck.keys()).keys().map(skill => {
    Gap { skill, struggling: struggling.get(skill) else [], stuck: stuck.get(skill) else [] }
  })

  found.sorted_by(gap => (-gap.stuck.size, -gap.struggling.size, gap.skill))
}

spec fn is_listed_under(learner: Id, skill: Id, by_skill: Map<Id, List<Id>>) -> Bool {
  by_skill.get(skill) is some(listed) and listed.has(learner)
}

fn list_under(edit by_skill: Map<Id, List<Id>>, skills: [Id], learner: Id) {
  claim every who: Id {
    every skill: Id {
      is_listed_under(who, skill, by_skill)
        == (is_listed_under(who, skill, old by_skill) or (who == learner and skills.has(skill)))
    }
  }

  for skill in skills { by_skill.get_or_insert(skill, []).push(learner) }
}

// The prerequisites that each learner lacks, for those who lack any.
pub type NotReady = Map<Id, List<Id>>

pub spec fn is_listed_as_lacking(learner: Id, skill: Id, found: NotReady) -> Bool {
  found.get(learner) is some(lacking) and lacking.has(skill)
}

pub spec fn is_offered_on(assignment: Assignment, rules: Curriculum, date: Date) -> Bool {
  assignment.date == date and rules.exercises.get(assignment.exercise)?.is_retired == false
}

// Returns none unless the assignment is for this date, and the rules offer its exercise. The
// learners are in the order that they're given.
pub fn not_ready(
  learners: Map<Id, Progress>,
  assignment: Assignment?,
  rules: Curriculum,
  date: Date,
) -> NotReady? {
  claim (result is not none) == (assignment is some(own) and is_offered_on(own, rules, date))
  claim if result is some(found) and assignment is some(own) {
    only_has_lacking_learners(found, learners) and every learner, one in learners {
      every skill: Id {
        is_listed_as_lacking(learner, skill, found)
          == (one.unmastered.has(skill) and prerequisites.is_needed_for(skill, own.exercise, rules))
      }
    }
  }

  own = try assignment
  exercise = try rules.exercises.get(own.exercise)
  if own.date != date or exercise.is_retired { return none }
  lacking_among(prerequisites.prerequisites_of(exercise.skills, rules.skills), learners)
}

pub spec fn only_has_lacking_learners(found: NotReady, learners: Map<Id, Progress>) -> Bool {
  every learner, lacking in found { learners.has(learner) and lacking.size > 0 }
}

fn lacking_among(needed: Set<Id>, learners: Map<Id, Progress>) -> NotReady {
  claim only_has_lacking_learners(result, learners)
  claim every learner, one in learners {
    every skill: Id {
      is_listed_as_lacking(learner, skill, result)
        == (one.unmastered.has(skill) and needed.has(skill))
    }
  }

  var found = Map<Id, List<Id>>()
  for learner, one in learners {
    invariant only_has_lacking_learners(found, learners)
      and every who, _ in found { not _rest.has(who) }
    invariant every who, done in learners {
      _rest.has(who) or every skill: Id {
        is_listed_as_lacking(who, skill, found)
          == (done.unmastered.has(skill) and needed.has(skill))
      }
    }

    lacking = one.unmastered.filter(id => needed.has(id))
    if not lacking.is_empty() { found[learner] = lacking }
  }

  found
}
