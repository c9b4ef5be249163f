// What a teacher is told about a class: how each learner is doing, and which skills need help.
import json { Json }
import time { Date }
import ./assessment { Assessment }
import ./classes { Assigned }
import ./curriculum { Curriculum, Id }
import ./evidence { Attempt, FailedDay }
import ./recommendation { Kind }

// A learner is stuck on a skill that they struggle with, after so many failures in so many days.
const stuck_failures = 3
const stuck_days = 14

pub data Next { kind: Kind, exercise: Id?, skills: List<Id> }
pub Next is Json { writes_null = true }

pub data Progress {
  mastered: Int,
  last_attempt: Date?,
  next: Next,
  stuck: List<Id>,
  struggling: List<Id> = [],  // The report shows these in its gaps.
}

pub Progress is Json {
  writes_null = true
  skip struggling
}

pub fn progress(
  rules: Curriculum,
  attempts: [Attempt],
  assigned: [Assigned],
  date: Date,
) -> Progress {
  claim if assessment.assess(rules, attempts, date) returns learner {
    result.mastered == learner.mastered().size and every id: Id {
      result.struggling.has(id) == (learner.standings.get(id)?.status is some(:struggling))
    }
  }

  claim if assessment.assess(rules, attempts, date) returns learner {
    if recommendation.recommend(rules, learner, assigned) returns choice {
      (result.next.kind, result.next.exercise, result.next.skills)
        == (choice.kind(), choice.exercise(), choice.skills())
    }
  }

  claim every id in result.stuck { result.struggling.has(id) }

  learner = assessment.assess(rules, attempts, date)
  choice = recommendation.recommend(rules, learner, assigned)
  struggling =
    learner.standings.keys().filter(id => learner.standings[id].status is :struggling).sorted()
  failures = evidence.recent_failures(rules, attempts, date, stuck_days)
  Progress {
    mastered: learner.mastered().size,
    last_attempt: last_attempt(learner, date),
    next: Next { kind: choice.kind(), exercise: choice.exercise(), skills: choice.skills() },
    stuck: stuck_among(struggling, learner, failures),
    struggling,
  }
}

fn last_attempt(learner: Assessment, date: Date) -> Date? {
  age = try learner.trials.map(trial => trial.outcome.age).min()
  date.plus_days(-age) else panic("it's an attempt's date")
}

fn stuck_among(skills: [Id], learner: Assessment, failures: [FailedDay]) -> List<Id> {
  var counts = Map<Id, Int>()
  for (exercise, _) in failures { counts.increment(exercise) }

  // A skill's credits name every exercise that uses it and has been tried, passed or not.
  skills.filter(id => {
    learner.standings[id].credits.keys().sum(exercise => counts.get(exercise) else 0)
      >= stuck_failures
  })
}

// Order, duplicates and the attempts that scores leave out make no difference.
pub proof fn replays_agree(
  rules: Curriculum,
  a: [Attempt],
  b: [Attempt],
  assigned: [Assigned],
  date: Date,
) {
  require evidence.are_among(a, b, rules, date), evidence.are_among(b, a, rules, date)
  claim if progress(rules, a, assigned, date) returns first {
    if progress(rules, b, assigned, date) returns second { identical(first, second) }
  }

  assessment.replays_agree(rules, a, b, date)
  evidence.same_attempts_give_same_failures(rules, a, b, date, stuck_days)
}

pub data Gap is Json { skill: Id, struggling: List<Id> = [], stuck: List<Id> = [] }

// Whether the gaps list each learner under just the skills that they're struggling with.
pub spec fn lists_all_struggles(found: [Gap], learners: Map<Id, Progress>) -> Bool {
  every learner: Id {
    every skill: Id {
      (any gap in found { gap.skill == skill and gap.struggling.has(learner) })
        == (learners.get(learner) is some(row) and row.struggling.has(skill))
    }
  }
}

spec fn is_noted(learner: Id, skill: Id, by_skill: Map<Id, Gap>) -> Bool {
  by_skill.get(skill) is some(gap) and gap.struggling.has(learner)
}

// The most urgent comes first. Each lists its learners in the order that they're given.
pub fn gaps(learners: Map<Id, Progress>) -> List<Gap> {
  claim lists_all_struggles(result, learners)

  var by_skill = Map<Id, Gap>()
  for learner, found in learners {
    invariant every skill, gap in by_skill { gap.skill == skill }
    invariant every who: Id {
      every skill: Id {
        is_noted(who, skill, by_skill)
          == (not _rest.has(who) and learners.get(who) is some(it) and it.struggling.has(skill))
      }
    }

    spec before = by_skill
    stuck = Set.of(found.stuck)
    for at, skill in found.struggling {
      invariant every key, gap in by_skill { gap.skill == key }
      invariant every who: Id {
        every key: Id {
          is_noted(who, key, by_skill)
            == (is_noted(who, key, before) or (who == learner and found.struggling[..at].has(key)))
        }
      }

      edit gap = by_skill.get_or_insert(skill, Gap { skill })
      gap.struggling.push(learner)
      if stuck.has(skill) { gap.stuck.push(learner) }
    }
  }

  by_skill.values().sorted_by(gap => (-gap.stuck.size, -gap.struggling.size, gap.skill))
}
