// Whether a learner has lately failed at a skill so often that a teacher should step in.
part proofs/stuck

import time { Date }
import ./assessment { Standing }
import ./credit
import ./curriculum { Curriculum, Id, Skill }
import ./evidence { Attempt, Outcome }

// It takes so many failures in so many days to be stuck on a skill.
const stuck_failures = 3
const stuck_days = 14

// The outcome of each day on which an exercise was tried, with the latest first.
pub type DailyOutcomes = Map<Id, List<Outcome>>

// A pass whose hints cost all of the skill's points counts as a failure. It leaves no blame, so
// with one of those the skill needn't be `struggling`.
pub fn is_stuck(skill: Skill, standing: Standing, recent: DailyOutcomes) -> Bool {
  var failures = 0, has_unearned_pass = false

  // A skill's credits name every exercise that uses it and has been tried, passed or not.
  for exercise, _ in standing.credits {
    latest_first = recent.get(exercise) else continue
    for outcome in latest_first {
      if credit.is_earned_pass(skill, outcome) { break }  // It cancels the earlier failures.
      failures += 1
      if outcome.passed { has_unearned_pass = true }
    }
  }

  failures >= stuck_failures and (has_unearned_pass or standing.status is :struggling)
}

// Whether the attempt is in the 14 days that end with the date, and isn't left out. Here, even a
// pass is left out if its exercise is retired.
pub spec fn is_recent(attempt: Attempt, rules: Curriculum, date: Date) -> Bool {
  not evidence.is_left_out(attempt, rules, date)
    and evidence.age_of(attempt, date) < 14
    and rules.exercises.get(attempt.exercise)?.is_retired != true
}

spec fn has_outcome(daily: DailyOutcomes, exercise: Id, outcome: Outcome) -> Bool {
  daily.get(exercise) is some(outcomes) and outcomes.has(outcome)
}

pub fn recent_outcomes(rules: Curriculum, attempts: [Attempt], date: Date) -> DailyOutcomes {
  // Each outcome comes from just the recent attempts, and each of those counts toward its day's.
  claim every id, outcomes in result {
    every outcome in outcomes {
      evidence.is_backed(outcome, id, attempts.filter(one => is_recent(one, rules, date)), date)
    }
  }

  claim every one in attempts {
    if is_recent(one, rules, date) {
      any outcome: Outcome {
        has_outcome(result, one.exercise, outcome)
          and outcome.age == evidence.age_of(one, date)
          and evidence.covers(outcome, one, date)
      }
    }
  }

  by_age = recent_attempts(rules, attempts, date)
  days = each_day(by_age, date)
  found = by_exercise(days)
  prove every one in attempts {
    if is_recent(one, rules, date) {
      days[evidence.age_of(one, date)].get(one.exercise) is some(outcome)
        and has_outcome(found, one.exercise, outcome)
        and outcome.age == evidence.age_of(one, date)
        and evidence.covers(outcome, one, date)
    }
  } by {
    prove by_age[evidence.age_of(one, date)].has(one)
  }

  found
}

// The date's attempts come first, and then those of each day before it.
fn recent_attempts(rules: Curriculum, attempts: [Attempt], date: Date) -> List<List<Attempt>> {
  claim holds_recent_by_age(result, attempts, rules, date)

  var by_age = List.filled(stuck_days, List<Attempt>())
  for one in attempts {
    age = one.age_on(date)
    if 0 <= age < stuck_days and rules.exercises.get(one.exercise)?.is_retired != true {
      by_age[age].push(one)
    }
  }

  by_age
}

fn each_day(by_age: [List<Attempt>], date: Date) -> List<Map<Id, Outcome>> {
  by_age.map(attempts => evidence.latest_outcomes_by_id(attempts, date))
}

fn by_exercise(days: [Map<Id, Outcome>]) -> DailyOutcomes {
  claim every id: Id {
    every outcome: Outcome {
      has_outcome(result, id, outcome) == any day in days { day.get(id) == outcome }
    }
  }

  var found = Map<Id, List<Outcome>>()
  for day in days { add_day(edit found, day) }

  found
}

fn add_day(edit daily: DailyOutcomes, day: Map<Id, Outcome>) {
  claim every id: Id {
    every outcome: Outcome {
      has_outcome(daily, id, outcome)
        == (has_outcome(old daily, id, outcome) or day.get(id) == outcome)
    }
  }

  for exercise, new in day {
    invariant every id: Id {
      every outcome: Outcome {
        has_outcome(daily, id, outcome)
          == (has_outcome(old daily, id, outcome) or (not _rest.has(id) and day.get(id) == outcome))
      }
    }

    daily.get_or_insert(exercise, []).push(new)
  }
}
