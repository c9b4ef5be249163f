// What a learner's attempts say about each exercise. However often an exercise was tried, it gives
// one piece of evidence, which comes from the last day on which it was.
part proofs/evidence

import time { Date }
import ./curriculum { Curriculum, Id, SkillPoints }

pub type Hints = Int where 0 <= it <= 1_000

pub data Attempt { exercise: Id, date: Date, passed: Bool, hints: Hints }

// One day's attempts at one exercise, `age` days ago. It passed if any of them did. It has the most
// hints that any of them used, so that starting again doesn't hide the hints that were seen.
pub data Outcome { age: Size, passed: Bool, hints: Hints }

pub spec fn age_of(attempt: Attempt, date: Date) -> Int {
  date.day_number() - attempt.date.day_number()
}

// Whether the outcome takes this attempt into account, or else is from a later day.
pub spec fn covers(outcome: Outcome, attempt: Attempt, date: Date) -> Bool {
  age_of(attempt, date) > outcome.age
    or (age_of(attempt, date) == outcome.age
      and attempt.hints <= outcome.hints
      and (outcome.passed or not attempt.passed))
}

// Whether there are attempts at this exercise that show all that the outcome says.
pub spec fn is_backed(outcome: Outcome, id: Id, attempts: [Attempt], date: Date) -> Bool {
  (any a in attempts {
    a.exercise == id
      and age_of(a, date) == outcome.age
      and a.hints == outcome.hints
      and (outcome.passed or not a.passed)
  })
    and (not outcome.passed or any a in attempts {
      a.exercise == id and age_of(a, date) == outcome.age and a.passed
    })
}

// Attempts after `date` are left out.
fn latest_outcomes(attempts: [Attempt], date: Date) -> Map<Id, Outcome> {
  claim every id, outcome in result { is_backed(outcome, id, attempts, date) }
  claim every a in attempts {
    age_of(a, date) < 0 or (result.get(a.exercise) is some(outcome) and covers(outcome, a, date))
  }

  var outcomes = Map<Id, Outcome>()
  for attempt in attempts {
    age = Size.of(date.day_number() - attempt.date.day_number()) else continue
    new = Outcome { age, passed: attempt.passed, hints: attempt.hints }
    outcomes[attempt.exercise] = match outcomes.get(attempt.exercise) {
      some(known) => known.merged_with(new)
      none => new
    }
  }

  outcomes
}

fn Outcome.merged_with(self, other: Outcome) -> Outcome {
  if @age < other.age { return self }
  if other.age < @age { return other }
  Outcome { age: @age, passed: @passed or other.passed, hints: max(@hints, other.hints) }
}

// An exercise that the learner has tried, with the skills that it uses.
pub data Trial { exercise: Id, skills: SkillPoints, outcome: Outcome }

// These are in the curriculum's order, so nothing that follows depends on the order of the
// attempts.
pub fn trials(curriculum: Curriculum, attempts: [Attempt], date: Date) -> List<Trial> {
  claim every trial in result {
    curriculum.exercises.get(trial.exercise) is some(exercise)
      and identical(exercise.skills, trial.skills)
      and is_backed(trial.outcome, trial.exercise, attempts, date)
  }

  trials_of(curriculum, latest_outcomes(without_retired_failures(curriculum, attempts), date))
}

// A retired exercise is never recommended, so nothing would lift the blame for failing it.
fn without_retired_failures(curriculum: Curriculum, attempts: [Attempt]) -> List<Attempt> {
  attempts.filter(one => one.passed or curriculum.exercises.get(one.exercise)?.is_retired != true)
}

fn trials_of(curriculum: Curriculum, outcomes: Map<Id, Outcome>) -> List<Trial> {
  curriculum.exercises.keys().filter(id => outcomes.has(id)).map(id => Trial {
    exercise: id,
    skills: curriculum.exercises[id].skills,
    outcome: outcomes[id],
  })
}

// The outcome of each day on which an exercise was tried, with the latest first.
pub type DailyOutcomes = Map<Id, List<Outcome>>

// This covers the `days` that end with the date, and no retired exercise.
pub fn recent_outcomes(
  rules: Curriculum,
  attempts: [Attempt],
  date: Date,
  days: Int,
) -> DailyOutcomes {
  var by_exercise = Map<Id, List<Outcome>>()
  for (exercise, age, passed, hints) in distinct_tries(recent(rules, attempts, date, days), date) {
    new = Outcome { age, passed, hints }
    edit outcomes = by_exercise.get_or_insert(exercise, [])
    if edit outcomes.last() is some(known) and known.age == age {
      known = known.merged_with(new)
    } else {
      outcomes.push(new)
    }
  }

  by_exercise
}

fn recent(rules: Curriculum, attempts: [Attempt], date: Date, days: Int) -> List<Attempt> {
  attempts.filter(one => {
    0 <= date.day_number() - one.date.day_number() < days
      and rules.exercises.get(one.exercise)?.is_retired != true
  })
}

// An attempt's exercise, age, result and hints.
type Try = (Id, Int, Bool, Hints)

fn Attempt.as_try(self, date: Date) -> Try {
  (@exercise, date.day_number() - @date.day_number(), @passed, @hints)
}

// These are sorted, so that the order of the attempts doesn't show.
fn distinct_tries(attempts: [Attempt], date: Date) -> List<Try> {
  claim result.strictly_sorted((a, b) => a < b)
  claim every found: Try {
    result.has(found) == any one in attempts { one.as_try(date) == found }
  }

  Set.of(attempts.map(one => one.as_try(date))).keys().sorted()
}

// Whether this attempt must make no difference: it's after the date, or failed a retired exercise.
pub spec fn is_left_out(attempt: Attempt, curriculum: Curriculum, date: Date) -> Bool {
  age_of(attempt, date) < 0
    or (not attempt.passed and curriculum.exercises.get(attempt.exercise)?.is_retired == true)
}
