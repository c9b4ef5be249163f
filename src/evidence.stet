// What a learner's attempts say about each exercise. One day's attempts at an exercise have one
// outcome, however many there were. Scores go by each exercise's last day, which is its trial, and
// stuck.stet goes by the outcome of each recent day.
part proofs/evidence

import time { Date }
import ./curriculum { Curriculum, Id, SkillPoints }
import ./id_maps

pub type Hints = Int where 0 <= it <= 1_000

pub data Attempt { exercise: Id, date: Date, passed: Bool, hints: Hints }

// One day's attempts at one exercise, `age` days ago. It passed if any of them did. It has the most
// hints that any of them used, so that starting again doesn't hide the hints that were seen.
pub data Outcome { age: Size, passed: Bool, hints: Hints }

pub fn Attempt.age_on(self, date: Date) -> Int { date.day_number() - @date.day_number() }

// Claims use this in place of `Attempt.age_on`, so that a slip in that doesn't change them too.
pub spec fn age_of(attempt: Attempt, date: Date) -> Int {
  date.day_number() - attempt.date.day_number()
}

// Whether this attempt must make no difference: it's after the date, or failed a retired exercise.
pub spec fn is_left_out(attempt: Attempt, curriculum: Curriculum, date: Date) -> Bool {
  age_of(attempt, date) < 0
    or (not attempt.passed and curriculum.exercises.get(attempt.exercise)?.is_retired == true)
}

// Whether the outcome takes this attempt into account, or else is from a later day.
pub spec fn covers(outcome: Outcome, attempt: Attempt, date: Date) -> Bool {
  age_of(attempt, date) > outcome.age
    or (age_of(attempt, date) == outcome.age
      and attempt.hints <= outcome.hints
      and (outcome.passed or not attempt.passed))
}

// Whether there are attempts at this exercise that show all that the outcome says.
pub spec fn is_backed(outcome: Outcome, id: Id, attempts: [Attempt], date: Date) -> Bool {
  (any a in attempts {
    a.exercise == id
      and age_of(a, date) == outcome.age
      and a.hints == outcome.hints
      and (outcome.passed or not a.passed)
  })
    and (not outcome.passed or any a in attempts {
      a.exercise == id and age_of(a, date) == outcome.age and a.passed
    })
}

// Every outcome is worked out here. Attempts after `date` are left out.
fn latest_outcomes(attempts: [Attempt], date: Date) -> Map<Id, Outcome> {
  claim every id, outcome in result { is_backed(outcome, id, attempts, date) }
  claim every a in attempts {
    age_of(a, date) < 0 or (result.get(a.exercise) is some(outcome) and covers(outcome, a, date))
  }

  var outcomes = Map<Id, Outcome>()
  for attempt in attempts {
    age = Size.of(attempt.age_on(date)) else continue
    new = Outcome { age, passed: attempt.passed, hints: attempt.hints }
    outcomes[attempt.exercise] = match outcomes.get(attempt.exercise) {
      some(known) => known.merged_with(new)
      none => new
    }
  }

  outcomes
}

fn Outcome.merged_with(self, other: Outcome) -> Outcome {
  if @age < other.age { return self }
  if other.age < @age { return other }
  Outcome { age: @age, passed: @passed or other.passed, hints: max(@hints, other.hints) }
}

// These are in the order of their ids, so that the order of the attempts doesn't show.
pub fn latest_outcomes_by_id(attempts: [Attempt], date: Date) -> Map<Id, Outcome> {
  claim id_maps.is_by_id(result)
  claim every id, outcome in result { is_backed(outcome, id, attempts, date) }
  claim every a in attempts {
    age_of(a, date) < 0 or (result.get(a.exercise) is some(outcome) and covers(outcome, a, date))
  }

  id_maps.sorted_by_id(latest_outcomes(attempts, date))
}

// An exercise that the learner has tried, with the skills that it uses.
pub data Trial { exercise: Id, skills: SkillPoints, outcome: Outcome }

// These are in the curriculum's order, so nothing that follows depends on the order of the
// attempts.
pub fn trials(curriculum: Curriculum, attempts: [Attempt], date: Date) -> List<Trial> {
  claim every trial in result {
    curriculum.exercises.get(trial.exercise) is some(exercise)
      and identical(exercise.skills, trial.skills)
      and is_backed(trial.outcome, trial.exercise, attempts, date)
  }

  trials_of(curriculum, latest_outcomes(without_retired_failures(curriculum, attempts), date))
}

// A retired exercise is never recommended, so nothing would lift the blame for failing it.
fn without_retired_failures(curriculum: Curriculum, attempts: [Attempt]) -> List<Attempt> {
  attempts.filter(one => one.passed or curriculum.exercises.get(one.exercise)?.is_retired != true)
}

fn trials_of(curriculum: Curriculum, outcomes: Map<Id, Outcome>) -> List<Trial> {
  curriculum.exercises.keys().filter(id => outcomes.has(id)).map(id => Trial {
    exercise: id,
    skills: curriculum.exercises[id].skills,
    outcome: outcomes[id],
  })
}
