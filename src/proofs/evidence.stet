part of evidence

// Whether every attempt in `some_attempts` is also in `others`, apart from those that are left out.
pub spec fn are_among(
  some_attempts: [Attempt],
  others: [Attempt],
  curriculum: Curriculum,
  date: Date,
) -> Bool {
  every attempt in some_attempts {
    is_left_out(attempt, curriculum, date) or others.has(attempt)
  }
}

// Order, duplicates, later attempts and failures at retired exercises make no difference.
pub proof fn same_attempts_give_same_trials(
  curriculum: Curriculum,
  a: [Attempt],
  b: [Attempt],
  date: Date,
) {
  require are_among(a, b, curriculum, date), are_among(b, a, curriculum, date)
  claim identical(trials(curriculum, a, date), trials(curriculum, b, date))

  kept_a = without_retired_failures(curriculum, a)
  kept_b = without_retired_failures(curriculum, b)
  prove every one in kept_a { age_of(one, date) < 0 or kept_b.has(one) }
  prove every one in kept_b { age_of(one, date) < 0 or kept_a.has(one) }
  (from_a, from_b) = (latest_outcomes(kept_a, date), latest_outcomes(kept_b, date))
  same_outcomes_give_same_trials(curriculum, from_a, from_b)
}

proof fn same_outcomes_give_same_trials(
  curriculum: Curriculum,
  a: Map<Id, Outcome>,
  b: Map<Id, Outcome>,
) {
  require every id: Id { a.get(id) == b.get(id) }
  claim identical(trials_of(curriculum, a), trials_of(curriculum, b))

  filter_same(curriculum.exercises.keys(), id => a.has(id), id => b.has(id))
}

// Whether the second outcome has all of the first's hints, and passed if the first did.
spec fn is_within(first: Outcome, second: Outcome) -> Bool {
  first.hints <= second.hints and (second.passed or not first.passed)
}

pub proof fn same_attempts_give_same_day(age: Size, a: [Attempt], b: [Attempt], date: Date) {
  require every one: Attempt { a.has(one) == b.has(one) }
  claim identical(outcomes_at(age, a, date), outcomes_at(age, b, date))

  (from_a, from_b) = (outcomes_at(age, a, date), outcomes_at(age, b, date))
  prove every id, _ in from_a { from_b.has(id) }
  prove every id, _ in from_b { from_a.has(id) }
  prove every id, outcome in from_a { is_within(outcome, from_b[id]) }
  prove every id, outcome in from_b { is_within(outcome, from_a[id]) }
  id_maps.only_one_is_by_id(from_a, from_b)
}
