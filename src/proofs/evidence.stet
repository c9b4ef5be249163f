part of evidence

// Whether every attempt in `some_attempts` is also in `others`, apart from those that are left out.
pub spec fn are_among(
  some_attempts: [Attempt],
  others: [Attempt],
  curriculum: Curriculum,
  date: Date,
) -> Bool {
  every attempt in some_attempts {
    is_left_out(attempt, curriculum, date) or others.has(attempt)
  }
}

// Order, duplicates, later attempts and failures at retired exercises make no difference.
pub proof fn same_attempts_give_same_trials(
  curriculum: Curriculum,
  a: [Attempt],
  b: [Attempt],
  date: Date,
) {
  require are_among(a, b, curriculum, date), are_among(b, a, curriculum, date)
  claim identical(trials(curriculum, a, date), trials(curriculum, b, date))

  kept_a = without_retired_failures(curriculum, a)
  kept_b = without_retired_failures(curriculum, b)
  prove every one in kept_a { age_of(one, date) < 0 or kept_b.has(one) }
  prove every one in kept_b { age_of(one, date) < 0 or kept_a.has(one) }
  (from_a, from_b) = (latest_outcomes(kept_a, date), latest_outcomes(kept_b, date))
  same_outcomes_give_same_trials(curriculum, from_a, from_b)
}

proof fn same_outcomes_give_same_trials(
  curriculum: Curriculum,
  a: Map<Id, Outcome>,
  b: Map<Id, Outcome>,
) {
  require every id: Id { a.get(id) == b.get(id) }
  claim identical(trials_of(curriculum, a), trials_of(curriculum, b))

  filter_same(curriculum.exercises.keys(), id => a.has(id), id => b.has(id))
}

pub proof fn same_attempts_give_same_latest(a: [Attempt], b: [Attempt], date: Date) {
  require every one: Attempt { a.has(one) == b.has(one) }
  claim identical(latest_outcomes_by_id(a, date), latest_outcomes_by_id(b, date))

  (from_a, from_b) = (latest_outcomes(a, date), latest_outcomes(b, date))
  prove every id: Id { from_a.get(id) == from_b.get(id) }
  id_maps.only_one_is_by_id(id_maps.sorted_by_id(from_a), id_maps.sorted_by_id(from_b))
}
