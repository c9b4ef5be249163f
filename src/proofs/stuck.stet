part of stuck

// Order, duplicates and the attempts that scores leave out make no difference.
pub proof fn same_attempts_give_same_outcomes(
  rules: Curriculum,
  a: [Attempt],
  b: [Attempt],
  date: Date,
) {
  require evidence.are_among(a, b, rules, date), evidence.are_among(b, a, rules, date)
  claim identical(recent_outcomes(rules, a, date), recent_outcomes(rules, b, date))

  (recent_a, recent_b) = (recent_attempts(rules, a, date), recent_attempts(rules, b, date))
  prove every age in 0..stuck_days {
    identical(
      evidence.latest_outcomes_by_id(recent_a[age], date),
      evidence.latest_outcomes_by_id(recent_b[age], date),
    )
  } by {
    evidence.same_attempts_give_same_latest(recent_a[age], recent_b[age], date)
  }
}

// Whether each list has just the recent attempts whose age is its position.
spec fn holds_recent_by_age(
  by_age: [List<Attempt>],
  attempts: [Attempt],
  rules: Curriculum,
  date: Date,
) -> Bool {
  by_age.size == stuck_days and every age in 0..by_age.size {
    every one: Attempt {
      by_age[age].has(one)
        == (attempts.has(one) and is_recent(one, rules, date) and evidence.age_of(one, date) == age)
    }
  }
}
