part of stuck

// Order, duplicates and the attempts that scores leave out make no difference.
pub proof fn same_attempts_give_same_outcomes(
  rules: Curriculum,
  a: [Attempt],
  b: [Attempt],
  date: Date,
) {
  require evidence.are_among(a, b, rules, date), evidence.are_among(b, a, rules, date)
  claim identical(recent_outcomes(rules, a, date), recent_outcomes(rules, b, date))

  (recent_a, recent_b) = (recent_attempts(rules, a, date), recent_attempts(rules, b, date))
  prove every one: Attempt { recent_a.has(one) == recent_b.has(one) }
  prove every age in 0..stuck_days {
    identical(evidence.outcomes_at(age, recent_a, date), evidence.outcomes_at(age, recent_b, date))
  } by {
    evidence.same_attempts_give_same_day(age, recent_a, recent_b, date)
  }

  prove identical(each_day(recent_a, date), each_day(recent_b, date))
}
