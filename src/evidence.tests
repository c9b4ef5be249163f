import ./samples { day, failed, passed, school }

fn outcome_on(date: Int, attempts: List<Attempt>) -> Outcome? {
  latest_outcomes(attempts, day(date)).get("count")
}

test "only an exercise's last day counts" {
  attempts: List<Attempt> = [failed("count", 5, hints: 1), passed("count", 2, hints: 3)]
  expect outcome_on(1, attempts) is none
  expect outcome_on(4, attempts) == Outcome { age: 2, passed: true, hints: 3 }
  expect outcome_on(5, attempts) == Outcome { age: 0, passed: false, hints: 1 }
}

test "a pass makes up for that day's failures, but not for their hints" {
  expected = Outcome { age: 0, passed: true, hints: 2 }
  expect outcome_on(0, [failed("count", hints: 2), passed("count")]) == expected
  expect outcome_on(0, [passed("count"), failed("count", hints: 2)]) == expected
}

test "trials follow the curriculum, and leave out exercises that it doesn't have" {
  found = trials(school(), [passed("sum"), passed("walk"), failed("count"), passed("sum")], day(0))
  expect found.map(trial => trial.exercise) == ["count", "sum"]
}
