import ./samples { day, failed, passed, school }

test "an amount halves in each half-life" {
  expect [0, 15, 30, 45, 60, 90, 300].map(age => faded(80, age, 30)) == [80, 60, 40, 30, 20, 10, 0]
  expect faded(1_000, 10, 1) == 1 and faded(1_000, 11, 1) == 0
  expect faded(1_000, 4_000_000, 36_500) == 0
}

test "an amount never grows as it ages" (amount: Amount, half_life: HalfLife) {
  for halvings in 0..=max_halvings {
    for offset in [0, 1, half_life / 2, half_life - 1] {
      age = halvings * half_life + offset
      expect faded(amount, age + 1, half_life) <= faded(amount, age, half_life)
    }
  }
}

test "each hint takes away its share, down to nothing" {
  expect [0, 1, 3, 4, 1_000].map(hints => after_hints(40, hints, 25)) == [40, 30, 10, 0, 0]
  expect after_hints(40, 1_000, 0) == 40
}

test "a pass gives credit to each skill that it uses, and not to their prerequisites" {
  attempts = [passed("bubble", hints: 1), failed("count", 60)]
  credits = credits_by_skill(school().skills, evidence.trials(school(), attempts, day(60)))
  expect credits["sorting"]["bubble"] == Credit { earned: 30, remaining: 15 }
  expect credits["loops"]["bubble"] == Credit { earned: 15, remaining: 8 }
  expect credits["loops"]["count"] == Credit { earned: 0, remaining: 0 }
  expect credits["variables"].is_empty()
}
