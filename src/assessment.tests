import ./samples { day, exercise_using, failed, passed, school }

fn standing_in(skill: Id, attempts: List<Attempt>, on: Int = 0) -> (Status, Int) {
  standing = assess(school(), attempts, day(on)).standings[skill]
  (standing.status, standing.score)
}

test "a skill is mastered with enough points from enough exercises, until they fade" {
  expect standing_in("loops", []) == (:not_started, 0)
  expect standing_in("loops", [passed("count")]) == (:learning, 40)
  expect standing_in("loops", [passed("count"), passed("sum", hints: 2)]) == (:learning, 60)
  expect standing_in("loops", [passed("count"), passed("sum", hints: 1)]) == (:mastered, 70)
  expect standing_in("loops", [passed("count"), passed("sum")], on: 16) == (:mastered, 70)
  expect standing_in("loops", [passed("count"), passed("sum")], on: 17) == (:faded, 68)
  expect standing_in("variables", [passed("assign"), passed("swap")]) == (:mastered, 100)
}

test "repeating one exercise every day for a year isn't mastery, however much it's worth" {
  var generous = school()
  generous.skills["loops"].mastery_score = 1
  generous.exercises["count"] = exercise_using("Count", [("loops", 100)])

  // Nor does it help to have passed another by using all of its hints, or long ago.
  other = each(passed("sum", 364, hints: 4), passed("sum", -500), passed("swap", 364))
  attempts = List.filled_by(365, i => passed("count", i)) + [other]
  standing = assess(generous, attempts, day(364)).standings["loops"]
  expect standing.score == 100 and standing.status is not :mastered
}
