import ./samples { day, exercise_using, failed, passed, school }

fn standing_in(skill: Id, attempts: List<Attempt>, on: Int = 0) -> (Status, Int) {
  standing = assess(school(), attempts, day(on)).standings[skill]
  (standing.status, standing.score)
}

test "a skill is mastered with enough points from enough exercises, until they fade" {
  expect standing_in("loops", []) == (:not_started, 0)
  expect standing_in("loops", [passed("count")]) == (:learning, 40)
  expect standing_in("loops", [passed("count"), passed("sum", hints: 2)]) == (:learning, 60)
  expect standing_in("loops", [passed("count"), passed("sum", hints: 1)]) == (:mastered, 70)
  expect standing_in("loops", [passed("count"), passed("sum")], on: 16) == (:mastered, 70)
  expect standing_in("loops", [passed("count"), passed("sum")], on: 17) == (:faded, 68)
  expect standing_in("variables", [passed("assign"), passed("swap")]) == (:mastered, 100)
}

test "repeating one exercise every day for a year isn't mastery, however much it's worth" {
  var generous = school()
  generous.skills["loops"].mastery_score = 1
  generous.exercises["count"] = exercise_using("Count", [("loops", 100)])

  // Nor does it help to have passed another by using all of its hints, or long ago.
  other = each(passed("sum", 364, hints: 4), passed("sum", -500), passed("swap", 364))
  attempts = List.filled_by(365, i => passed("count", i)) + [other]
  standing = assess(generous, attempts, day(364)).standings["loops"]
  expect standing.score == 100 and standing.status is not :mastered
}

// The blame on variables, loops and sorting.
fn blames(attempts: List<Attempt>, on: Int = 0) -> List<Int> {
  assess(school(), attempts, day(on)).standings.values().map(standing => standing.blame)
}

test "a failure at sorting is partly blamed on loops, and more so the less credit they have" {
  (count, sum, times_table) = (passed("count", -1), passed("sum", -1), passed("table", -1))
  expect blames([failed("merge")]) == [0, 13, 27]
  expect blames([failed("merge"), count]) == [0, 10, 30]
  expect blames([failed("merge"), count, sum]) == [0, 5, 35]
  expect blames([failed("merge"), count, sum, times_table]) == [0, 2, 38]
}

test "a later pass without hints clears every skill but the failed exercise's main one" {
  expect blames([failed("merge"), passed("count")]) == [0, 0, 40]
  expect blames([failed("merge"), passed("count", hints: 1)]) == [0, 11, 29]
  expect blames([failed("bubble"), passed("count"), passed("swap")]) == [0, 0, 60]
  expect blames([failed("sum"), passed("count"), passed("swap")]) == [0, 40, 0]
}

test "the main skill is the most advanced, and points only decide between those that tie" {
  var rules = school()
  rules.skills["text"] = curriculum.Skill { title: "Text", prerequisites: ["variables"] }
  rules.exercises["greet"] = exercise_using("Greet", [("text", 40)])
  rules.exercises["mix"] = exercise_using("Mix", [("variables", 50), ("loops", 10), ("text", 20)])
  found = assess(rules, [failed("mix"), passed("swap"), passed("count"), passed("greet")], day(0))
  expect found.standings["text"].blame == 80
}

test "blame fades, isn't added to by failing again, and is lifted by a pass" {
  expect blames([failed("assign")]) == [60, 0, 0]
  expect blames([failed("assign")], on: 60) == [30, 0, 0]
  expect blames([failed("assign"), failed("assign", 1), failed("assign", 2)], on: 2) == [60, 0, 0]
  expect blames([failed("assign"), passed("assign", 1)], on: 1) == [0, 0, 0]
}

test "failing at sorting can cost a learner their mastery of loops" {
  just_enough: List<Attempt> = [passed("count", -16), passed("sum", -16)]
  expect standing_in("loops", just_enough + [failed("merge")]) == (:struggling, 64)
  expect standing_in("sorting", just_enough + [failed("merge")]) == (:struggling, 0)
}
