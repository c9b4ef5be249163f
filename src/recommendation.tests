import ./evidence { Attempt }
import ./samples { day, exercise_using, failed, passed, school }

// Returns the kind, the exercise and the skills, as in "new count loops".
fn next_in(rules: Curriculum, attempts: List<Attempt>, on: Int = 0) -> Text {
  choice = recommend(rules, assessment.assess(rules, attempts, day(on)))
  "{choice.kind().name} {choice.exercise() else "-"} {choice.skills().join(",")}".trim()
}

fn next(attempts: List<Attempt>, on: Int = 0) -> Text { next_in(school(), attempts, on) }

fn variables(on: Int = 0) -> List<Attempt> { [passed("assign", on), passed("swap", on)] }
fn loops(on: Int = 0) -> List<Attempt> { [passed("count", on), passed("sum", on)] }

test "new material comes in the order of its prerequisites" {
  expect next([]) == "new assign variables"
  expect next([passed("assign")]) == "new swap variables"
  expect next(variables()) == "new count loops"
  expect next(variables() + loops()) == "new bubble sorting"
  expect next(variables() + loops() + [passed("bubble"), passed("merge")]) == "nothing -"
}

test "mastering loops doesn't unlock sorting while variables aren't mastered" {
  expect next(loops()) == "new assign variables"
  expect next(variables(-100) + loops()) == "review assign variables"
}

test "a faded skill is reviewed with an exercise that the learner hasn't seen" {
  expect next(variables() + loops(), on: 16) == "new bubble sorting"
  expect next(variables() + loops(), on: 17) == "review table loops"
}

test "a failed exercise is only given again on the same day if nothing else helps" {
  expect next([failed("assign")]) == "review swap variables"
  expect next([failed("assign"), passed("swap")]) == "review assign variables"
  expect next([failed("assign", hints: 4), passed("swap")]) == "nothing - variables"
  expect next([failed("assign", hints: 4), passed("swap")], on: 1) == "review assign variables"
}

test "gaps come before faded skills, then new material, and then repeats" {
  var rules = school()
  rules.skills["text"] = curriculum.Skill { title: "Text" }
  rules.exercises["greet"] = exercise_using("Greet", [("text", 40)])
  expect next_in(rules, variables(-100) + [failed("greet", -1)]) == "review greet text"
  expect next_in(rules, variables(-100)) == "review assign variables"
  expect next_in(rules, [passed("swap")]) == "new assign variables"
  expect next_in(rules, [passed("greet", -1, hints: 2)]) == "new assign variables"

  done = variables() + loops() + [passed("bubble"), passed("merge")]
  expect next_in(rules, done + [passed("greet", -1, hints: 2)]) == "review greet text"
}

test "a retired exercise is never recommended, but still counts" {
  var rules = school()
  rules.exercises["assign"].is_retired = true
  expect next_in(rules, []) == "new swap variables"
  expect next_in(rules, [passed("swap")]) == "nothing - variables"
  expect next_in(rules, variables()) == "new count loops"
}
