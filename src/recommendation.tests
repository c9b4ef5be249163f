import ./evidence { Attempt }
import ./samples { day, exercise_using, failed, passed, school }

// Returns the kind, the exercise and the skills, as in "new count loops".
fn next_in(rules: Curriculum, attempts: List<Attempt>, on: Int = 0) -> Text {
  choice = recommend(rules, assessment.assess(rules, attempts, day(on)))
  "{choice.kind().name} {choice.exercise() else "-"} {choice.skills().join(",")}".trim()
}

fn next(attempts: List<Attempt>, on: Int = 0) -> Text { next_in(school(), attempts, on) }

fn variables(on: Int = 0) -> List<Attempt> { [passed("assign", on), passed("swap", on)] }
fn loops(on: Int = 0) -> List<Attempt> { [passed("count", on), passed("sum", on)] }

test "an assigned exercise lists its skills by id, and waits for prerequisites however far down" {
  assigned = [Assigned { exercise: "bubble", class_title: "Red" }]
  ready = assessment.assess(school(), variables() + loops(), day(0))
  expect recommend(school(), ready, assigned) == :assigned(assigned[0], ["loops", "sorting"])

  faded = assessment.assess(school(), variables(-100) + loops(), day(0))
  expect recommend(school(), faded, assigned) == recommend(school(), faded)
}

test "new material comes in the order of its prerequisites" {
  expect next([]) == "new assign variables"
  expect next([passed("assign")]) == "new swap variables"
  expect next(variables()) == "new count loops"
  expect next(variables() + loops()) == "new bubble sorting"
  expect next(variables() + loops() + [passed("bubble"), passed("merge")]) == "nothing -"
}

test "mastering loops doesn't unlock sorting while variables aren't mastered" {
  expect next(loops()) == "new assign variables"
  expect next(variables(-100) + loops()) == "review assign variables"
}

test "a faded skill is reviewed with an exercise that the learner hasn't seen" {
  expect next(variables() + loops(), on: 16) == "new bubble sorting"
  expect next(variables() + loops(), on: 17) == "review table loops"
}

test "a failed exercise is only given again on the same day if nothing else helps" {
  expect next([failed("assign")]) == "review swap variables"
  expect next([failed("assign"), passed("swap")]) == "review assign variables"
  expect next([failed("assign", hints: 4), passed("swap")]) == "review assign variables"
  expect next([passed("assign", hints: 4), passed("swap")]) == "nothing - variables"
  expect next([failed("assign", hints: 4), passed("swap")], on: 1) == "review assign variables"
}

test "gaps come before faded skills, then new material, and then repeats" {
  var rules = school()
  rules.skills["text"] = curriculum.Skill { title: "Text" }
  rules.exercises["greet"] = exercise_using("Greet", [("text", 40)])
  expect next_in(rules, variables(-100) + [failed("greet", -1)]) == "review greet text"
  expect next_in(rules, variables(-100)) == "review assign variables"
  expect next_in(rules, [passed("swap")]) == "new assign variables"
  expect next_in(rules, [passed("greet", -1, hints: 2)]) == "new assign variables"

  done = variables() + loops() + [passed("bubble"), passed("merge")]
  expect next_in(rules, done + [passed("greet", -1, hints: 2)]) == "review greet text"
}

test "a retired exercise is never recommended, but its passes still count" {
  var rules = school()
  rules.exercises["assign"].is_retired = true
  expect next_in(rules, []) == "new swap variables"
  expect next_in(rules, [passed("swap")]) == "nothing - variables"
  expect next_in(rules, variables()) == "new count loops"
}

// Variables are solid, and loops were just mastered, on the day before sorting was failed.
fn failed_at_sorting() -> List<Attempt> { variables(-1) + loops(-1) + [failed("merge")] }

test "a failure at sorting leads to a diagnostic on loops, whose result decides what's reviewed" {
  expect next(failed_at_sorting()) == "diagnostic table loops"
  expect next(failed_at_sorting() + [passed("table")]) == "review bubble sorting"
  expect next(failed_at_sorting() + [failed("table")]) == "review table loops"
}

test "a pass with hints leaves the question open, but doesn't get the same diagnostic again" {
  expect next(failed_at_sorting() + [passed("table", hints: 4)]) == "diagnostic count loops"
}

test "there's no diagnostic when only one gap is likely" {
  expect next(failed_at_sorting() + [passed("table", -1)]) == "review bubble sorting"
}

test "there's no diagnostic when every likely gap is still mastered" {
  var lenient = school()
  lenient.skills["loops"].mastery_score = 30
  expect next_in(lenient, variables(-45) + loops(-1) + [failed("table")])
    == "diagnostic assign variables"
  lenient.skills["variables"].mastery_score = 30
  expect next_in(lenient, variables(-45) + loops(-1) + [failed("table")]) == "new bubble sorting"
}

test "a failed diagnostic is followed down to its own prerequisites" {
  shaky = variables(-45) + loops(-1) + [failed("merge"), failed("table")]
  expect next(shaky) == "diagnostic assign variables"
}

test "a diagnostic waits for its prerequisites too" {
  expect next([failed("merge")]) == "new assign variables"
}

test "a failure whose blame has faded isn't followed up" {
  expect next([failed("merge", -60)] + variables()) == "diagnostic count loops"
  expect next([failed("merge", -400)] + variables()) == "new count loops"
}

test "the diagnostic tests half of the blame, and no other unmastered skill" {
  var rules = Curriculum {}
  for id in ["a", "b", "c", "d", "e"] { rules.skills[id] = curriculum.Skill { title: "A skill" } }
  rules.exercises["all"] = exercise_using("All", [("a", 9), ("b", 9), ("c", 9), ("d", 9)])
  rules.exercises["again"] = rules.exercises["all"]
  rules.exercises["one"] = exercise_using("One", [("a", 9)])
  rules.exercises["other"] = exercise_using("Other", [("a", 9), ("b", 9), ("e", 9)])
  rules.exercises["two"] = exercise_using("Two", [("b", 9), ("c", 9)])
  expect next_in(rules, [failed("all")]) == "diagnostic two b,c"
  expect next_in(rules, [failed("all"), passed("two")]) == "diagnostic one a"
}

// The failure at sorting, and then this many more, which each have only one likely gap.
fn next_after_more_failures(count: Int, on: Int) -> Text {
  var rules = school(), attempts = failed_at_sorting()
  rules.skills["text"] = curriculum.Skill { title: "Text" }
  for i in 0..count {
    id = Id.of("drill-{i}") else panic("that's an id")
    rules.exercises[id] = exercise_using("Drill", [("text", 40)])
    attempts.push(failed(id, on))
  }

  next_in(rules, attempts, on: 2)
}

test "only the ten latest failures get diagnostics" {
  expect next_after_more_failures(9, on: 1) == "diagnostic table loops"
  expect next_after_more_failures(10, on: 1) == "review drill-0 text"
  expect next_after_more_failures(30, on: -1) == "diagnostic table loops"

  // One day's failures go by their exercises' ids, and "drill" comes before "merge".
  expect next_after_more_failures(10, on: 0) == "review drill-0 text"
}

test "an exercise that begins a skill is new, even if it's chosen to close a gap" {
  var rules = school()
  rules.skills["text"] = curriculum.Skill { title: "Text" }
  rules.exercises["swap"] = exercise_using("Swap", [("variables", 60), ("text", 10)])
  expect next_in(rules, [failed("assign")]) == "new swap variables"
}

test "a diagnostic halves the blame as it was given, however fast each skill fades" {
  var rules = Curriculum {}
  for id in ["a", "b", "c"] {
    rules.skills[id] = curriculum.Skill { title: "A skill" }
    rules.exercises[id] = exercise_using("One", [(id, 9)])
  }

  rules.skills["c"].half_life_days = 1
  rules.exercises["all"] = exercise_using("All", [("a", 20), ("b", 20), ("c", 40)])
  expect next_in(rules, [failed("all", -3)]) == "diagnostic c c"
}

test "a failed exercise is repeated to lift its blame, even if hints have used up its credit" {
  stumbled = variables() + loops() + [failed("table", hints: 4)]
  expect next(stumbled) == "review table loops"
  expect next(stumbled + [passed("table")]) == "new bubble sorting"
}

test "an exercise with all of its credit is repeated, if that would clear a skill of blame" {
  var strict = school()
  strict.skills["loops"].mastery_score = 100
  strict.exercises["table"].skills["loops"] = 20

  // Loops take 2 points of the blame, which is too few for a diagnostic.
  slipped = variables(-1) + loops(-1) + [passed("table", -1), failed("merge")]
  expect next_in(strict, slipped) == "review count loops"
  expect next_in(strict, slipped + [passed("count")]) == "review bubble sorting"
}

test "a repeat that does little comes after new material, and before nothing" {
  var rules = school()
  rules.exercises["table"].is_retired = true
  rules.skills["text"] = curriculum.Skill { title: "Text" }
  rules.skills["parsing"] = curriculum.Skill { title: "Parsing", prerequisites: ["text"] }
  rules.exercises["greet"] = exercise_using("Greet", [("text", 40)])
  rules.exercises["scan"] = exercise_using("Scan", [("loops", 100), ("parsing", 1)])

  // Only a pass of "scan" would lift the blame on loops, and it's locked.
  blamed = variables() + loops(-2) + [failed("scan", -3)]
  expect next_in(rules, blamed) == "new greet text"
  expect next_in(rules, blamed + [passed("greet")]) == "review count loops"
  expect next_in(rules, blamed + [passed("greet")] + loops()) == "nothing - loops,text"
}

test "a repeat worth a point keeps its place if it would clear the skill of blame" {
  var strict = school()
  strict.skills["loops"].mastery_score = 100
  strict.skills["text"] = curriculum.Skill { title: "Text" }
  strict.exercises["greet"] = exercise_using("Greet", [("text", 40)])
  strict.exercises["table"].skills["loops"] = 20
  slipped = variables(-2) + loops(-2) + [passed("table", -2), failed("merge")]
  expect next_in(strict, slipped) == "review count loops"
}

test "a failure doesn't lock its own exercise, whatever points a prerequisite has in it" {
  var rules = school()
  rules.exercises["table"].is_retired = true
  rules.exercises["bubble"].skills["loops"] = each(40, 60)
  stumbled = variables(-1) + loops(-1) + [failed("bubble")]
  expect next_in(rules, stumbled) == "diagnostic count loops"
  expect next_in(rules, stumbled + [passed("count")]) == "review merge sorting"
}

test "two failures don't lock each other's exercises" {
  var rules = school()
  rules.exercises["table"].is_retired = true
  rules.skills["text"] = curriculum.Skill { title: "Text" }
  rules.skills["parsing"] = curriculum.Skill { title: "Parsing", prerequisites: ["text"] }
  for id in ["greet", "shout"] {
    rules.exercises[id] = exercise_using("Print", [("text", 40)])
  }

  rules.exercises["names"] = exercise_using("Sort names", [("text", 60), ("sorting", 10)])
  rules.exercises["scan"] = exercise_using("Scan", [("variables", 100), ("parsing", 10)])

  basics = variables() + loops() + [passed("greet"), passed("shout")]
  expect next_in(rules, basics + [failed("names", -1), failed("scan", -1)]) == "review scan parsing"
}
