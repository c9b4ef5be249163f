// Sorting needs loops, which need variables. Each is listed before its prerequisite, so that
// unlocking them in the order of the list wouldn't work.
fn chain() -> Map<Id, Skill> {
  var skills = Map<Id, Skill>()
  skills["sorting"] = Skill { title: "Sorting", prerequisites: ["loops"] }
  skills["loops"] = Skill { title: "Loops", prerequisites: ["variables"] }
  skills["variables"] = Skill { title: "Variables" }
  skills
}

fn unlocked_by(mastered: List<Id>) -> List<Id> {
  unlocked_skills(chain(), Set.of(mastered)).keys().sorted()
}

test "a skill is unlocked only once everything below it is mastered" {
  expect unlocked_by([]) == ["variables"]
  expect unlocked_by(["variables"]) == ["loops", "variables"]
  expect unlocked_by(["loops"]) == ["variables"]
  expect unlocked_by(["loops", "variables"]) == ["loops", "sorting", "variables"]
}

test "a cycle or a missing prerequisite can't be learned" {
  var skills = chain()
  expect can_all_be_learned(skills)
  needed: Id = each("variables", "loops", "sorting", "unknown")
  skills["variables"] = Skill { title: "Variables", prerequisites: [needed] }
  expect not can_all_be_learned(skills)
}
