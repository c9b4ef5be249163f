// A small school, for the tests of scoring and recommending.
import time { Date }
import ./curriculum { Curriculum, Exercise, Id, Points, Skill }
import ./evidence { Attempt, Hints }

pub fn day(number: Int) -> Date {
  Date.of(2027, 1, 1)?.plus_days(number) else panic("that's a date")
}

pub fn passed(exercise: Id, on: Int = 0, hints: Hints = 0) -> Attempt {
  Attempt { exercise, date: day(on), passed: true, hints }
}

pub fn failed(exercise: Id, on: Int = 0, hints: Hints = 0) -> Attempt {
  Attempt { exercise, date: day(on), passed: false, hints }
}

pub fn exercise_using(title: curriculum.Title, skills: List<(Id, Points)>) -> Exercise {
  Exercise { title, skills: Map.of_pairs(skills) }
}

// Sorting needs loops, which need variables. Every skill has the default rules.
pub fn school() -> Curriculum {
  var school = Curriculum {}
  school.skills["variables"] = Skill { title: "Variables" }
  school.skills["loops"] = Skill { title: "Loops", prerequisites: ["variables"] }
  school.skills["sorting"] = Skill { title: "Sorting", prerequisites: ["loops"] }
  school.exercises["assign"] = exercise_using("Assign", [("variables", 60)])
  school.exercises["swap"] = exercise_using("Swap", [("variables", 60)])
  school.exercises["count"] = exercise_using("Count", [("loops", 40)])
  school.exercises["sum"] = exercise_using("Sum", [("loops", 40)])
  school.exercises["table"] = exercise_using("Times table", [("loops", 40)])
  school.exercises["bubble"] = exercise_using("Bubble sort", [("sorting", 40), ("loops", 20)])
  school.exercises["merge"] = exercise_using("Merge sort", [("sorting", 40)])
  school
}
