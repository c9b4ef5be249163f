import ./evidence { Attempt }
import ./samples { day, failed, passed, school }

fn explained_in(rules: Curriculum, attempts: List<Attempt>) -> Text {
  learner = assessment.assess(rules, attempts, day(0))
  explain(recommendation.recommend(rules, learner), rules, learner)
}

fn explained(attempts: List<Attempt>) -> Text { explained_in(school(), attempts) }

test "practice is explained by what the skill lacks, and what the exercise adds" {
  expect explained([passed("assign")])
    == "Variables isn't mastered yet."
      + " It scores 60 from 1 exercise, and mastery takes 70 from 2."
      + ` Passing "Swap" can add 60 points.`

  expect explained([]).starts_with("Variables is new, and has no prerequisites. It scores 0 from 0")
  expect explained([passed("assign"), passed("swap")])
    .starts_with("Loops is new, and builds on mastery of Variables.")
  expect explained([passed("assign", -60), passed("swap", -60)])
    .starts_with("The evidence for Variables has faded. It scores 60 from 2 exercises")
  expect explained([failed("assign")]).starts_with("Variables has lost 60 points to failed")
}

test "a diagnostic is explained by the gaps that it separates" {
  expect explained([passed("assign"), passed("swap"), failed("merge")])
    == `Failing "Merge sort" could come from a gap in Loops or Sorting.`
      + ` "Count" tests Loops and not Sorting, so its result helps to tell them apart.`
}

test "having nothing to recommend is explained too" {
  expect explained_in(Curriculum {}, []) == "There are no skills yet."
  expect explained(school().exercises.keys().map(id => passed(id))) == "Every skill is mastered."
  expect explained_in(Curriculum { skills: school().skills }, [])
    .starts_with("No exercise can add to Variables today.")
}

expect titles(["variables", "loops", "sorting"], "or", school()) == "Variables, Loops or Sorting"
