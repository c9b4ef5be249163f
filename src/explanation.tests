import ./evidence { Attempt }
import ./samples { day, failed, passed, school }
import ./schools { Case, draw_case }

fn explained_in(rules: Curriculum, attempts: List<Attempt>) -> Text {
  learner = assessment.assess(rules, attempts, day(0))
  explain(recommendation.recommend(rules, learner), rules, learner)
}

fn explained(attempts: List<Attempt>) -> Text { explained_in(school(), attempts) }

test "practice is explained by what the skill lacks, and what the exercise adds" {
  expect explained([passed("assign")])
    == "Variables isn't mastered yet."
      + " It scores 60 from 1 exercise, and mastery takes 70 from 2."
      + ` Passing "Swap" can add 60 points.`

  expect explained([]).starts_with("Variables is new, and has no prerequisites. It scores 0 from 0")
  expect explained([passed("assign"), passed("swap")])
    .starts_with("Loops is new, and builds on mastery of Variables.")
  expect explained([passed("assign", -60), passed("swap", -60)])
    .starts_with("The evidence for Variables has faded. It scores 60 from 2 exercises")
  expect explained([failed("assign")]).starts_with("Variables has lost 60 points to failed")
}

test "a repeat that only lifts blame doesn't promise credit" {
  expect explained([passed("assign"), failed("swap", hints: 4)])
    == "Variables has lost 60 points to failed exercises."
      + " It scores 0 from 1 exercise, and mastery takes 70 from 2."
      + ` Passing "Swap" can win points back.`
}

test "a diagnostic is explained by the gaps that it separates" {
  expect explained([passed("assign"), passed("swap"), failed("merge")])
    == `Failing "Merge sort" could come from a gap in Loops or Sorting.`
      + ` "Count" tests Loops and not Sorting, so its result helps to tell them apart.`
}

test "having nothing to recommend is explained too" {
  expect explained_in(Curriculum {}, []) == "There are no skills yet."
  expect explained(school().exercises.keys().map(id => passed(id))) == "Every skill is mastered."
  expect explained_in(Curriculum { skills: school().skills }, [])
    .starts_with("No exercise can add to Variables today.")
}

expect titles(["variables", "loops", "sorting"], "or", school()) == "Variables, Loops or Sorting"

// This tries both results of the diagnostic, and doesn't ask how it was chosen.
test "in any school, a diagnostic's result tells apart the gaps that it names" (seed: u64) {
  Case { rules, attempts, today } = draw_case(seed)
  learner = assessment.assess(rules, attempts, today)
  choice = recommendation.recommend(rules, learner)
  :diagnostic(chosen) = choice else return

  // Each title is its id, and the skills' begin with "s".
  words = explain(choice, rules, learner)
  (gaps, tests) = words.cut('.')
  (tested, untested) = (tests else panic("there are two sentences")).cut_text(" and not ")
  expect gaps.starts_with("Failing \"{chosen.failed_exercise}\"")
  expect tested.starts_with(" \"{chosen.exercise}\" tests")
  for id, _ in rules.skills {
    expect tested.contains(id) == chosen.tested.has(id)
    expect untested?.contains(id) == chosen.untested.has(id)
    expect gaps.contains(id) == (chosen.tested + chosen.untested).has(id)
  }

  // After a pass, the skills that it tested are no longer suspected.
  passing = Attempt { exercise: chosen.exercise, date: today, passed: true, hints: 0 }
  after_pass = assessment.assess(rules, attempts + [passing], today)
  if recommendation.recommend(rules, after_pass) is :diagnostic(next) {
    expect not (next.tested + next.untested).any(id => chosen.tested.has(id))
  }

  // Failing it can't be held against all of the others, even with no credit to speak for them.
  alone = assessment.assess(rules, [Attempt { ..passing, passed: false }], today)
  expect chosen.untested.any(id => alone.standings[id].blame == 0)
}
