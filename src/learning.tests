// Follows learners through the real recommender, in generated schools. These tests look at what
// becomes of a learner, and next_model.tests looks at how each exercise is chosen.
import time { Date }
import ./assessment
import ./blame
import ./classes { Assigned }
import ./credit
import ./curriculum { Curriculum, Id }
import ./evidence { Attempt }
import ./explanation
import ./model { Model }
import ./recommendation
import ./samples { day, passed }
import ./schools { Case, Day, Plan, Small, Try, attempts_for, draw_case }
import ./unlocking

fn reversed<V: Copy>(map: Map<Id, V>) -> Map<Id, V> {
  Map.of(map.keys().reversed(), key => (key, map[key]))
}

// A PUT that only reorders an exercise's skills makes no revision, so their order mustn't matter.
test "the order of the curriculum makes no difference" (plan: Plan, tries: List<Try>, today: Day) {
  rules = plan.curriculum()
  var other = Curriculum { skills: reversed(rules.skills), exercises: reversed(rules.exercises) }
  for key in other.exercises.keys() {
    other.exercises[key].skills = reversed(other.exercises[key].skills)
  }

  first = assessment.assess(rules, attempts_for(tries), day(today))
  second = assessment.assess(other, attempts_for(tries), day(today))
  expect first.standings == second.standings
  expect recommendation.recommend(rules, first) == recommendation.recommend(other, second)
}

test "a learner who keeps passing is never given the same exercise twice in a day" (
  plan: Plan,
  tries: List<Try>,
) {
  rules = plan.curriculum()
  var attempts = attempts_for(tries), given = Set<Id>()
  loop {
    learner = assessment.assess(rules, attempts, day(4))
    choice = recommendation.recommend(rules, learner)
    expect not explanation.explain(choice, rules, learner).is_blank()
    expect (choice is :finished) == (learner.mastered().size == rules.skills.size)
    exercise = choice.exercise() else return
    expect not given.has(exercise)
    given.add(exercise)
    attempts.push(passed(exercise, 4))
  }
}

// Passes what's recommended, without hints, until the answer is `nothing`.
pub fn after_passing_all(
  rules: Curriculum,
  take attempts: List<Attempt>,
  date: Date,
  assigned: [Assigned] = [],
) -> List<Attempt> {
  for _ in 0..=rules.exercises.size {
    choice = recommendation.recommend(rules, assessment.assess(rules, attempts, date), assigned)
    exercise = choice.exercise() else return attempts
    attempts.push(Attempt { exercise, date, passed: true, hints: 0 })
  }

  panic("the learner never finishes")
}

// This tries each pass, and doesn't ask how exercises are chosen.
test "when the answer is nothing, no pass that day would help an unmastered skill" (seed: u64) {
  Case { rules, attempts, today } = draw_case(seed)
  so_far = after_passing_all(rules, attempts, today)
  before = assessment.assess(rules, so_far, today)
  unlocked = unlocking.unlocked_skills(rules.skills, before.mastered())
  for exercise, details in rules.exercises {
    if details.is_retired or not details.skills.all((id, _) => unlocked.has(id)) { continue }
    one_more = Attempt { exercise, date: today, passed: true, hints: 0 }
    after = assessment.assess(rules, so_far + [one_more], today)
    for id in unlocked.difference(before.mastered()) {
      (was, now) = (before.standings[id], after.standings[id])
      expect credit.total(now.credits) == credit.total(was.credits)

      // When a failure's blame is spread again, rounding can move a point of it to another skill.
      rounding = after.failures.count(failure => {
        blame.could_blame(id, rules.exercises[failure.exercise].skills, rules.skills)
      })

      expect was.blame - now.blame <= rounding
    }
  }
}

// The exercises whose failures still cost the skill something.
fn Model.blamed_for(self, name: Id) -> Set<Id> {
  half_life = @rules.skills[name].half_life_days
  Set.of(@results.filter_map(one => {
    if not one.passed and model.fade(@shares(one)[name], one.age, half_life) > 0 {
      one.id
    } else {
      none
    }
  }))
}

fn Model.has_passed(self, exercise: Id) -> Bool {
  @results.any(one => one.id == exercise and one.passed)
}

// Whether passing some exercise that was untried or failed would add credit to an unmastered skill.
fn has_other_work(rules: Curriculum, attempts: [Attempt], today: Date) -> Bool {
  (before, mastered) =
    (Model(rules, attempts, today), assessment.assess(rules, attempts, today).mastered())
  unlocked = unlocking.unlocked_skills(rules.skills, mastered)
  rules.exercises.any((exercise, details) => {
    after =
      Model(rules, attempts + [Attempt { exercise, date: today, passed: true, hints: 0 }], today)
    not before.has_passed(exercise)
      and not details.is_retired
      and details.skills.all((id, _) => unlocked.has(id))
      and details.skills.any(
        (id, _) => not mastered.has(id) and after.credits(id).sum() > before.credits(id).sum()
      )
  })
}

// This tries each pass too, all through a day of passing what's recommended.
test "a repeat that does little for a gap waits for other work that adds credit" (seed: u64) {
  Case { rules, attempts, today } = draw_case(seed)
  whole_day = after_passing_all(rules, attempts, today)
  for done in attempts.size..whole_day.size {
    so_far = whole_day[..done]
    :practice(chosen) =
      recommendation.recommend(rules, assessment.assess(rules, so_far, today)) else continue
    (before, after) = (Model(rules, so_far, today), Model(rules, whole_day[..=done], today))
    if before.standing(chosen.skill).status is :struggling
        and before.has_passed(chosen.exercise)
        and has_other_work(rules, so_far, today) {
      added = after.standing(chosen.skill).credit - before.standing(chosen.skill).credit
      expect 4 * added >= rules.exercises[chosen.exercise].skills[chosen.skill]
        or not after.blamed_for(chosen.skill).has_all(before.blamed_for(chosen.skill))
    }
  }
}

// Gives each skill just enough exercises of its own to be mastered. The retired ones stay retired.
fn with_enough_exercises(take rules: Curriculum) -> Curriculum {
  for name, skill in rules.skills {
    points = curriculum.Points.of(skill.mastery_score.ceil_div(skill.mastery_exercises))
      else panic("it's at most the mastery score")
    for i in 0..skill.mastery_exercises {
      rules.exercises[schools.id("{name}-{i}")] = samples.exercise_using("Drill", [(name, points)])
    }
  }

  rules
}

test "in any school with enough exercises, a day of passes makes up for any history" (seed: u64) {
  drawn = draw_case(seed)
  rules = with_enough_exercises(drawn.rules)
  fresh_day = drawn.today.plus_days(2) else panic("that's a date")  // It's after every attempt.
  for assigned in [List<Assigned>(), schools.draw_assigned(seed, rules)] {
    attempts = after_passing_all(rules, drawn.attempts, fresh_day, assigned)
    expect assessment.assess(rules, attempts, fresh_day).mastered() == Set.of(rules.skills.keys())
  }
}

test "whatever went wrong before, passing what's recommended masters every skill" (
  history: List<(Small, Day, Bool, Small)>,
) {
  rules = samples.school()
  ids = rules.exercises.keys()
  var attempts = List<Attempt>()
  for i, (pick, on, has_passed, hints) in history {
    attempts.push(Attempt {
      exercise: ids[(i + pick) % ids.size],
      date: day(on),
      passed: has_passed,
      hints,
    })
  }

  for _ in 0..=ids.size {
    choice = recommendation.recommend(rules, assessment.assess(rules, attempts, day(41)))
    if choice is :finished { return }
    attempts.push(passed(choice.exercise() else panic("no exercise helps"), 41))
  }

  panic("the learner never finishes")
}
