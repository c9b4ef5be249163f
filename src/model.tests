// Generated schools and histories. The scores are compared with a slow model, which is written from
// README.md and calls none of the scoring code.
import decimal
import ./assessment
import ./curriculum { Curriculum, Exercise, Id, Percent, Points, Skill }
import ./evidence { Attempt }
import ./explanation
import ./recommendation
import ./samples { day, passed }

// There are few names and days, so that they often overlap.
type SkillName = a | b | c | d
type ExerciseName = p | q | r | s | t | u
type Small = Int where 0 <= it <= 4

data SkillPlan { needs: List<SkillName>, score: Points, half_life: Points, hint_cost: Percent }
data ExercisePlan { main: (SkillName, Points), others: List<(SkillName, Points)> }
data Plan { skills: [SkillPlan; 4], exercises: [ExercisePlan; 6] }
data Try { exercise: ExerciseName, on: Small, passed: Bool, hints: Small }

fn id(name: Str) -> Id { Id.of(name) else panic("that's an id") }

// A skill only needs those before it, since the server refuses a cycle.
fn Plan.curriculum(self) -> Curriculum {
  var rules = Curriculum {}
  for i, plan in @skills {
    needed = SkillName.all.filter(name => Int(name) < i and plan.needs.has(name))
    rules.skills[id(SkillName.all[i].name)] = Skill {
      title: "A skill",
      prerequisites: needed.map(name => id(name.name)),
      mastery_score: plan.score,
      half_life_days: plan.half_life,
      hint_cost_percent: plan.hint_cost,
    }
  }

  for i, plan in @exercises {
    used = Map.of(plan.others + [plan.main], ((name, points)) => (id(name.name), points))
    rules.exercises[id(ExerciseName.all[i].name)] = Exercise { title: "An exercise", skills: used }
  }

  rules
}

fn attempts_for(tries: [Try]) -> List<Attempt> {
  tries.map(one => Attempt {
    exercise: id(one.exercise.name),
    date: day(one.on),
    passed: one.passed,
    hints: one.hints,
  })
}

data Result { exercise: Exercise, on: Int, passed: Bool, hints: Int }

fn model_results(rules: Curriculum, tries: [Try], today: Int) -> List<Result> {
  var results = List<Result>()
  for name, exercise in rules.exercises {
    so_far = tries.filter(one => one.exercise.name == name and one.on <= today)
    on = so_far.map(one => Int(one.on)).max() else continue
    last_day = so_far.filter(one => one.on == on)
    hints = last_day.map(one => Int(one.hints)).max() else panic("that day has an attempt")
    results.push(Result { exercise, on, passed: last_day.any(one => one.passed), hints })
  }

  results
}

fn model_fade(points: Int, days: Int, half_life: Int) -> Int {
  var left = days, divisor = 2 * half_life
  while left >= half_life {
    left -= half_life
    divisor *= 2
  }

  points.mul_div(2 * half_life - left, divisor, :half_up) else panic("it's small")
}

// What each exercise gives the skill.
fn model_credits(name: Id, skill: Skill, results: [Result], today: Int) -> List<Int> {
  results.filter(one => one.passed).filter_map(one => {
    points = try one.exercise.skills.get(name)
    kept = max(100 - one.hints * skill.hint_cost_percent, 0)
    model_fade(points * kept / 100, today - one.on, skill.half_life_days)
  })
}

fn model_suspicion(
  name: Id,
  failure: Result,
  rules: Curriculum,
  results: [Result],
  today: Int,
) -> Int {
  used = failure.exercise.skills
  is_shown = results.any(one => {
    one.passed and one.hints == 0 and one.on >= failure.on and one.exercise.skills.has(name)
  })

  if is_shown and used.get(name) != used.values().max() { return 0 }
  var weight = 2 * (used.get(name) else 0)
  for user, points in used {
    if rules.skills[user].prerequisites.has(name) { weight = max(weight, points) }
  }

  weight * (110 - min(model_credits(name, rules.skills[name], results, today).sum(), 100))
}

fn model_blame(at: Int, rules: Curriculum, results: [Result], today: Int) -> Int {
  names = rules.skills.keys()
  results.filter(one => not one.passed).sum(failure => {
    suspicions = names.map(name => model_suspicion(name, failure, rules, results, today))
    shares = decimal.split_by_weights(failure.exercise.skills.values().sum(), suspicions)
      else panic("something is suspect")
    model_fade(shares[at], today - failure.on, rules.skills[names[at]].half_life_days)
  })
}

type Day = Int where 0 <= it <= 40

test "scores and mastery agree with the model" (plan: Plan, tries: List<Try>, today: Day) {
  rules = plan.curriculum()
  learner = assessment.assess(rules, attempts_for(tries), day(today))
  results = model_results(rules, tries, today)
  for at, name in rules.skills.keys() {
    credits = model_credits(name, rules.skills[name], results, today)
    blame = model_blame(at, rules, results, today)
    score = (credits.sum() - blame).clamp(0, 100)
    expect learner.standings[name].score == score and learner.standings[name].blame == blame
    expect learner.has_mastered(name)
      == (score >= rules.skills[name].mastery_score and credits.count(points => points > 0) >= 2)
  }
}

fn reversed<V: Copy>(map: Map<Id, V>) -> Map<Id, V> {
  Map.of(map.keys().reversed(), key => (key, map[key]))
}

// An earlier revision is rebuilt from its edits, so it comes in another order than the latest did.
test "the order of the curriculum makes no difference" (plan: Plan, tries: List<Try>, today: Day) {
  rules = plan.curriculum()
  var other = Curriculum { skills: reversed(rules.skills), exercises: reversed(rules.exercises) }
  for key in other.exercises.keys() {
    other.exercises[key].skills = reversed(other.exercises[key].skills)
  }

  first = assessment.assess(rules, attempts_for(tries), day(today))
  second = assessment.assess(other, attempts_for(tries), day(today))
  expect first.standings == second.standings
  expect recommendation.recommend(rules, first) == recommendation.recommend(other, second)
}

test "a learner who keeps passing is never given the same exercise twice in a day" (
  plan: Plan,
  tries: List<Try>,
) {
  rules = plan.curriculum()
  var attempts = attempts_for(tries), given = Set<Id>()
  loop {
    learner = assessment.assess(rules, attempts, day(4))
    choice = recommendation.recommend(rules, learner)
    expect not explanation.explain(choice, rules, learner).is_blank()
    expect (choice is :finished) == (learner.mastered().size == rules.skills.size)
    exercise = choice.exercise() else return
    expect not given.has(exercise)
    given.add(exercise)
    attempts.push(passed(exercise, 4))
  }
}

test "whatever went wrong before, passing what's recommended masters every skill" (
  history: List<(Small, Day, Bool, Small)>,
) {
  rules = samples.school()
  ids = rules.exercises.keys()
  var attempts = List<Attempt>()
  for i, (pick, on, has_passed, hints) in history {
    attempts.push(Attempt {
      exercise: ids[(i + pick) % ids.size],
      date: day(on),
      passed: has_passed,
      hints,
    })
  }

  for _ in 0..=ids.size {
    choice = recommendation.recommend(rules, assessment.assess(rules, attempts, day(41)))
    if choice is :finished { return }
    attempts.push(passed(choice.exercise() else panic("the learner is stuck"), 41))
  }

  panic("the learner never finishes")
}
