// A slow model of the scores. It's written from README.md, and calls none of the scoring code.
import decimal
import json { Json }
import time { Date }
import ./assessment { Status }
import ./blame
import ./credit
import ./classes { Assigned }
import ./curriculum { Curriculum, Exercise, Id, Skill }
import ./evidence { Attempt }
import ./explanation
import ./recommendation
import ./samples { day, passed }
import ./schools { Case, Day, Plan, Small, Try, attempts_for, draw_case }

// The last day on which an exercise was tried, which was `age` days ago.
pub data Result { id: Id, exercise: Exercise, age: Int, passed: Bool, hints: Int }

pub data Model { rules: Curriculum, results: List<Result> }

pub fn Model.new(rules: Curriculum, attempts: [Attempt], today: Date) -> Model {
  var results = List<Result>()
  for id, exercise in rules.exercises {
    var so_far = attempts.filter(one => one.exercise == id and one.date <= today)
    if exercise.is_retired { so_far.retain(one => one.passed) }
    on = so_far.map(one => one.date.day_number()).max() else continue
    last_day = so_far.filter(one => one.date.day_number() == on)
    results.push(Result {
      id,
      exercise,
      age: today.day_number() - on,
      passed: last_day.any(one => one.passed),
      hints: last_day.map(one => Int(one.hints)).max() else panic("that day has an attempt"),
    })
  }

  Model { rules, results }
}

pub fn fade(points: Int, days: Int, half_life: Int) -> Int {
  var left = days, divisor = 2 * half_life
  while left >= half_life {
    if divisor > 1_000_000_000_000 { return 0 }  // Nothing is left, and it would soon overflow.
    left -= half_life
    divisor *= 2
  }

  points.mul_div(2 * half_life - left, divisor, :half_up) else panic("it's small")
}

pub fn less_hints(points: Int, hints: Int, skill: Skill) -> Int {
  points * max(100 - hints * skill.hint_cost_percent, 0) / 100
}

// What each exercise gives the skill.
fn Model.credits(self, name: Id, fades: Bool = true) -> List<Int> {
  skill = @rules.skills[name]
  @results.filter(one => one.passed).filter_map(one => {
    earned = less_hints(try one.exercise.skills.get(name), one.hints, skill)
    if fades { fade(earned, one.age, skill.half_life_days) } else { earned }
  })
}

pub fn Model.has_clean_pass_since(self, name: Id, failure: Result) -> Bool {
  @results.any(one => {
    one.passed and one.hints == 0 and one.age <= failure.age and one.exercise.skills.has(name)
  })
}

fn Model.longest_chain(self, name: Id) -> Int {
  @rules.skills[name].prerequisites.map(needed => 1 + @longest_chain(needed)).max() else 0
}

pub fn Model.is_main_skill(self, name: Id, failure: Result) -> Bool {
  used = failure.exercise.skills
  longest = used.keys().map(other => @longest_chain(other)).max()
  advanced = used.keys().filter(other => @longest_chain(other) == longest)
  advanced.has(name) and advanced.all(other => used[other] <= used[name])
}

fn Model.suspicion(self, name: Id, failure: Result) -> Int {
  used = failure.exercise.skills
  if @has_clean_pass_since(name, failure) and not @is_main_skill(name, failure) { return 0 }
  var weight = 2 * (used.get(name) else 0)
  for user, points in used {
    if @rules.skills[user].prerequisites.has(name) { weight = max(weight, points) }
  }

  weight * (110 - min(@credits(name).sum(), 100))
}

// Each skill's share of a failure's blame, before it fades.
pub fn Model.shares(self, failure: Result) -> Map<Id, Int> {
  names = @rules.skills.keys().sorted()
  suspicions = names.map(name => @suspicion(name, failure))
  shares = decimal.split_by_weights(failure.exercise.skills.values().sum(), suspicions)
    else panic("something is suspect")
  Map.of_pairs(List.filled_by(names.size, i => (names[i], shares[i])))
}

// This has the fields that /skills shows.
pub data Standing is Json { score: Int, status: Status, credit: Int, blame: Int, exercises: Int }

pub fn Model.standing(self, name: Id) -> Standing {
  (skill, credits) = (@rules.skills[name], @credits(name))
  blame = @results.filter(one => not one.passed).sum(failure => {
    fade(@shares(failure)[name], failure.age, skill.half_life_days)
  })

  score = (credits.sum() - blame).clamp(0, 100)
  exercises = credits.count(points => points > 0)
  unfaded = @credits(name, fades: false).filter(points => points > 0)
  status: Status = if score >= skill.mastery_score and exercises >= skill.mastery_exercises {
    :mastered
  } else if not @results.any(one => one.exercise.skills.has(name)) {
    :not_started
  } else if blame > 0 {
    :struggling
  } else if unfaded.sum() >= skill.mastery_score and unfaded.size >= skill.mastery_exercises {
    :faded
  } else {
    :learning
  }

  Standing { score, status, credit: credits.sum(), blame, exercises }
}

fn expect_model_standings(rules: Curriculum, attempts: [Attempt], today: Date) {
  (learner, model) = (assessment.assess(rules, attempts, today), Model(rules, attempts, today))
  expect learner.standings.size == rules.skills.size
  for name, found in learner.standings {
    expect model.standing(name) == Standing {
      score: found.score,
      status: found.status,
      credit: credit.total(found.credits),
      blame: found.blame,
      exercises: credit.exercise_count(found.credits),
    }

    expect learner.has_mastered(name) == (found.status is :mastered)
  }
}

test "scores and statuses agree with the model" (plan: Plan, tries: List<Try>, today: Day) {
  expect_model_standings(plan.curriculum(), attempts_for(tries), day(today))
}

test "they agree in larger schools too" (seed: u64) {
  Case { rules, attempts, today } = draw_case(seed)
  expect_model_standings(rules, attempts, today)
}

fn reversed<V: Copy>(map: Map<Id, V>) -> Map<Id, V> {
  Map.of(map.keys().reversed(), key => (key, map[key]))
}

// A PUT that only reorders an exercise's skills makes no revision, so their order mustn't matter.
test "the order of the curriculum makes no difference" (plan: Plan, tries: List<Try>, today: Day) {
  rules = plan.curriculum()
  var other = Curriculum { skills: reversed(rules.skills), exercises: reversed(rules.exercises) }
  for key in other.exercises.keys() {
    other.exercises[key].skills = reversed(other.exercises[key].skills)
  }

  first = assessment.assess(rules, attempts_for(tries), day(today))
  second = assessment.assess(other, attempts_for(tries), day(today))
  expect first.standings == second.standings
  expect recommendation.recommend(rules, first) == recommendation.recommend(other, second)
}

test "a learner who keeps passing is never given the same exercise twice in a day" (
  plan: Plan,
  tries: List<Try>,
) {
  rules = plan.curriculum()
  var attempts = attempts_for(tries), given = Set<Id>()
  loop {
    learner = assessment.assess(rules, attempts, day(4))
    choice = recommendation.recommend(rules, learner)
    expect not explanation.explain(choice, rules, learner).is_blank()
    expect (choice is :finished) == (learner.mastered().size == rules.skills.size)
    exercise = choice.exercise() else return
    expect not given.has(exercise)
    given.add(exercise)
    attempts.push(passed(exercise, 4))
  }
}

// Passes what's recommended, without hints, until the answer is `nothing`.
pub fn after_passing_all(
  rules: Curriculum,
  take attempts: List<Attempt>,
  date: Date,
  assigned: [Assigned] = [],
) -> List<Attempt> {
  for _ in 0..=rules.exercises.size {
    choice = recommendation.recommend(rules, assessment.assess(rules, attempts, date), assigned)
    exercise = choice.exercise() else return attempts
    attempts.push(Attempt { exercise, date, passed: true, hints: 0 })
  }

  panic("the learner never finishes")
}

// This tries each pass, and doesn't ask how exercises are chosen.
test "when the answer is nothing, no pass that day would help an unmastered skill" (seed: u64) {
  Case { rules, attempts, today } = draw_case(seed)
  so_far = after_passing_all(rules, attempts, today)
  before = assessment.assess(rules, so_far, today)
  unlocked = curriculum.unlocked_skills(rules.skills, before.mastered())
  for exercise, details in rules.exercises {
    if details.is_retired or not details.skills.all((id, _) => unlocked.has(id)) { continue }
    one_more = Attempt { exercise, date: today, passed: true, hints: 0 }
    after = assessment.assess(rules, so_far + [one_more], today)
    for id in unlocked.difference(before.mastered()) {
      (was, now) = (before.standings[id], after.standings[id])
      expect credit.total(now.credits) == credit.total(was.credits)

      // When a failure's blame is spread again, rounding can move a point of it to another skill.
      rounding = after.failures.count(failure => {
        blame.could_blame(id, rules.exercises[failure.exercise].skills, rules.skills)
      })

      expect was.blame - now.blame <= rounding
    }
  }
}

// The exercises whose failures still cost the skill something.
fn Model.blamed_for(self, name: Id) -> Set<Id> {
  half_life = @rules.skills[name].half_life_days
  Set.of(@results.filter_map(one => {
    if not one.passed and fade(@shares(one)[name], one.age, half_life) > 0 { one.id } else { none }
  }))
}

// Whether passing some exercise that was untried or failed would add credit to an unmastered skill.
fn has_other_work(rules: Curriculum, attempts: [Attempt], today: Date) -> Bool {
  (before, mastered) =
    (Model(rules, attempts, today), assessment.assess(rules, attempts, today).mastered())
  unlocked = curriculum.unlocked_skills(rules.skills, mastered)
  rules.exercises.any((exercise, details) => {
    after =
      Model(rules, attempts + [Attempt { exercise, date: today, passed: true, hints: 0 }], today)
    not before.has_passed(exercise)
      and not details.is_retired
      and details.skills.all((id, _) => unlocked.has(id))
      and details.skills.any(
        (id, _) => not mastered.has(id) and after.credits(id).sum() > before.credits(id).sum()
      )
  })
}

fn Model.has_passed(self, exercise: Id) -> Bool {
  @results.any(one => one.id == exercise and one.passed)
}

// This tries each pass too, all through a day of passing what's recommended.
test "a repeat that does little for a gap waits for other work that adds credit" (seed: u64) {
  Case { rules, attempts, today } = draw_case(seed)
  whole_day = after_passing_all(rules, attempts, today)
  for done in attempts.size..whole_day.size {
    so_far = whole_day[..done]
    :practice(chosen) =
      recommendation.recommend(rules, assessment.assess(rules, so_far, today)) else continue
    (before, after) = (Model(rules, so_far, today), Model(rules, whole_day[..=done], today))
    if before.standing(chosen.skill).status is :struggling
        and before.has_passed(chosen.exercise)
        and has_other_work(rules, so_far, today) {
      added = after.standing(chosen.skill).credit - before.standing(chosen.skill).credit
      expect 4 * added >= rules.exercises[chosen.exercise].skills[chosen.skill]
        or not after.blamed_for(chosen.skill).has_all(before.blamed_for(chosen.skill))
    }
  }
}

// Gives each skill just enough exercises of its own to be mastered. The retired ones stay retired.
fn with_enough_exercises(take rules: Curriculum) -> Curriculum {
  for name, skill in rules.skills {
    points = curriculum.Points.of(skill.mastery_score.ceil_div(skill.mastery_exercises))
      else panic("it's at most the mastery score")
    for i in 0..skill.mastery_exercises {
      rules.exercises[schools.id("{name}-{i}")] = samples.exercise_using("Drill", [(name, points)])
    }
  }

  rules
}

test "in any school with enough exercises, a day of passes makes up for any history" (seed: u64) {
  drawn = draw_case(seed)
  rules = with_enough_exercises(drawn.rules)
  fresh_day = drawn.today.plus_days(2) else panic("that's a date")  // It's after every attempt.
  for assigned in [List<Assigned>(), schools.draw_assigned(seed, rules)] {
    attempts = after_passing_all(rules, drawn.attempts, fresh_day, assigned)
    expect assessment.assess(rules, attempts, fresh_day).mastered() == Set.of(rules.skills.keys())
  }
}

test "whatever went wrong before, passing what's recommended masters every skill" (
  history: List<(Small, Day, Bool, Small)>,
) {
  rules = samples.school()
  ids = rules.exercises.keys()
  var attempts = List<Attempt>()
  for i, (pick, on, has_passed, hints) in history {
    attempts.push(Attempt {
      exercise: ids[(i + pick) % ids.size],
      date: day(on),
      passed: has_passed,
      hints,
    })
  }

  for _ in 0..=ids.size {
    choice = recommendation.recommend(rules, assessment.assess(rules, attempts, day(41)))
    if choice is :finished { return }
    attempts.push(passed(choice.exercise() else panic("the learner is stuck"), 41))
  }

  panic("the learner never finishes")
}
