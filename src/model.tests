// A slow model of the scores, and the tests that compare the real ones with it. The model is
// written from README.md, and calls none of the scoring code.
import decimal
import json { Json }
import time { Date }
import ./assessment { Status }
import ./credit
import ./curriculum { Curriculum, Exercise, Id, Skill }
import ./evidence { Attempt }
import ./samples { day }
import ./schools { Case, Day, Plan, Try, attempts_for, draw_case }

// The last day on which an exercise was tried, which was `age` days ago.
pub data Result { id: Id, exercise: Exercise, age: Int, passed: Bool, hints: Int }

pub data Model { rules: Curriculum, results: List<Result> }

pub fn Model.new(rules: Curriculum, attempts: [Attempt], today: Date) -> Model {
  var results = List<Result>()
  for id, exercise in rules.exercises {
    var so_far = attempts.filter(one => one.exercise == id and one.date <= today)
    if exercise.is_retired { so_far.retain(one => one.passed) }
    on = so_far.map(one => one.date.day_number()).max() else continue
    last_day = so_far.filter(one => one.date.day_number() == on)
    results.push(Result {
      id,
      exercise,
      age: today.day_number() - on,
      passed: last_day.any(one => one.passed),
      hints: last_day.map(one => Int(one.hints)).max() else panic("that day has an attempt"),
    })
  }

  Model { rules, results }
}

pub fn fade(points: Int, days: Int, half_life: Int) -> Int {
  var left = days, divisor = 2 * half_life
  while left >= half_life {
    if divisor > 1_000_000_000_000 { return 0 }  // Nothing is left, and it would soon overflow.
    left -= half_life
    divisor *= 2
  }

  points.mul_div(2 * half_life - left, divisor, :half_up) else panic("it's small")
}

pub fn less_hints(points: Int, hints: Int, skill: Skill) -> Int {
  points * max(100 - hints * skill.hint_cost_percent, 0) / 100
}

// What each exercise gives the skill.
pub fn Model.credits(self, name: Id, fades: Bool = true) -> List<Int> {
  skill = @rules.skills[name]
  @results.filter(one => one.passed).filter_map(one => {
    earned = less_hints(try one.exercise.skills.get(name), one.hints, skill)
    if fades { fade(earned, one.age, skill.half_life_days) } else { earned }
  })
}

pub fn Model.has_clean_pass_since(self, name: Id, failure: Result) -> Bool {
  @results.any(one => {
    one.passed and one.hints == 0 and one.age <= failure.age and one.exercise.skills.has(name)
  })
}

fn Model.longest_chain(self, name: Id) -> Int {
  @rules.skills[name].prerequisites.map(needed => 1 + @longest_chain(needed)).max() else 0
}

pub fn Model.is_main_skill(self, name: Id, failure: Result) -> Bool {
  used = failure.exercise.skills
  longest = used.keys().map(other => @longest_chain(other)).max()
  advanced = used.keys().filter(other => @longest_chain(other) == longest)
  advanced.has(name) and advanced.all(other => used[other] <= used[name])
}

fn Model.suspicion(self, name: Id, failure: Result) -> Int {
  used = failure.exercise.skills
  if @has_clean_pass_since(name, failure) and not @is_main_skill(name, failure) { return 0 }
  var weight = 2 * (used.get(name) else 0)
  for user, points in used {
    if @rules.skills[user].prerequisites.has(name) { weight = max(weight, points) }
  }

  weight * (110 - min(@credits(name).sum(), 100))
}

// Each skill's share of a failure's blame, before it fades.
pub fn Model.shares(self, failure: Result) -> Map<Id, Int> {
  names = @rules.skills.keys().sorted()
  suspicions = names.map(name => @suspicion(name, failure))
  shares = decimal.split_by_weights(failure.exercise.skills.values().sum(), suspicions)
    else panic("something is suspect")
  Map.of_pairs(List.filled_by(names.size, i => (names[i], shares[i])))
}

// This has the fields that /skills shows.
pub data Standing is Json { score: Int, status: Status, credit: Int, blame: Int, exercises: Int }

pub fn Model.standing(self, name: Id) -> Standing {
  (skill, credits) = (@rules.skills[name], @credits(name))
  blame = @results.filter(one => not one.passed).sum(failure => {
    fade(@shares(failure)[name], failure.age, skill.half_life_days)
  })

  score = (credits.sum() - blame).clamp(0, 100)
  exercises = credits.count(points => points > 0)
  unfaded = @credits(name, fades: false).filter(points => points > 0)
  status: Status = if score >= skill.mastery_score and exercises >= skill.mastery_exercises {
    :mastered
  } else if not @results.any(one => one.exercise.skills.has(name)) {
    :not_started
  } else if blame > 0 {
    :struggling
  } else if unfaded.sum() >= skill.mastery_score and unfaded.size >= skill.mastery_exercises {
    :faded
  } else {
    :learning
  }

  Standing { score, status, credit: credits.sum(), blame, exercises }
}

fn expect_model_standings(rules: Curriculum, attempts: [Attempt], today: Date) {
  (learner, model) = (assessment.assess(rules, attempts, today), Model(rules, attempts, today))
  expect learner.standings.size == rules.skills.size
  for name, found in learner.standings {
    expect model.standing(name) == Standing {
      score: found.score,
      status: found.status,
      credit: credit.total(found.credits),
      blame: found.blame,
      exercises: credit.exercise_count(found.credits),
    }

    expect learner.has_mastered(name) == (found.status is :mastered)
  }
}

test "scores and statuses agree with the model" (plan: Plan, tries: List<Try>, today: Day) {
  expect_model_standings(plan.curriculum(), attempts_for(tries), day(today))
}

test "scores and statuses agree with the model in larger schools" (seed: u64) {
  Case { rules, attempts, today } = draw_case(seed)
  expect_model_standings(rules, attempts, today)
}
