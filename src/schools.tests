// Generated schools and histories. There are few names and days, so that they often overlap.
import random { Rng }
import time { Date }
import ./classes { Assigned }
import ./curriculum { Curriculum, Exercise, Id, Percent, Points, Skill }
import ./evidence { Attempt, Hints }
import ./samples { day }

pub type SkillName = a | b | c | d
pub type ExerciseName = p | q | r | s | t | u
pub type Small = Int where 0 <= it <= 4
pub type Day = Int where 0 <= it <= 40
pub type FewExercises = Int where 2 <= it <= 4

pub data SkillPlan {
  needs: List<SkillName>,
  score: Points,
  exercises: FewExercises,
  half_life: Points,
  hint_cost: Percent,
}

// One of the five values of `wear` retires the exercise.
pub data ExercisePlan { main: (SkillName, Points), others: List<(SkillName, Points)>, wear: Small }

pub data Plan { skills: [SkillPlan; 4], exercises: [ExercisePlan; 6] }
pub data Try { exercise: ExerciseName, on: Small, passed: Bool, hints: Small }

pub fn id(name: Str) -> Id { Id.of(name) else panic("that's an id") }

// A skill only needs those before it, since the server refuses a cycle.
pub fn Plan.curriculum(self) -> Curriculum {
  var rules = Curriculum {}
  for i, plan in @skills {
    needed = SkillName.all.filter(name => Int(name) < i and plan.needs.has(name))
    rules.skills[id(SkillName.all[i].name)] = Skill {
      title: "A skill",
      prerequisites: needed.map(name => id(name.name)),
      mastery_score: plan.score,
      mastery_exercises: plan.exercises,
      half_life_days: plan.half_life,
      hint_cost_percent: plan.hint_cost,
    }
  }

  for i, plan in @exercises {
    rules.exercises[id(ExerciseName.all[i].name)] = Exercise {
      title: "An exercise",
      skills: Map.of(plan.others + [plan.main], ((name, points)) => (id(name.name), points)),
      is_retired: plan.wear == 3,
    }
  }

  rules
}

pub fn attempts_for(tries: [Try]) -> List<Attempt> {
  tries.map(one => Attempt {
    exercise: id(one.exercise.name),
    date: day(one.on),
    passed: one.passed,
    hints: one.hints,
  })
}

// Few plans lead to a diagnostic, and none has over six failures. So these larger cases are drawn
// from a seed, with values that a real school might have.
pub data Case { rules: Curriculum, attempts: List<Attempt>, today: Date }

pub fn one_of<T: Copy>(edit rng: Rng, choices: [T]) -> T { choices[rng.below(choices.size)] }

pub fn draw_skill(edit rng: Rng, title: curriculum.Title, earlier: [Id]) -> Skill {
  Skill {
    title,
    prerequisites: rng.sample(earlier, rng.below(3)),
    mastery_score: one_of<Points>(edit rng, [10, 30, 50, 70, 100]),
    mastery_exercises: one_of<FewExercises>(edit rng, [2, 2, 2, 3, 4]),
    half_life_days: one_of<Points>(edit rng, [1, 5, 20, 60, 60]),
    hint_cost_percent: one_of<Percent>(edit rng, [0, 25, 25, 100]),
  }
}

pub fn draw_exercise(edit rng: Rng, title: curriculum.Title, skills: [Id]) -> Exercise {
  var used = Map<Id, Points>()
  for _ in 0..one_of(edit rng, [1, 1, 2, 2, 3, 4]) {
    used[one_of(edit rng, skills)] = one_of<Points>(edit rng, [5, 20, 20, 40, 40, 100])
  }

  Exercise { title, skills: used, is_retired: rng.below(8) == 0 }
}

pub fn draw_attempt(edit rng: Rng, exercise: Id, on: Int, pass_percent: Int) -> Attempt {
  Attempt {
    exercise,
    date: day(on),
    passed: rng.below(100) < pass_percent,
    hints: one_of<Hints>(edit rng, [0, 0, 0, 1, 2, 4]),
  }
}

// The ids come in no order, and each title is its id. A few attempts are after `today`.
pub fn draw_case(seed: u64) -> Case {
  var rng = random.new(seed), rules = Curriculum {}
  for name in rng.sample(List.filled_by(6, i => id("s{i}")), rng.between(1, 6)) {
    rules.skills[name] = draw_skill(edit rng, name, rules.skills.keys())
  }

  for name in rng.sample(List.filled_by(24, i => id("e{i}")), rng.between(1, 24)) {
    rules.exercises[name] = draw_exercise(edit rng, name, rules.skills.keys())
  }

  (last_day, pass_percent) = (one_of(edit rng, [2, 10, 40]), one_of(edit rng, [20, 60, 90]))
  var attempts = List<Attempt>()
  for _ in 0..rng.below(40) {
    exercise = one_of(edit rng, rules.exercises.keys())
    attempts.push(draw_attempt(edit rng, exercise, rng.between(0, last_day + 1), pass_percent))
  }

  Case { rules, attempts, today: day(last_day) }
}

// One to four classes' assignments. Some are of an exercise that the rules don't have.
pub fn draw_assigned(seed: u64, rules: Curriculum) -> List<Assigned> {
  var rng = random.new(seed)
  ids = rules.exercises.keys() + [id("later")]
  List.filled_by(rng.between(1, 4), i => {
    Assigned { exercise: one_of(edit rng, ids), class_title: id("class-{i}") }
  })
}
