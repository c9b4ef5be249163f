// Generated schools and histories. There are few names and days, so that they often overlap.
import ./curriculum { Curriculum, Exercise, Id, Percent, Points, Skill }
import ./evidence { Attempt }
import ./samples { day }

pub type SkillName = a | b | c | d
pub type ExerciseName = p | q | r | s | t | u
pub type Small = Int where 0 <= it <= 4
pub type Day = Int where 0 <= it <= 40
pub type FewExercises = Int where 2 <= it <= 4

pub data SkillPlan {
  needs: List<SkillName>,
  score: Points,
  exercises: FewExercises,
  half_life: Points,
  hint_cost: Percent,
}

// One of the five values of `wear` retires the exercise.
pub data ExercisePlan { main: (SkillName, Points), others: List<(SkillName, Points)>, wear: Small }

pub data Plan { skills: [SkillPlan; 4], exercises: [ExercisePlan; 6] }
pub data Try { exercise: ExerciseName, on: Small, passed: Bool, hints: Small }

pub fn id(name: Str) -> Id { Id.of(name) else panic("that's an id") }

// A skill only needs those before it, since the server refuses a cycle.
pub fn Plan.curriculum(self) -> Curriculum {
  var rules = Curriculum {}
  for i, plan in @skills {
    needed = SkillName.all.filter(name => Int(name) < i and plan.needs.has(name))
    rules.skills[id(SkillName.all[i].name)] = Skill {
      title: "A skill",
      prerequisites: needed.map(name => id(name.name)),
      mastery_score: plan.score,
      mastery_exercises: plan.exercises,
      half_life_days: plan.half_life,
      hint_cost_percent: plan.hint_cost,
    }
  }

  for i, plan in @exercises {
    rules.exercises[id(ExerciseName.all[i].name)] = Exercise {
      title: "An exercise",
      skills: Map.of(plan.others + [plan.main], ((name, points)) => (id(name.name), points)),
      is_retired: plan.wear == 3,
    }
  }

  rules
}

pub fn attempts_for(tries: [Try]) -> List<Attempt> {
  tries.map(one => Attempt {
    exercise: id(one.exercise.name),
    date: day(one.on),
    passed: one.passed,
    hints: one.hints,
  })
}
