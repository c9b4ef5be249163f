// The teachers' rules: the skills, and what it takes to master each.
import json { Json }

const id_bytes = ascii_set("abcdefghijklmnopqrstuvwxyz0123456789-_")

// The name of a skill, an exercise or a learner.
pub type Id = Text where 1 <= it.size <= 64 and it.bytes.all(byte => id_bytes.has(byte))

pub type Title = Text where 1 <= it.size <= 200 and not it.is_blank()
pub type Points = Int where 1 <= it <= 100
pub type Percent = Int where 0 <= it <= 100
pub type HalfLife = Int where 1 <= it <= 36_500

// It starts at two, so that teachers can't let one exercise establish mastery.
pub type ExerciseCount = Int where 2 <= it <= 100

pub data Skill is Json {
  title: Title,
  mastery_score: Points = 70,
  mastery_exercises: ExerciseCount = 2,  // how many different exercises have to give credit
  half_life_days: HalfLife = 60,
  hint_cost_percent: Percent = 25,  // how much of a pass's credit each hint takes away
}
