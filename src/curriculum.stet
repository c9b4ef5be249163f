// The teachers' rules: the skills, what it takes to master each, and the exercises that use them.
import json { Json }

const id_bytes = ascii_set("abcdefghijklmnopqrstuvwxyz0123456789-_")

// The name of a skill, an exercise or a learner.
pub type Id = Text where 1 <= it.size <= 64 and it.bytes.all(byte => id_bytes.has(byte))

pub type Title = Text where 1 <= it.size <= 200 and not it.is_blank()
pub type Points = Int where 1 <= it <= 100
pub type Percent = Int where 0 <= it <= 100
pub type HalfLife = Int where 1 <= it <= 36_500

// It starts at two, so that teachers can't let one exercise establish mastery.
pub type ExerciseCount = Int where 2 <= it <= 100

pub type Prerequisites = List<Id> where it.size <= 20 and Set.of(it).size == it.size

pub data Skill is Json {
  title: Title,
  prerequisites: Prerequisites = [],
  mastery_score: Points = 70,
  mastery_exercises: ExerciseCount = 2,  // how many different exercises have to give credit
  half_life_days: HalfLife = 60,
  hint_cost_percent: Percent = 25,  // how much of a pass's credit each hint takes away
}

// The points that a pass without hints earns for each skill that an exercise uses.
pub type SkillPoints = Map<Id, Points> where 1 <= it.size <= 10

// A retired exercise is no longer recommended, and only its passes still count.
pub data Exercise is Json { title: Title, skills: SkillPoints, is_retired: Bool = false }

pub data Curriculum { skills: Map<Id, Skill> = Map(), exercises: Map<Id, Exercise> = Map() }

// A curriculum is the result of a series of these.
pub type Edit = put_skill(Id, Skill) | delete_skill(Id) | put_exercise(Id, Exercise)

pub fn Curriculum.apply(edit self, change: Edit) {
  match change {
    :put_skill(id, skill) => @skills[id] = skill
    :delete_skill(id) => _ = @skills.swap_remove(id)
    :put_exercise(id, exercise) => @exercises[id] = exercise
  }
}
