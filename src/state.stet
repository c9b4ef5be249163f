// The stored data, and the rules that it follows. Rows are kept in memory, and each change is
// synced to a log on disk before its response is sent.
import server/saved_state { Tx }
import server/store
import ./access
import ./curriculum { Curriculum, Exercise, Id, Skill }

pub const max_skills = 1_000
pub const max_exercises = 5_000

data ExerciseIndexes { skill: store.Index<Id> }

ExerciseIndexes is store.Indexes<Id, Exercise> {
  fn add_keys(edit self, _id: Id, exercise: Exercise) {
    for skill, _ in exercise.skills { @skill.add(skill) }
  }
}

pub type State {
  pub skills: store.Table<Id, Skill> = store.Table(),
  pub exercises: store.Table<Id, Exercise, store.InMemory, ExerciseIndexes> = store.Table(),
}

pub State is store.Tables

pub fn State.curriculum(self) -> Curriculum {
  Curriculum { skills: @skills.all().to_map(), exercises: @exercises.all().to_map() }
}

pub const database = saved_state.Database<State>.new()

pub State is saved_state.Stored {
  keeps_members = true

  // This runs after every change, whichever route made it. If a rule is broken, nothing is saved.
  // A rule with a message is one that a request may break, and it gets 409.
  fn rules(before: State, after: State, edit tx: Tx) {
    State { skills, exercises } = after  // A new table won't compile until it's listed here.

    by_teacher = skills.all_changes(before.skills, (_, _, _) => access.is_teacher(tx))
      and exercises.all_changes(before.exercises, (_, _, _) => access.is_teacher(tx))
    tx.guard_rule("only a teacher changes the curriculum", by_teacher)

    are_skills_unchanged = skills.all_changes(before.skills, (_, _, _) => false)
    tx.guard_rule(
      "every prerequisite exists, and no skill depends on itself",
      are_skills_unchanged or curriculum.can_all_be_learned(skills.all().to_map()),
      message: "Every prerequisite has to exist, and no skill may depend on itself.",
    )

    uses_known_skills = exercises.all_new_values(
      before.exercises,
      exercise => exercise.skills,
      used => used.all((id, _) => skills.has(id)),
    )

    keeps_used_skills = skills.all_changes(before.skills, (id, _, _) => {
      skills.has(id) or exercises.count_by(it => it.skill, id) == 0
    })

    tx.guard_rule(
      "every skill that an exercise uses exists",
      uses_known_skills and keeps_used_skills,
      message: "Every skill that an exercise uses has to exist.",
    )

    tx.guard_rule(
      "the curriculum is within its limits",
      skills.size() <= max_skills and exercises.size() <= max_exercises,
      message: "There can be at most 1,000 skills and 5,000 exercises.",
    )
  }
}
