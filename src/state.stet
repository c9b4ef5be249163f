// The stored data, and the rules that it follows. Rows are kept in memory, and each change is
// synced to a log on disk before its response is sent.
import server/saved_state { Tx }
import server/store
import ./access
import ./curriculum { Id, Skill }

pub const max_skills = 1_000

pub type State { pub skills: store.Table<Id, Skill> = store.Table() }
pub State is store.Tables

pub const database = saved_state.Database<State>.new()

pub State is saved_state.Stored {
  keeps_members = true

  // This runs after every change, whichever route made it. If a rule is broken, nothing is saved.
  // A rule with a message is one that a request may break, and it gets 409.
  fn rules(before: State, after: State, edit tx: Tx) {
    State { skills } = after  // A new table won't compile until it's listed here.

    by_teacher = skills.all_changes(before.skills, (_, _, _) => access.is_teacher(tx))
    tx.guard_rule("only a teacher changes the curriculum", by_teacher)

    are_skills_unchanged = skills.all_changes(before.skills, (_, _, _) => false)
    tx.guard_rule(
      "every prerequisite exists, and no skill depends on itself",
      are_skills_unchanged or curriculum.can_all_be_learned(skills.all().to_map()),
      message: "Every prerequisite has to exist, and no skill may depend on itself.",
    )

    tx.guard_rule(
      "there are at most 1,000 skills",
      skills.size() <= max_skills,
      message: "There are too many skills.",
    )
  }
}
