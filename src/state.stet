// The stored data, and the rules that it follows. Rows are kept in memory, and each change is
// synced to a log on disk before its response is sent.
part proofs/state

import error
import time { Date }
import server/saved_state { Tx }
import server/store
import ./access
import ./classes { Assigned, Class }
import ./curriculum { Curriculum, Edit, Exercise, Id, Skill }
import ./evidence { Attempt }
import ./id_maps
import ./prerequisites
import ./unlocking

pub const max_skills = 1_000
pub const max_exercises = 5_000
pub const max_attempts_per_learner = 20_000
pub const max_classes = 1_000

data ExerciseIndexes { skill: store.Index<Id> }

ExerciseIndexes is store.Indexes<Id, Exercise> {
  fn add_keys(edit self, _id: Id, exercise: Exercise) {
    claim every id: Id {
      @skill.has(id) == ((old @skill).has(id) or exercise.skills.has(id))
    }

    for skill, _ in exercise.skills { @skill.add(skill) }
  }
}

// There's no key for each learner, since deleting one would then rewrite up to 100,000 keys.
data ClassIndexes { assigned_on: store.Index<Date> }

ClassIndexes is store.Indexes<Id, Class> {
  fn add_keys(edit self, _id: Id, class: Class) {
    if class.assignment is some(assignment) { @assigned_on.add(assignment.date) }
  }
}

pub type State {
  // Revision n of the curriculum is the result of the edits numbered 1 to n.
  edits: store.Table<Int, Edit> = store.Table(),

  // These hold the latest revision.
  pub readonly skills: store.Table<Id, Skill> = store.Table(),
  pub readonly exercises: store.Table<Id, Exercise, store.InMemory, ExerciseIndexes> =
    store.Table(),

  // The key is the learner and the attempt's id. Scores aren't stored, but worked out from these.
  pub attempts: store.Table<(Id, Text), Attempt> = store.Table(),

  pub classes: store.Table<Id, Class, store.InMemory, ClassIndexes> = store.Table(),
}

pub State is store.Tables

pub fn State.revision(self) -> Int { @edits.size() }

type Edits = store.Table<Int, Edit>

// A skill as it's left by the last edit that names it, up to this revision.
spec fn skill_at(edits: Edits, revision: Int, id: Id) -> Skill? {
  if revision <= 0 { return none }
  match edits.row(revision) {
    some(:put_skill(key, skill)) if key == id => skill
    some(:delete_skill(key)) if key == id => none
    else => skill_at(edits, revision - 1, id)
  }
}

spec fn exercise_at(edits: Edits, revision: Int, id: Id) -> Exercise? {
  if revision <= 0 { return none }
  match edits.row(revision) {
    some(:put_exercise(key, exercise)) if key == id => exercise
    else => exercise_at(edits, revision - 1, id)
  }
}

// Whether the edits are numbered without a gap, and the latest curriculum is what they replay to.
pub spec fn State.matches_its_edits(self) -> Bool {
  (every n: Int { (@edits.row(n) is not none) == (1 <= n <= @revision()) }) and every id: Id {
    identical(@skills.row(id), skill_at(@edits, @revision(), id))
      and identical(@exercises.row(id), exercise_at(@edits, @revision(), id))
  }
}

spec fn is_replay_of(found: Curriculum, edits: Edits, revision: Int) -> Bool {
  every id: Id {
    identical(found.skills.get(id), skill_at(edits, revision, id))
      and identical(found.exercises.get(id), exercise_at(edits, revision, id))
  }
}

// Returns none if there's no such revision. The result is sorted, so that a revision's order stays
// the same once it's no longer the latest.
pub fn State.curriculum_at(self, revision: Int) -> Curriculum? {
  claim (result is not none) == (0 <= revision <= @revision())
  claim if @matches_its_edits() and result is some(found) { is_replay_of(found, @edits, revision) }
  claim if result is some(found) {
    id_maps.is_by_id(found.skills) and id_maps.is_by_id(found.exercises)
  }

  if not (0 <= revision <= @revision()) { return none }
  Curriculum { skills, exercises } = take @unsorted_at(revision)
  Curriculum { skills: id_maps.sorted_by_id(skills), exercises: id_maps.sorted_by_id(exercises) }
}

fn State.unsorted_at(self, revision: Size) -> Curriculum {
  claim if @matches_its_edits() { is_replay_of(result, @edits, revision) }

  if revision == @revision() {
    return Curriculum { skills: @skills.all().to_map(), exercises: @exercises.all().to_map() }
  }

  var replayed = Curriculum {}
  for done in 0..revision {
    invariant is_replay_of(replayed, @edits, done)

    replayed.apply(@edits.get(done + 1) else panic("the edits are numbered from 1"))
  }

  replayed
}

// Whether it has all of the edits that `earlier` had.
pub spec fn State.follows(self, earlier: State) -> Bool {
  @revision() >= earlier.revision()
    and every n in 1..=earlier.revision() { identical(@edits.row(n), earlier.edits.row(n)) }
}

// Whether the latest revision is already as this edit would leave it.
fn State.reflects(self, change: Edit) -> Bool {
  match change {
    :put_skill(id, skill) => @skills.get(id) == skill
    :delete_skill(id) => not @skills.has(id)
    :put_exercise(id, exercise) => @exercises.get(id) == exercise
  }
}

type Skills = store.Table<Id, Skill>

// Whether every prerequisite exists, and no skill depends on itself, however far down.
spec fn is_learnable(skills: Skills) -> Bool {
  (every id: Id {
    if skills.row(id) is some(skill) {
      every needed in skill.prerequisites { skills.row(needed) is not none }
    }
  }) and every path: [Id] { not is_cycle_in(path, skills) }
}

spec fn is_cycle_in(path: [Id], skills: Skills) -> Bool {
  path.size > 1 and path[0] == path[path.size - 1] and every i in 1..path.size {
    skills.row(path[i - 1]) is some(skill) and skill.prerequisites.has(path[i])
  }
}

fn can_all_be_learned(skills: Skills) -> Bool {
  claim result == is_learnable(skills)

  by_id = skills.all().to_map()
  prove every id: Id { identical(by_id.get(id), skills.row(id)) }
  prove every path: [Id] {
    is_cycle_in(path, skills) == prerequisites.is_cycle(path, by_id)
  }

  unlocking.can_all_be_learned(by_id)
}

spec fn State.has_every_used_skill(self) -> Bool {
  every id: Id {
    if @exercises.row(id) is some(exercise) {
      every used, _ in exercise.skills { @skills.row(used) is not none }
    }
  }
}

// Whether the latest curriculum has no cycle, and refers to no skill that's missing.
pub spec fn State.is_sound(self) -> Bool { is_learnable(@skills) and @has_every_used_skill() }

// Makes a new revision, unless the edit changes nothing. A failure leaves the edit in place, so let
// it end the change, which then saves nothing.
pub fn State.revise(edit self, change: Edit) {
  claim if old @matches_its_edits() { @matches_its_edits() and @follows(old self) }
  claim if old @reflects(change) {
    identical(self, old self)
  } else {
    @revision() == old @revision() + 1 and identical(@edits.row(@revision()), some(change))
  }

  // An edit is refused just if it would leave a cycle or a missing skill.
  claim if old @is_sound() { succeeds == @is_sound() }

  if @reflects(change) { return }
  @record(change)
  prove @reflects(change)
  if change is not :put_exercise(_, _) and not can_all_be_learned(@skills) {
    fail error.conflict("Every prerequisite has to exist, and no skill may depend on itself.")
  }

  if @lacks_a_used_skill_after(change) {
    fail error.conflict("Every skill that an exercise uses has to exist.")
  }
}

// This only reads the rows that the edit could affect.
fn State.lacks_a_used_skill_after(self, change: Edit) -> Bool {
  claim if result and @reflects(change) { not @has_every_used_skill() }

  match change {
    :put_skill(_, _) => false
    :delete_skill(id) => @exercises.count_by(it => it.skill, id) > 0
    :put_exercise(_, exercise) => exercise.skills.any((id, _) => not @skills.has(id))
  }
}

fn State.record(edit self, change: Edit) {
  claim if old @matches_its_edits() { @matches_its_edits() and @follows(old self) }

  @edits.insert(@revision() + 1, change)
  match change {
    :put_skill(id, skill) => @skills.put(id, skill)
    :delete_skill(id) => @skills.remove(id)
    :put_exercise(id, exercise) => @exercises.put(id, exercise)
  }
}

pub spec fn State.has_attempt(self, learner: Id, attempt: Attempt) -> Bool {
  any key: (Id, Text) { key.0 == learner and @attempts.row(key) == attempt }
}

pub fn State.attempts_of(self, learner: Id) -> List<Attempt> {
  claim every attempt in result { @has_attempt(learner, attempt) }
  claim every attempt: Attempt {
    if @has_attempt(learner, attempt) { result.has(attempt) }
  }

  @attempts.all().under(learner).values()
}

// Whether the learner is in this class, and it has an assignment for the date.
pub spec fn State.assigns(self, id: Id, learner: Id, date: Date) -> Bool {
  @classes.row(id) is some(class) and class.learners.has(learner) and class.assignment?.date == date
}

fn State.assigned_by(self, id: Id, learner: Id, date: Date) -> Assigned? {
  try @classes.read(id, class => class.assigned_to(learner, date))
}

fn State.classes_assigning(self, learner: Id, date: Date) -> List<Id> {
  claim result.strictly_sorted((a, b) => a < b)
  claim every id: Id { result.has(id) == @assigns(id, learner, date) }

  ids = @classes.all_with_key(it => it.assigned_on, date).keys()
  ids.filter(id => @assigned_by(id, learner, date) is not none).sorted()
}

// What the learner's classes have assigned for the date, in the order of the classes' ids.
pub fn State.assigned_to(self, learner: Id, date: Date) -> List<Assigned> {
  claim every one in result {
    any id: Id {
      @assigns(id, learner, date) and @classes.row(id)?.assignment?.exercise == one.exercise
    }
  }

  claim every id: Id {
    if @assigns(id, learner, date) {
      any one in result { @classes.row(id)?.assignment?.exercise == one.exercise }
    }
  }

  @classes_assigning(learner, date).map(id => {
    @assigned_by(id, learner, date) else panic("it has an assignment for this learner")
  })
}

// Takes the learner out of every class.
pub fn State.withdraw(edit self, learner: Id) {
  for id in @classes.all().keys() {
    class = @classes.get(id) else panic("it's one of the keys")
    if not class.learners.has(learner) { continue }
    @classes.put(id, class.without(learner))
  }
}

pub const database = saved_state.Database<State>.new()

pub State is saved_state.Stored {
  keeps_members = true

  // This runs after every change, whichever route made it. If a rule is broken, nothing is saved.
  // A rule with a message is one that a request may break, and it gets 409.
  fn rules(before: State, after: State, edit tx: Tx) {
    // A new table won't compile until it's listed here.
    State { edits, skills, exercises, attempts, classes } = after

    by_teacher = edits.all_changes(before.edits, (_, _, _) => access.is_teacher(tx))
      and skills.all_changes(before.skills, (_, _, _) => access.is_teacher(tx))
      and exercises.all_changes(before.exercises, (_, _, _) => access.is_teacher(tx))
    kept_by_teacher = tx.keeps_rule("only a teacher changes the curriculum", by_teacher)
    proved require kept_by_teacher

    are_revisions_fixed = edits.all_old_rows(before.edits, _ => false)
    kept_revisions = tx.keeps_rule("a revision never changes", are_revisions_fixed)
    proved require kept_revisions

    uses_known_skills = exercises.all_new_values(
      before.exercises,
      exercise => exercise.skills,
      used => used.all((id, _) => skills.has(id)),
    )

    keeps_used_skills = skills.all_changes(before.skills, (id, _, _) => {
      skills.has(id) or exercises.count_by(it => it.skill, id) == 0
    })

    kept_used_skills = tx.keeps_rule(
      "every skill that an exercise uses exists",
      uses_known_skills and keeps_used_skills,
    )

    proved require kept_used_skills

    tx.guard_rule(
      "the curriculum is within its limits",
      skills.size() <= max_skills and exercises.size() <= max_exercises,
      message: "There can be at most 1,000 skills and 5,000 exercises.",
    )

    keeps_attempts = attempts.all_changes(before.attempts, (_, was, now) => {
      was is none or (now is none and access.is_teacher(tx))
    })

    kept_attempts =
      tx.keeps_rule("an attempt never changes, and only a teacher removes one", keeps_attempts)
    proved require kept_attempts

    is_within_quota = attempts.all_changes(before.attempts, ((learner, _), _, now) => {
      now is none or attempts.count_under(learner) <= max_attempts_per_learner
    })

    tx.guard_rule(
      "a learner has at most 20,000 attempts",
      is_within_quota,
      message: "This learner has too many attempts.",
    )

    keeps_classes = classes.all_changes(before.classes, (_, _, _) => access.is_teacher(tx))
    kept_classes = tx.keeps_rule("only a teacher changes a class", keeps_classes)
    proved require kept_classes

    tx.guard_rule(
      "there are at most 1,000 classes",
      classes.size() <= max_classes,
      message: "There can be at most 1,000 classes.",
    )

    // Only the tests that break a rule on purpose skip the proof.
    if not tx.skips_proof {
      proved require if before.matches_its_edits() { after.matches_its_edits() }
      proved require if before.matches_its_edits() { after.follows(before) }
      proved require if before.is_sound() { after.is_sound() }
    }
  }
}
