// The routes never break most of `State.rules`, so these tests break them on purpose.
import time
import ./access { Role }
import ./curriculum { Points }

fn exercise_of(skill: Id, points: Points) -> Exercise {
  Exercise { title: "An exercise", skills: Map.of_pairs([(skill, points)]) }
}

fn attempt_with(hints: evidence.Hints) -> Attempt {
  Attempt { exercise: "count", date: time.date(Moment.epoch()), passed: true, hints }
}

// Returns whether the rules let this role make an edit, starting from one row in each table.
fn is_allowed(role: Role, make_edit: fn(edit State)) -> Bool {
  var before = State {}
  before.revise(:put_skill("loops", Skill { title: "Loops" }))
  before.revise(:put_exercise("count", exercise_of("loops", 40)))
  before.attempts.insert(("ann", "first"), attempt_with(0))
  before.classes.put("red", Class { title: "Red", learners: ["ann"] })
  var after = copy before, tx = saved_state.fake_tx("someone", Moment.epoch(), role.rank)
  make_edit(edit after)
  saved_state.run_rules(before, after, edit tx)
  tx.broken_rule is none
}

fn id_of(number: Int) -> Id { Id.of("n{number}") else panic("that's an id") }

fn add_skills(edit state: State, count: Int) {
  for i in 0..count {
    state.revise(:put_skill(id_of(i), Skill { title: "A skill" }))
  }
}

fn add_exercises(edit state: State, count: Int) {
  for i in 0..count {
    state.revise(:put_exercise(id_of(i), exercise_of("loops", 40)))
  }
}

test "only a teacher changes the curriculum" {
  role = each(Role.all)
  expect is_allowed(role, state => add_skills(edit state, 1)) == (role is not :classroom)
  expect is_allowed(role, state => add_exercises(edit state, 1)) == (role is not :classroom)
  expect not is_allowed(:classroom, state => state.edits.insert(3, :delete_skill("loops")))
}

test "a revision never changes" {
  expect not is_allowed(:teacher, state => state.edits.remove(2))
  expect not is_allowed(:teacher, state => state.edits.put(1, :delete_skill("loops")))
}

test "every skill that an exercise uses exists" {
  expect not is_allowed(:teacher, state => state.record(:delete_skill("loops")))
  expect not is_allowed(
    :teacher,
    state => state.record(:put_exercise("walk", exercise_of("trees", 1))),
  )
}

test "there are at most 1,000 skills and 5,000 exercises" {
  expect is_allowed(:teacher, state => add_skills(edit state, 999))
  expect not is_allowed(:teacher, state => add_skills(edit state, 1_000))
  expect is_allowed(:teacher, state => add_exercises(edit state, 4_999))
  expect not is_allowed(:teacher, state => add_exercises(edit state, 5_000))
}

test "an attempt never changes, and only a teacher removes one" {
  expect is_allowed(:teacher, state => state.attempts.remove(("ann", "first")))
  expect not is_allowed(:classroom, state => state.attempts.remove(("ann", "first")))
  expect not is_allowed(:admin, state => state.attempts.put(("ann", "first"), attempt_with(1)))
}

fn add_attempts(edit state: State, learner: Id, count: Int) {
  for i in 0..count { state.attempts.insert((learner, "{i}"), attempt_with(0)) }
}

test "a learner has at most 20,000 attempts" {
  expect is_allowed(:classroom, state => add_attempts(edit state, "bo", 20_000))
  expect not is_allowed(:classroom, state => add_attempts(edit state, "ann", 20_000))
}

fn add_classes(edit state: State, count: Int) {
  for i in 0..count {
    state.classes.put(id_of(i), Class { title: "A class", learners: [] })
  }
}

test "only a teacher changes a class" {
  role = each(Role.all)
  expect is_allowed(role, state => add_classes(edit state, 1)) == (role is not :classroom)
  expect is_allowed(role, state => state.withdraw("ann")) == (role is not :classroom)
  expect is_allowed(role, state => state.classes.remove("red")) == (role is not :classroom)
}

test "there are at most 1,000 classes" {
  expect is_allowed(:teacher, state => add_classes(edit state, 999))
  expect not is_allowed(:teacher, state => add_classes(edit state, 1_000))
}

type Slot = Int where 0 <= it < 3
type Step = skill(Slot, Points) | delete(Slot) | exercise(Slot, Points)

test "each revision reads back as it was when it was the latest" (steps: List<Step>) {
  var state = State {}, seen: List<(Int, Curriculum?)> = []
  state.revise(:put_skill("loops", Skill { title: "Loops" }))
  for step in steps {
    state.revise(match step {
      :skill(slot, score) =>
        :put_skill(id_of(slot), Skill { title: "A skill", mastery_score: score })
      :delete(slot) => :delete_skill(id_of(slot))
      :exercise(slot, points) => :put_exercise(id_of(slot), exercise_of("loops", points))
    })

    seen.push((state.revision(), state.curriculum_at(state.revision())))
  }

  for (revision, expected) in seen { expect state.curriculum_at(revision) == expected }
}
