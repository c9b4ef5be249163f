// Slow models of a class's report and lesson. They're written from README.md, on top of the models
// of the scores and the recommendation, and call none of the code that they model.
import json { Json }
import random
import time { Date }
import ./assessment
import ./classes { Assigned, Assignment }
import ./curriculum { Curriculum, Id }
import ./evidence { Attempt }
import ./lesson { GroupCount }
import ./model { Model }
import ./next_model { Choice }
import ./recommendation { Kind }
import ./report
import ./samples { day, failed, passed }
import ./schools { one_of }

// `attempts` has those of each learner in the class, and `assigned` has what any of their classes
// has assigned for the date.
pub data Classroom {
  rules: Curriculum,
  attempts: Map<Id, List<Attempt>>,
  assigned: Map<Id, List<Assigned>>,
  date: Date,
}

fn Classroom.counted(self, learner: Id) -> List<Attempt> {
  @attempts[learner].filter(one => {
    one.date <= @date
      and @rules.exercises.get(one.exercise) is some(exercise)
      and (one.passed or not exercise.is_retired)
  })
}

fn Classroom.scores(self, learner: Id) -> Model { Model(@rules, @attempts[learner], @date) }

fn Classroom.struggles(self, learner: Id, skill: Id) -> Bool {
  @scores(learner).standing(skill).status is :struggling
}

fn Classroom.is_stuck(self, learner: Id, skill: Id) -> Bool {
  var failures = List<Bool>()  // For each that counts, this has whether it was a pass.
  for id, exercise in @rules.exercises {
    if exercise.is_retired or not exercise.skills.has(skill) { continue }
    var open = List<Bool>()
    for on in @date.day_number() - 13..=@date.day_number() {
      tries = @counted(learner).filter(one => one.exercise == id and one.date.day_number() == on)
      hints = tries.map(one => Int(one.hints)).max() else continue
      has_passed = tries.any(one => one.passed)
      if has_passed and hints * @rules.skills[skill].hint_cost_percent < 100 {
        open.clear()
      } else {
        open.push(has_passed)
      }
    }

    failures += open
  }

  status = @scores(learner).standing(skill).status
  failures.size >= 3
    and if failures.has(true) { status is not :mastered } else { status is :struggling }
}

// These have the fields that the report shows.
pub data Next is Json { kind: Kind, exercise: Id?, skills: List<Id> }
pub data Row is Json { mastered: Int, last_attempt: Date?, next: Next, stuck: List<Id> }
pub data Gap is Json { skill: Id, struggling: List<Id>, stuck: List<Id> }

pub fn Classroom.rows(self) -> Map<Id, Row> {
  skills = @rules.skills.keys().sorted()
  Map.of(@attempts.keys(), learner => {
    scores = @scores(learner)
    choice = next_model.choose(scores, @assigned[learner])
    (
      learner,
      Row {
        mastered: skills.count(skill => scores.standing(skill).status is :mastered),
        last_attempt: @counted(learner).max_by(one => one.date)?.date,
        next: Next { kind: choice.kind, exercise: choice.exercise, skills: choice.skills },
        stuck: skills.filter(skill => @is_stuck(learner, skill)),
      },
    )
  })
}

pub fn Classroom.gaps(self) -> List<Gap> {
  var found = List<Gap>()
  for skill in @rules.skills.keys().sorted() {
    struggling = @attempts.keys().sorted().filter(learner => @struggles(learner, skill))
    stuck = @attempts.keys().sorted().filter(learner => @is_stuck(learner, skill))
    if not (struggling + stuck).is_empty() { found.push(Gap { skill, struggling, stuck }) }
  }

  // Each sort is stable.
  found.sorted_by(gap => -gap.struggling.size).sorted_by(gap => -gap.stuck.size)
}

fn Classroom.builds_on(self, skill: Id, other: Id) -> Bool {
  @rules.skills[skill].prerequisites.any(needed => needed == other or @builds_on(needed, other))
}

// `assigned` is the exercise that the class itself has for the date.
pub fn Classroom.not_ready(self, assigned: Id) -> Map<Id, List<Id>>? {
  exercise = try @rules.exercises.get(assigned)
  if exercise.is_retired { return none }
  var found = Map<Id, List<Id>>()
  for learner in @attempts.keys().sorted() {
    lacking = @rules.skills.keys().sorted().filter(skill => {
      exercise.skills.any((used, _) => @builds_on(used, skill))
        and @scores(learner).standing(skill).status is not :mastered
    })

    if not lacking.is_empty() { found[learner] = lacking }
  }

  found
}

fn is_ready_for(skill: Id, scores: Model) -> Bool {
  scores.rules.skills[skill].prerequisites.all(needed => {
    scores.standing(needed).status is :mastered and is_ready_for(needed, scores)
  })
}

fn suits(id: Id, choice: Choice, scores: Model) -> Bool {
  if choice.exercise == id { return true }
  exercise = scores.rules.exercises[id]
  choice.kind is :new | :review
    and exercise.skills.has(choice.skills[0])
    and not exercise.is_retired
    and exercise.skills.all((skill, _) => is_ready_for(skill, scores))
    and scores.results.all(last => last.id != id or (not last.passed and last.age > 0))
}

pub data Group is Json { exercise: Id, learners: List<Id> }

// Returns the groups, and the learners who are unplaced.
pub fn Classroom.lesson(self, max_groups: Int) -> (List<Group>, List<Id>) {
  var groups = List<Group>(), rest = @attempts.keys().sorted()
  scores = Map.of(rest, learner => (learner, @scores(learner)))
  choices =
    Map.of(rest, learner => (learner, next_model.choose(scores[learner], @assigned[learner])))
  for _ in 0..max_groups {
    var best: Group? = none, most = (0, 0)
    for exercise in @rules.exercises.keys().sorted() {
      learners = rest.filter(learner => suits(exercise, choices[learner], scores[learner]))
      votes = (learners.size, rest.count(learner => choices[learner].exercise == exercise))
      if votes > most { (best, most) = (Group { exercise, learners }, votes) }
    }

    group = best else break
    rest.retain(learner => not group.learners.has(learner))
    groups.push(group)
  }

  (groups, rest)
}

// Some attempts are after the date, and some are at an exercise that the rules don't have.
fn draw_classroom(seed: u64) -> Classroom {
  var rng = random.new(seed), attempts = Map<Id, List<Attempt>>()
  rules = schools.draw_case(rng.next()).rules
  ids = rules.exercises.keys() + [schools.id("later")]
  for i in 0..rng.below(16) {
    (days, pass_percent) = (one_of(edit rng, [1, 5, 17]), one_of(edit rng, [20, 60, 90]))
    var history = List<Attempt>()
    for _ in 0..rng.below(30) {
      (exercise, on) = (one_of(edit rng, ids), rng.between(20 - days, 21))
      history.push(schools.draw_attempt(edit rng, exercise, on, pass_percent))
    }

    attempts[schools.id("learner-{i.zero_pad(2)}")] = history
  }

  // In half of the classes, some learners have some of a few assignments.
  on_offer = if rng.below(2) == 0 {
    List<Assigned>()
  } else {
    schools.draw_assigned(rng.next(), rules)
  }

  assigned = Map.of(attempts.keys(), id => (id, on_offer.filter(_ => rng.below(2) == 0)))
  Classroom { rules, attempts, assigned, date: day(20) }
}

fn Classroom.real_progress(self) -> Map<Id, report.Progress> {
  Map.of(@attempts.keys(), id => (id, report.progress(@rules, @attempts[id], @assigned[id], @date)))
}

test "the report agrees with the model" (seed: u64) {
  class = draw_classroom(seed)
  progress = class.real_progress()
  expect json.decode_strict<Map<Id, Row>>(json.encode(report.rows(progress))) == class.rows()
  expect json.encode(report.gaps(progress)) == json.encode(class.gaps())
  for exercise in class.rules.exercises.keys() + [schools.id("later")] {
    found =
      report.not_ready(progress, Assignment { exercise, date: class.date }, class.rules, class.date)
    expect found?.entry_list() == class.not_ready(exercise)?.entry_list()
  }
}

fn Classroom.real_lesson(self, max_groups: GroupCount) -> lesson.Lesson {
  pupils = @attempts.map((id, attempts) => {
    lesson.pupil(id, @rules, assessment.assess(@rules, attempts, @date), @assigned[id])
  })

  lesson.plan(pupils, max_groups)
}

test "the lesson agrees with the model" (seed: u64, max_groups: GroupCount) {
  class = draw_classroom(seed)
  (found, (groups, unplaced)) = (class.real_lesson(max_groups), class.lesson(max_groups))
  expect json.encode(found.groups) == json.encode(groups) and found.unplaced == unplaced
}

test "sending attempts again, or in another order, changes no report or lesson" (seed: u64) {
  class = draw_classroom(seed)
  var resent = copy class, rng = random.new(seed)
  for learner, attempts in class.attempts {
    resent.attempts[learner] += attempts.filter(_ => rng.below(2) == 0)
    rng.shuffle(edit resent.attempts[learner])
  }

  expect resent.real_progress() == class.real_progress()
    and resent.real_lesson(4) == class.real_lesson(4)
}

// This goes by the scores, and doesn't ask how failures are counted.
test "three days of earning nothing are shown in each unmastered skill's gap" (seed: u64) {
  var class = draw_classroom(seed), rng = random.new(seed)
  id = one_of(edit rng, class.rules.exercises.keys())
  class.rules.exercises[id].is_retired = false
  for learner in class.attempts.keys() {
    for on in [20] + rng.sample([7, 8, 13, 18, 19], 2) {
      if rng.below(2) == 0 { class.attempts[learner].push(failed(id, on)) }
      class.attempts[learner].push(passed(id, on, hints: one_of<evidence.Hints>(edit rng, [
        4, 1_000,
      ])))
    }

    class.attempts[learner].retain(one => one.exercise != id or one.hints >= 4 or not one.passed)
  }

  gaps = report.gaps(class.real_progress())
  for skill, _ in class.rules.exercises[id].skills {
    if class.rules.skills[skill].hint_cost_percent == 0 { continue }
    unmastered = class.attempts.keys().filter(learner => {
      class.scores(learner).standing(skill).status is not :mastered
    })

    expect (gaps.first_where(gap => gap.skill == skill)?.stuck else []) == unmastered
  }
}

// Without this, a change to the drawing could leave the tests above comparing only dull cases.
test "the drawn classes have stuck learners, several gaps, and lessons that take some choosing" {
  var seen = Map<Text, Int>()
  for seed in 0..300 {
    class = draw_classroom(u64(seed))
    (progress, found) = (class.real_progress(), class.real_lesson(4))
    if progress.any((_, one) => 0 < one.row.stuck.size < one.struggling.size) {
      seen.increment("stuck")
    }

    if progress.any((_, one) => one.row.stuck.any(id => not one.struggling.has(id))) {
      seen.increment("only stuck")
    }

    if 0 < progress.count((_, one) => one.row.next.kind is :assigned) < progress.size {
      seen.increment("assigned")
    }

    if report.gaps(progress).size >= 3 { seen.increment("gaps") }
    if found.groups.size == 4 and not found.unplaced.is_empty() { seen.increment("full") }
    if found.groups.any(
      group => group.learners.any(id => progress[id].row.next.exercise != group.exercise)
    ) {
      seen.increment("moved")
    }
  }

  expect seen.size == 6 and seen.all((_, count) => count >= 10)
}

fn stuck_on(attempts: [Attempt], on: Int) -> List<Id> {
  report.progress(samples.school(), attempts, [], day(on)).row.stuck
}

test "a pass cancels only its own exercise's failures, up to its day" {
  three = [failed("count", 1), failed("count", 2), failed("count", 3)]

  // Variables is blamed too, but the exercise doesn't use it.
  expect stuck_on(three, 3) == ["loops"]
  expect stuck_on(three + [passed("count", 0)], 3) == ["loops"]
  expect stuck_on(three + [passed("count", 4)], 3) == ["loops"]
  expect stuck_on(three + [passed("sum", 3)], 3) == ["loops"]
  expect stuck_on(three + [passed("count", 1, hints: 3)], 3).is_empty()
  expect stuck_on(three + [passed("count", 1, hints: 4)], 3) == ["loops"]
}

test "what hints cost goes by each skill's percent, and not by its rounded credit" {
  var rules = samples.school()
  rules.skills["sorting"].hint_cost_percent = 50
  rules.exercises["bubble"].skills["loops"] = 1
  three = List.filled_by(3, on => passed("bubble", on, hints: 2))
  expect report.progress(rules, three, [], day(2)).row.stuck == ["sorting"]
}
