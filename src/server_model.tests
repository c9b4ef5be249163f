// Sends drawn requests to the server that main.tests starts, and keeps a plain record of what it
// should hold. Its replies are compared with the slow models, for any learner, date and revision.
import json { Json }
import random { Rng }
import time { Date }
import server/scenarios { Reply, TestClient, kill, power_loss, start, wait }
import ./assessment
import ./class_model { Classroom, Gap, Group }
import ./classes { Assigned, Assignment }
import ./curriculum { Curriculum, Exercise, Id, Skill }
import ./evidence { Attempt, Hints }
import ./explanation
import ./model { Model, Standing }
import ./next_model
import ./recommendation { Kind }
import ./samples { day }
import ./schools { one_of }

// One name begins with another, so that a search by prefix would mix them up.
const learners: List<Id> = ["ann", "anna", "bo"]

const class_ids: List<Id> = ["blue", "red"]

// A scene begins on this day of `samples.day`.
const first_day = 59

data Row is Json { id: Text, exercise: Id, date: Date, passed: Bool, hints: Hints }

type School {
  teacher: TestClient,
  app: TestClient,
  today: Int = first_day,
  revisions: List<Curriculum> = [Curriculum {}],
  rows: Map<Id, List<Row>> = Map.of(learners, learner => (learner, List<Row>())),
  classes: Map<Id, ClassRow> = Map(),
}

fn School.latest(self) -> Curriculum { @revisions[@revisions.size - 1] }

// Whether every way down from this skill ends within so many steps, and only meets skills that
// exist.
fn ends_within(steps: Int, id: Id, skills: Map<Id, Skill>) -> Bool {
  steps > 0
    and skills.get(id) is some(skill)
    and skill.prerequisites.all(needed => ends_within(steps - 1, needed, skills))
}

fn is_sound(rules: Curriculum) -> Bool {
  rules.skills.all((id, _) => ends_within(rules.skills.size, id, rules.skills))
    and rules.exercises.all((_, exercise) => exercise.skills.all((id, _) => rules.skills.has(id)))
}

// The request has to be accepted if it leaves a sound curriculum, and refused otherwise.
fn School.expect_revision(edit self, reply: Reply, wanted: Curriculum) {
  expect reply.status() == if is_sound(wanted) { 200 } else { 409 }
  if not is_sound(wanted) { return }
  if wanted != @latest() { @revisions.push(wanted) }
  expect reply.int_at("revision") == @revisions.size - 1
}

fn School.put_skill(edit self, id: Id, skill: Skill) {
  var wanted = @latest()
  wanted.skills[id] = skill
  @expect_revision(@teacher.put("/skills/{id}", json.encode(skill)), wanted)
}

fn School.put_exercise(edit self, id: Id, exercise: Exercise) {
  var wanted = @latest()
  wanted.exercises[id] = exercise
  @expect_revision(@teacher.put("/exercises/{id}", json.encode(exercise)), wanted)
}

fn School.delete_skill(edit self, id: Id) {
  var wanted = @latest()
  reply = @teacher.delete("/skills/{id}")
  if wanted.skills.swap_remove(id) is none {
    expect reply.status() == 404
  } else {
    @expect_revision(reply, wanted)
  }
}

data NewAttempt is Json { exercise: Id, date: Date, passed: Bool, hints: Hints }

fn School.submit(edit self, learner: Id, attempt: Attempt) {
  Attempt { exercise, date, passed, hints } = attempt
  body = json.encode(NewAttempt { exercise, date, passed, hints })
  reply = @app.post("/learners/{learner}/attempts", body)
  is_valid = @latest().exercises.has(exercise) and date <= day(@today)
  expect reply.status() == if is_valid { 201 } else { 400 }
  if is_valid {
    @rows[learner].push(Row { id: reply.text_at("id"), exercise, date, passed, hints })
  }
}

// The attempt may be another learner's, and then nothing is removed.
fn School.remove_attempt(edit self, learner: Id, id: Str) {
  status = @teacher.delete("/learners/{learner}/attempts/{id}").status()
  expect status == if @rows[learner].any(row => row.id == id) { 204 } else { 404 }
  @rows[learner].retain(row => row.id != id)
}

data ClassRow is Json { id: Id, title: Text, learners: List<Id>, assignment: Assignment? }
data NewClass is Json { title: Text, learners: List<Id>, assignment: Assignment? }

// Each class's title is its id.
fn School.put_class(edit self, id: Id, members: List<Id>, assignment: Assignment?) {
  reply = @teacher.put("/classes/{id}", json.encode(NewClass {
    title: id,
    learners: members,
    assignment,
  }))

  if assignment is some(chosen) and not @latest().exercises.has(chosen.exercise) {
    expect reply.status() == 400
    return
  }

  @classes[id] = ClassRow { id, title: id, learners: members.sorted(), assignment }
  expect json.decode_strict<ClassRow>(reply.body) == @classes[id]
}

fn School.assigned_to(self, learner: Id, date: Date) -> List<Assigned> {
  @classes.keys().sorted().filter_map(id => {
    assignment = try @classes[id].assignment
    if assignment.date != date or not @classes[id].learners.has(learner) { return none }
    Assigned { exercise: assignment.exercise, class_title: id }
  })
}

fn School.delete_class(edit self, id: Id) {
  status = @teacher.delete("/classes/{id}").status()
  expect status == if @classes.swap_remove(id) is none { 404 } else { 204 }
}

fn School.take_a_step(edit self, edit rng: Rng) {
  skills = Set.of(@latest().skills.keys() + [schools.id("other")]).keys()
  (skill, learner) = (one_of(edit rng, skills), one_of(edit rng, learners))
  exercise = one_of(edit rng, @latest().exercises.keys() + [schools.id("another")])
  match rng.below(23) {
    0..=3 => @put_skill(skill, schools.draw_skill(edit rng, skill, skills))
    4..=5 => @delete_skill(one_of(edit rng, [skill, schools.id("other")]))
    6..=8 => @put_exercise(exercise, schools.draw_exercise(edit rng, exercise, skills))
    9..=13 =>
      @submit(learner, schools.draw_attempt(edit rng, exercise, @today + 1 - rng.below(9), 60))
    14..=15 => if rng.choice(@rows["ann"]) is some(row) { @remove_attempt(learner, row.id) }
    16 => {
      expect @teacher.delete("/learners/{learner}").status() == 204
      @rows[learner].clear()
      for id in @classes.keys() { @classes[id].learners.retain(other => other != learner) }
    }
    17 => {
      wait(24h)
      @today += 1
    }
    18..=19 => {
      assignment = Assignment { exercise, date: day(@today + one_of(edit rng, [-1, 0, 0, 1])) }
      members = rng.sample(learners, rng.below(4))
      @put_class(
        one_of(edit rng, class_ids),
        members,
        if rng.below(4) == 0 { none } else { assignment },
      )
    }
    20 => @delete_class(one_of(edit rng, class_ids))
    else => {
      if rng.below(2) == 0 { kill() } else { power_loss() }
      start([])
    }
  }
}

data AttemptsReply is Json { attempts: List<Row> }
data CurriculumReply is Json { revision: Int, skills: Map<Id, Skill>, exercises: Map<Id, Exercise> }
data SkillsReply is Json { date: Date, revision: Int, skills: Map<Id, Standing> }

data NextReply is Json {
  date: Date,
  revision: Int,
  kind: Kind,
  exercise: Id?,
  skills: List<Id>,
  explanation: Text,
}

fn School.attempts_of(self, learner: Id) -> List<Attempt> {
  @rows[learner].map(row => {
    Attempt { exercise: row.exercise, date: row.date, passed: row.passed, hints: row.hints }
  })
}

data ClassesReply is Json { classes: List<ClassRow> }
data LessonReply is Json { date: Date, revision: Int, groups: List<Group>, unplaced: List<Id> }

data ReportReply is Json {
  date: Date,
  revision: Int,
  learners: Map<Id, class_model.Row>,
  gaps: List<Gap>,
  not_ready: Map<Id, List<Id>>?,
}

// This goes by the server's own replies, and not by the models.
fn School.expect_all_accounted_for(self, report: ReportReply, assigned: Id, query: Str) {
  if @revisions[report.revision].exercises.get(assigned)?.is_retired != false { return }
  for learner, row in report.learners {
    lacking = report.not_ready?.get(learner) else []
    has_tried = @rows[learner].any(one => one.exercise == assigned and one.date == report.date)
    expect has_tried or row.next.kind is :assigned or not lacking.is_empty()

    own = json.decode<SkillsReply>(@app.get("/learners/{learner}/skills?{query}").body)
    expect lacking.all(skill => own.skills[skill].status is not :mastered)
  }
}

fn School.expect_class_replies(self, query: Str, date: Date, revision: Int) {
  expect json.decode_strict<ClassesReply>(@teacher.get("/classes").body).classes
    == @classes.keys().sorted().map(id => @classes[id])

  for id, row in @classes {
    attempts = Map.of(row.learners, learner => (learner, @attempts_of(learner)))
    assigned = Map.of(row.learners, learner => (learner, @assigned_to(learner, date)))
    class = Classroom { rules: @revisions[revision], attempts, assigned, date }
    report = json.decode_strict<ReportReply>(@teacher.get("/classes/{id}/report?{query}").body)
    var not_ready: Map<Id, List<Id>>? = none
    if row.assignment is some(own) and own.date == date {
      @expect_all_accounted_for(report, own.exercise, query)
      not_ready = class.not_ready(own.exercise)
    }

    expect report
      == ReportReply { date, revision, learners: class.rows(), gaps: class.gaps(), not_ready }
    expect report.not_ready?.keys() == not_ready?.keys()

    (groups, unplaced) = class.lesson(4)
    expect json.decode_strict<LessonReply>(@teacher.get("/classes/{id}/lesson?{query}").body)
      == LessonReply { date, revision, groups, unplaced }
  }
}

fn School.expect_replies(self, learner: Id, asked_date: Date?, asked_revision: Int?) {
  (date, revision) = (asked_date else day(@today), asked_revision else @revisions.size - 1)
  by_revision = if asked_revision is none { "" } else { "revision={revision}" }
  query = if asked_date is none { by_revision } else { "{by_revision}&date={date}" }

  rules = @revisions[revision]
  expect json.decode<CurriculumReply>(@app.get("/curriculum?{by_revision}").body)
    == CurriculumReply { revision, skills: rules.skills, exercises: rules.exercises }
  expect json.decode<AttemptsReply>(@app.get("/learners/{learner}/attempts").body).attempts
    == @rows[learner]

  attempts = @attempts_of(learner)
  scores = Model(rules, attempts, date)
  standings = Map.of(rules.skills.keys(), id => (id, scores.standing(id)))
  expect json.decode_strict<SkillsReply>(@app.get("/learners/{learner}/skills?{query}").body)
    == SkillsReply { date, revision, skills: standings }

  // The words have no model, so this only shows that they're about the right attempts and rules.
  (assessed, assigned) = (assessment.assess(rules, attempts, date), @assigned_to(learner, date))
  words = explanation.explain(recommendation.recommend(rules, assessed, assigned), rules, assessed)
  next_model.Choice { kind, exercise, skills, .. } = next_model.choose(scores, assigned)
  expect json.decode_strict<NextReply>(@app.get("/learners/{learner}/next?{query}").body)
    == NextReply { date, revision, kind, exercise, skills, explanation: words }

  @expect_class_replies(query, date, revision)
}

pub fn compare(seed: u64, teacher: TestClient, app: TestClient) {
  var school = School { teacher, app }, rng = random.new(seed)
  drawn = schools.draw_case(rng.next())
  for id, skill in drawn.rules.skills { school.put_skill(id, skill) }
  for id, exercise in drawn.rules.exercises { school.put_exercise(id, exercise) }
  for attempt in drawn.attempts { school.submit("ann", attempt) }
  school.put_class("red", learners, none)
  school.expect_replies("ann", drawn.today, none)

  // Red comes second by id, though it's assigned first.
  assigned_day = one_of(edit rng, [drawn.today, day(first_day)])
  for (id, members) in [(class_ids[1], learners), (class_ids[0], rng.sample(learners, 2))] {
    exercise = one_of(edit rng, drawn.rules.exercises.keys())
    school.put_class(id, members, Assignment { exercise, date: assigned_day })
  }

  school.expect_replies("ann", assigned_day, none)

  for _ in 0..23 {
    school.take_a_step(edit rng)
    date = one_of<Date?>(edit rng, [none, drawn.today, day(rng.below(100))])
    count = school.revisions.size
    revision = one_of<Int?>(edit rng, [none, rng.below(count), max(count - 1 - rng.below(4), 0)])
    school.expect_replies(one_of(edit rng, learners + [learners[0]]), date, revision)
  }
}
