// The steps that the scenes in this folder share. A scene runs the real server on a simulated
// network, disk and clock.
//
// A step that's named for an HTTP method returns the reply, whatever it is. One whose name begins
// with `add` expects the server to accept it.
import json { Json }
import server/scenarios { Reply, TestClient, anonymous, as_user }
import /src/access { Role }
import /src/main

// A scene begins on this day, just after 09:00 UTC.
pub const today = "2027-03-01"

pub fn with_server(scene: fn()) {
  scenarios.run(main.main, settings: ["ADMIN_NAME=admin", "ADMIN_PASSWORD=admin password"], scene)
}

// Each account's password is its name, and then " password".
pub fn post_login(name: Str) -> Reply {
  anonymous().post("/login", "name={name}&password={name}+password", :form)
}

pub fn log_in(name: Str) -> TestClient { as_user(name).with_login(post_login(name)) }

pub fn post_account(admin: TestClient, name: Str, role: Role) -> Reply {
  body = json.object().put("name", name).put("password", "{name} password").put("role", role.name)
  admin.post("/accounts", body.finish())
}

pub fn add_account(name: Str, role: Role) -> TestClient {
  expect post_account(log_in("admin"), name, role).status() == 201
  log_in(name)
}

// Each title is its id with a capital, so that a reply which mixes the two up would show.
fn title_for(id: Str) -> Text { id[..1].upper_ascii() + id[1..] }

pub fn put_skill(client: TestClient, id: Str, needs: List<Text> = []) -> Reply {
  body = json.object().put("title", title_for(id)).put("prerequisites", needs)
  client.put("/skills/{id}", body.finish())
}

pub fn add_skill(teacher: TestClient, id: Str, needs: List<Text> = []) {
  expect put_skill(teacher, id, needs).status() == 200
}

pub fn put_exercise(
  client: TestClient,
  id: Str,
  skills: List<Text>,
  points: Int = 40,
  is_retired: Bool = false,
) -> Reply {
  used = Map.of(skills, skill => (skill, points))
  body = json.object().put("title", title_for(id)).put("skills", used)
  client.put("/exercises/{id}", body.put("is_retired", is_retired).finish())
}

// Each gives 40 points to each of the skills.
pub fn add_exercises(teacher: TestClient, ids: List<Text>, skills: List<Text>) {
  for id in ids { expect put_exercise(teacher, id, skills).status() == 200 }
}

pub fn retire(teacher: TestClient, id: Str, skill: Str) {
  expect put_exercise(teacher, id, [skill], is_retired: true).status() == 200
}

// Sorting needs loops. Each skill and each exercise makes a revision, so by default this makes 8.
pub fn add_curriculum(
  teacher: TestClient,
  on_loops: List<Text> = ["a", "b", "c", "d"],
  on_sorting: List<Text> = ["bubble", "merge"],
) {
  add_skill(teacher, "loops")
  add_skill(teacher, "sorting", needs: ["loops"])
  add_exercises(teacher, on_loops, ["loops"])
  add_exercises(teacher, on_sorting, ["sorting"])
}

// An attempt as it's sent. Its fields may have values that the server refuses.
pub data Sent is Json { exercise: Text, date: Text, passed: Bool, hints: Int }

pub fn passed(exercise: Str, date: Str = today, hints: Int = 0) -> Sent {
  Sent { exercise, date, passed: true, hints }
}

pub fn failed(exercise: Str, date: Str = today, hints: Int = 0) -> Sent {
  Sent { exercise, date, passed: false, hints }
}

pub fn post_attempt(client: TestClient, learner: Str, attempt: Sent) -> Reply {
  client.post("/learners/{learner}/attempts", json.encode(attempt))
}

pub fn add_attempt(client: TestClient, learner: Str, attempt: Sent) {
  expect post_attempt(client, learner, attempt).status() == 201
}

// What's none is left out of the query, so the server chooses it.
pub fn get_as_of(client: TestClient, path: Str, date: Str?, revision: Int? = none) -> Reply {
  var query = List<Text>()
  if date is some(given) { query.push("date={given}") }
  if revision is some(given) { query.push("revision={given}") }
  client.get(if query.is_empty() { path } else { "{path}?{query.join("&")}" })
}

// Returns the recommendation's kind and exercise, as in "new a".
pub fn next_of(client: TestClient, learner: Str, date: Str? = none, revision: Int? = none) -> Text {
  reply = get_as_of(client, "/learners/{learner}/next", date, revision)
  "{reply.text_at("kind")} {reply.text_at("exercise")}"
}

// Returns the skill's score and status, as in "80 mastered".
pub fn score_of(client: TestClient, learner: Str, skill: Str, date: Str) -> Text {
  reply = get_as_of(client, "/learners/{learner}/skills", date)
  "{reply.int_at("skills.{skill}.score")} {reply.text_at("skills.{skill}.status")}"
}

// The day that the scenes with a class ask about.
pub const class_day = "2027-01-06"

pub fn put_class(client: TestClient, id: Str, learners: List<Text>, title: Text? = none) -> Reply {
  class = json.object().put("title", title else title_for(id)).put("learners", learners)
  client.put("/classes/{id}", class.finish())
}

// Puts a class that has an assignment, and returns the reply.
pub fn assign(
  client: TestClient,
  id: Str,
  learners: List<Text>,
  exercise: Str,
  date: Str = class_day,
) -> Reply {
  assignment = json.object().put("exercise", exercise).put("date", date)
  class = json.object().put("title", title_for(id)).put("learners", learners)
  client.put("/classes/{id}", class.object("assignment", assignment).finish())
}

pub fn red_report(teacher: TestClient, date: Str = class_day, revision: Int? = none) -> Reply {
  get_as_of(teacher, "/classes/red/report", date, revision)
}

// Runs a scene as a teacher, at revision 8, with these learners in the class `red`.
pub fn with_class(learners: List<Text>, scene: fn(TestClient)) {
  with_server(() => {
    teacher = add_account("tess", :teacher)
    add_curriculum(teacher)
    expect put_class(teacher, "red", learners).status() == 200
    scene(teacher)
  })
}

// Ann has mastered loops. Bo has failed three times over two days, and Cy three times in one. Di
// has no attempts, and Ed has failed at sorting.
pub fn with_red_class(scene: fn(TestClient)) {
  with_class(["ed", "di", "cy", "bo", "ann"], teacher => {
    for id in ["a", "b"] { add_attempt(teacher, "ann", passed(id, "2027-01-05")) }
    add_attempt(teacher, "bo", failed("a", "2027-01-04"))
    for id in ["a", "b"] { add_attempt(teacher, "bo", failed(id, "2027-01-05")) }
    for _ in 0..3 { add_attempt(teacher, "cy", failed("a", "2027-01-05")) }
    add_attempt(teacher, "ed", failed("bubble", "2027-01-05"))
    scene(teacher)
  })
}
