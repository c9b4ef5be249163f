// These tests run the real server on a simulated network, disk and clock.
import json { Json }
import tasks
import time
import server/access_test { Customer }
import server/request_search
import server/scenarios {
  Reply, TestClient, anonymous, checkpoint, count_files_containing, kill, move_clock, start,
  start_command, wait,
}
import ./scenes/steps {
  add_account, add_curriculum, add_exercises, add_skill, log_in, retire, with_server,
}
import ./server_model

// A scene begins on this day, just after 09:00 UTC.
const today = "2027-03-01"

fn submit(
  client: TestClient,
  exercise: Str,
  passed: Bool,
  date: Str = today,
  hints: Int = 0,
) -> Reply {
  body = json.object()
    .put("exercise", exercise)
    .put("date", date)
    .put("passed", passed)
    .put("hints", hints)
  client.post("/learners/ann/attempts", body.finish())
}

test "an attempt needs a known exercise, and a date that has begun somewhere" with scenarios {
  with_server(() => {
    add_curriculum(log_in("admin"), on_loops: ["count", "sum"])
    app = add_account("app", :classroom)
    expect submit(anonymous(), "count", true).status() == 401
    expect submit(app, "walk", true).text_at("error") == "unknown_exercise"
    expect submit(app, "count", true, "2027-02-29").status() == 400
    expect submit(app, "count", true, hints: -1).status() == 400
    expect submit(app, "count", true, "2027-03-02").text_at("error") == "future_date"
    expect app.get("/learners/ann/attempts").int_at("attempts.size") == 0

    wait(1h)
    expect submit(app, "count", true, "2027-03-02").status() == 201
  })
}

test "attempts are listed in pages, and only a teacher removes them" with scenarios {
  with_server(() => {
    (teacher, app) = (add_account("tess", :teacher), add_account("app", :classroom))
    add_curriculum(teacher, on_loops: ["count", "sum"])
    ids = ["count", "sum", "bubble"].map(exercise => submit(app, exercise, true).text_at("id"))
    other = `{"exercise":"sum","date":"2027-01-01","passed":false}`
    expect app.post("/learners/anna/attempts", other).status() == 201

    first = app.get("/learners/ann/attempts?limit=2")
    rest = app.get("/learners/ann/attempts?from={first.text_at("next")}")
    expect first.text_at("attempts.1.exercise") == "sum" and rest.text_at("attempts.0.id") == ids[2]
    expect rest.int_at("attempts.size") == 1

    expect app.delete("/learners/ann/attempts/{ids[0]}").status() == 403
    expect teacher.delete("/learners/anna/attempts/{ids[0]}").status() == 404
    expect teacher.delete("/learners/ann/attempts/{ids[0]}").status() == 204
    expect app.get("/learners/ann/attempts").int_at("attempts.size") == 2

    expect app.delete("/learners/ann").status() == 403
    expect teacher.delete("/learners/ann").status() == 204
    expect app.get("/learners/ann/attempts").int_at("attempts.size") == 0
    expect app.get("/learners/anna/attempts").int_at("attempts.size") == 1
  })
}

data Sent is Json { exercise: Text, date: Text, passed: Bool, hints: Int }
data Listed is Json { attempts: List<Sent> }

fn send(client: TestClient, attempt: Sent) -> Reply {
  submit(client, attempt.exercise, attempt.passed, attempt.date, attempt.hints)
}

// No two of these have the same exercise, date or hints, so a mix-up would show.
const varied: List<Sent> = [
  Sent { exercise: "count", date: today, passed: true, hints: 1 },
  Sent { exercise: "sum", date: "2026-12-31", passed: true, hints: 2 },
  Sent { exercise: "bubble", date: "0001-01-01", passed: false, hints: 1_000 },
]

test "an attempt's hints are kept, listed and counted" with scenarios {
  with_server(() => {
    add_curriculum(log_in("admin"), on_loops: ["count", "sum"])
    app = add_account("app", :classroom)
    for attempt in varied { expect json.decode<Sent>(send(app, attempt).body) == attempt }
    expect submit(app, "count", true, hints: 1_001).status() == 400

    kill()
    start([])
    expect json.decode<Listed>(app.get("/learners/ann/attempts").body).attempts == varied

    // One hint leaves 30 of 40 points. Two leave 20, which have halved in 60 days.
    expect app.get("/learners/ann/skills").int_at("skills.loops.credit") == 30 + 10

    // Hints that aren't sent are none, and passing again that day doesn't hide the earlier ones.
    again = `{"exercise":"count","date":"2027-03-01","passed":true}`
    expect app.post("/learners/ann/attempts", again).int_at("hints") == 0
    expect app.get("/learners/ann/skills").int_at("skills.loops.credit") == 30 + 10
  })
}

fn send_with_key(client: TestClient, i: Int) -> Reply {
  send(client.with_header("idempotency-key", "key-{i}"), varied[i])
}

// This runs many times, each with a different crash, power loss or disk fault inside `simulate`.
test "whatever fails, an acknowledged attempt is kept as it was sent, and a retry saves it once"
    with scenarios {
  with_server(() => {
    admin = log_in("admin")
    add_curriculum(admin, on_loops: ["count", "sum"])
    replies = simulate(() => tasks.map_index(varied.size, i => send_with_key(admin, i)))

    // A reply has the attempt's id and fields, just as the list does.
    saved = admin.get("/learners/ann/attempts").body
    expect json.decode<Listed>(saved).attempts.all(attempt => varied.has(attempt))
    for i, reply in replies {
      if reply.end is :status(201) {
        expect json.decode<Sent>(reply.body) == varied[i] and saved.contains(reply.body)
      }
    }

    retries = tasks.map_index(varied.size, i => send_with_key(admin, i))
    expect retries.all(reply => reply.status() == 201)
    listed = admin.get("/learners/ann/attempts").body
    expect retries.all(reply => listed.contains(reply.body))
    expect json.decode<Listed>(listed).attempts.sorted_by(attempt => attempt.hints) == varied
  })
}

test "scores replay the same after a crash, later attempts and a change of the rules"
    with scenarios {
  with_server(() => {
    admin = log_in("admin")
    add_curriculum(admin, on_loops: ["count", "sum"])
    for exercise in ["count", "sum"] {
      expect submit(admin, exercise, true, "2027-02-20").status() == 201
    }

    replay = "/learners/ann/skills?date=2027-02-26&revision=6"
    first = admin.get(replay)
    expect first.int_at("skills.loops.score") == 76
      and first.text_at("skills.loops.status") == "mastered"
    expect admin.get("/learners/ann/skills?date=2027-02-26").body == first.body
    expect admin.get("/learners/anna/skills").text_at("skills.loops.status") == "not_started"

    expect submit(admin, "count", true).status() == 201
    expect admin.put("/skills/loops", `{"title":"Loops","half_life_days":9}`).status() == 200
    kill()
    start([])
    expect admin.get(replay).body == first.body

    latest = admin.get("/learners/ann/skills")
    expect latest.text_at("date") == today and latest.int_at("revision") == 7
    expect latest.int_at("skills.loops.score") == 60
    expect admin.get("/learners/ann/skills?revision=8").status() == 404
    expect admin.get("/learners/ann/skills?date=tomorrow").status() == 400
  })
}

// Returns the kind and the exercise, as in "new count".
fn next_for_ann(client: TestClient) -> Text {
  reply = client.get("/learners/ann/next")
  "{reply.text_at("kind")} {reply.text_at("exercise")}"
}

test "a learner is led from loops to sorting, and back when loops fade" with scenarios {
  with_server(() => {
    app = add_account("app", :classroom)
    empty = app.get("/learners/ann/next")
    expect empty.text_at("kind") == "nothing" and empty.json_at("exercise") == "null"
    expect empty.text_at("explanation") == "There are no skills yet."

    add_curriculum(log_in("admin"), on_loops: ["count", "sum"])
    for exercise in ["count", "sum"] {
      expect next_for_ann(app) == "new {exercise}"
      expect submit(app, exercise, true).status() == 201
    }

    expect next_for_ann(app) == "new bubble"
    later = app.get("/learners/ann/next?date=2027-04-01")
    expect later.text_at("kind") == "review" and later.json_at("skills") == `["loops"]`
  })
}

test "a learner who fails at sorting is checked on loops" with scenarios {
  with_server(() => {
    admin = log_in("admin")
    add_curriculum(admin, on_loops: ["count", "sum"])
    for id in ["count", "sum"] { expect submit(admin, id, true, "2027-02-25").status() == 201 }
    expect submit(admin, "bubble", false).status() == 201
    expect admin.get("/learners/ann/skills").json_at("skills.loops")
      == `{"score":73,"status":"mastered","credit":78,"blame":5,"exercises":2}`
    expect next_for_ann(admin) == "diagnostic count"

    expect submit(admin, "count", true).status() == 201
    expect admin.get("/learners/ann/skills").int_at("skills.sorting.blame") == 40
    expect next_for_ann(admin) == "review merge"
  })
}

test "a recommendation can be replayed under an earlier revision" with scenarios {
  with_server(() => {
    admin = log_in("admin")
    add_curriculum(admin, on_loops: ["count", "sum"])
    for id in ["count", "sum"] { expect submit(admin, id, true).status() == 201 }
    first = admin.get("/learners/ann/next")
    expect first.text_at("exercise") == "bubble" and first.int_at("revision") == 6

    expect admin.put("/skills/loops", `{"title":"Loops","mastery_exercises":3}`).status() == 200
    expect admin.get("/learners/ann/next").text_at("kind") == "nothing"
    expect admin.get("/learners/ann/next?revision=6").body == first.body

    // "sum" came in revision 4, so before that Ann's pass of it is ignored.
    expect admin.get("/learners/ann/next?revision=3").json_at("skills") == `["loops"]`
    expect admin.get("/learners/ann/next?revision=8").status() == 404
  })
}

const drill_day = "2027-01-04"

fn ask_on_drill_day(client: TestClient, route: Str, revision: Int?) -> Reply {
  by_revision = if revision is some(number) { "&revision={number}" } else { "" }
  client.get("/learners/ann/{route}?date={drill_day}{by_revision}")
}

fn drill_standing(client: TestClient, skill: Str, revision: Int? = none) -> Text {
  ask_on_drill_day(client, "skills", revision).json_at("skills.{skill}")
}

fn drill_next(client: TestClient, revision: Int? = none) -> Text {
  reply = ask_on_drill_day(client, "next", revision)
  "{reply.text_at("kind")} {reply.text_at("exercise")}"
}

test "a failure only counts under the revisions in which its exercise isn't retired"
    with scenarios {
  with_server(() => {
    admin = log_in("admin")
    add_curriculum(admin, on_loops: ["a", "b", "c"], on_sorting: ["bubble"])
    for id in ["a", "b", "c"] {
      expect submit(admin, id, id != "c", drill_day).status() == 201
    }

    retire(admin, "c", "loops")
    expect drill_standing(admin, "loops")
      == `{"score":80,"status":"mastered","credit":80,"blame":0,"exercises":2}`
    expect drill_next(admin) == "new bubble"
    expect admin.get("/learners/ann/attempts").int_at("attempts.size") == 3

    held_back = `{"score":40,"status":"struggling","credit":80,"blame":40,"exercises":2}`
    expect drill_standing(admin, "loops", 6) == held_back and drill_next(admin, 6) == "review c"

    add_exercises(admin, ["c"], ["loops"])
    expect drill_standing(admin, "loops") == held_back and drill_next(admin) == "review c"
  })
}

test "an earlier pass is a retired exercise's last result again" with scenarios {
  with_server(() => {
    admin = log_in("admin")
    add_curriculum(admin, on_loops: ["a", "b", "c"], on_sorting: ["bubble"])
    retire(admin, "c", "loops")
    for id in ["a", "c"] { expect submit(admin, id, true, "2027-01-01").status() == 201 }
    expect submit(admin, "c", false, drill_day).status() == 201
    expect drill_standing(admin, "loops", 7)
      == `{"score":78,"status":"mastered","credit":78,"blame":0,"exercises":2}`
    expect drill_standing(admin, "loops", 6)
      == `{"score":0,"status":"struggling","credit":39,"blame":40,"exercises":1}`
  })
}

test "the hints of a failure at a retired exercise don't count against that day's pass"
    with scenarios {
  with_server(() => {
    admin = log_in("admin")
    add_curriculum(admin, on_loops: ["a", "b", "c"], on_sorting: ["bubble"])
    expect submit(admin, "c", false, drill_day, hints: 2).status() == 201
    expect submit(admin, "c", true, drill_day).status() == 201
    retire(admin, "c", "loops")
    expect drill_standing(admin, "loops", 7)
      == `{"score":40,"status":"learning","credit":40,"blame":0,"exercises":1}`
    expect drill_standing(admin, "loops", 6)
      == `{"score":20,"status":"learning","credit":20,"blame":0,"exercises":1}`
  })
}

test "a failure at a retired exercise starts no skill, and gets no diagnostic" with scenarios {
  with_server(() => {
    admin = log_in("admin")
    add_curriculum(admin, on_loops: ["a", "b", "c"], on_sorting: ["bubble"])
    retire(admin, "c", "loops")
    expect submit(admin, "bubble", false, drill_day).status() == 201
    expect drill_next(admin) == "diagnostic a"

    retire(admin, "bubble", "sorting")
    expect drill_next(admin) == "new a"
    for skill in ["loops", "sorting"] {
      expect drill_standing(admin, skill)
        == `{"score":0,"status":"not_started","credit":0,"blame":0,"exercises":0}`
    }
  })
}

fn set_clock(to: Moment) { move_clock(to - Moment.from_ms(checkpoint().at)) }

fn moment(text: Str) -> Moment { time.parse(text) else panic("that's a time") }

// Returns the date that both replies show when none is asked for.
fn shown_date(client: TestClient) -> Text {
  date = client.get("/learners/ann/skills").text_at("date")
  expect client.get("/learners/ann/next").text_at("date") == date
  date
}

test "today is the date in the school's time zone, with its summer time" with scenarios {
  with_server(() => {
    start(["TIME_ZONE=Australia/Sydney"])
    set_clock(moment("2026-07-06T13:30:00Z"))
    expect shown_date(log_in("admin")) == "2026-07-06"

    set_clock(moment("2027-01-06T13:30:00Z"))
    admin = log_in("admin")
    add_curriculum(admin, on_loops: ["count", "sum"])
    expect shown_date(admin) == "2027-01-07" and next_for_ann(admin) == "new count"
    expect submit(admin, "count", true, "2027-01-07").status() == 201
    expect admin.get("/learners/ann/skills").int_at("skills.loops.score") == 40
    expect next_for_ann(admin) == "new sum"

    start(["TIME_ZONE=America/Los_Angeles"])
    set_clock(moment("2027-01-07T02:00:00Z"))
    expect shown_date(admin) == "2027-01-06"
  })
}

// How many minutes each school's clocks are ahead of UTC. The last one has no setting.
table School  | zone: Str             | in_january: Int | in_july: Int {
  kiritimati  | "Pacific/Kiritimati"  | 840             | 840
  sydney      | "Australia/Sydney"    | 660             | 600
  kathmandu   | "Asia/Kathmandu"      | 345             | 345
  london      | "Europe/London"       | 0               | 60
  los_angeles | "America/Los_Angeles" | -480            | -420
  pago_pago   | "Pacific/Pago_Pago"   | -660            | -660
  utc         | ""                    | 0               | 0
}

type MinuteOfDay = Int where 0 <= it < 1_440

// Sets the school's clocks to this minute of the date, and passes an exercise.
fn expect_school_day(date: Str, minute: MinuteOfDay, minutes_ahead: Int, exercise: Str) {
  now = moment("{date}T00:00:00Z") + 1m * (minute - minutes_ahead)
  set_clock(now)
  admin = log_in("admin")
  expect next_for_ann(admin) == "new {exercise}"
  expect submit(admin, exercise, true, date).status() == 201
  expect shown_date(admin) == date
  expect put_class(admin, "red", "Red", ["ann"]).status() == 200
  for path in [
    "/learners/ann/skills",
    "/learners/ann/next",
    "/classes/red/report",
    "/classes/red/lesson",
  ] {
    expect admin.get(path).body == admin.get("{path}?date={date}").body
    expect admin.get("{path}?date={today}").text_at("date") == today
  }

  // Wherever the school is, an attempt is accepted once its date has begun in Kiritimati.
  for (hours, status) in [(14, 201), (38, 400)] {
    body = json.object()
      .put("exercise", exercise)
      .put("date", time.date(now + 1h * hours))
      .put("passed", true)
    expect admin.post("/learners/bo/attempts", body.finish()).status() == status
  }
}

test "in any school, at any time of its day, today's pass counts at once" (
  school: School,
  minute: MinuteOfDay,
) with scenarios {
  with_server(() => {
    if school is not :utc { start(["TIME_ZONE={school.zone}"]) }
    add_curriculum(log_in("admin"), on_loops: ["count", "sum"])

    // The clocks change while the server runs.
    expect_school_day("2027-07-15", minute, school.in_july, "count")
    expect_school_day("2028-01-15", minute, school.in_january, "sum")
  })
}

test "an unknown time zone stops the start, before the data is touched" with scenarios {
  name = each("Sydney", "Australia", "AEST-10", "../etc/localtime")
  scenarios.run(main, autostart: false, () => {
    refused = start_command("TIME_ZONE={name} ADMIN_NAME=first ADMIN_PASSWORD='first password'")
    expect refused.wait_for_exit(10s) == 2 and refused.stderr().contains("TIME_ZONE")
    expect count_files_containing("") == 0

    start([])
    expect count_files_containing("") > 0
  })
}

fn put_class(teacher: TestClient, id: Str, title: Str, learners: List<Text>) -> Reply {
  teacher.put("/classes/{id}", json.object().put("title", title).put("learners", learners).finish())
}

fn submit_for(
  client: TestClient,
  learner: Str,
  exercise: Str,
  passed: Bool,
  date: Str,
  hints: Int = 0,
) {
  body = json.encode(Sent { exercise, date, passed, hints })
  expect client.post("/learners/{learner}/attempts", body).status() == 201
}

// Runs a scene as a teacher, at revision 8, with these learners in the class `red`.
fn with_class(learners: List<Text>, scene: fn(TestClient)) {
  with_server(() => {
    teacher = add_account("tess", :teacher)
    add_curriculum(teacher)
    expect put_class(teacher, "red", "Red", learners).status() == 200
    scene(teacher)
  })
}

fn with_red_class(scene: fn(TestClient)) {
  with_class(["ed", "di", "cy", "bo", "ann"], teacher => {
    for id in ["a", "b"] { submit_for(teacher, "ann", id, true, "2027-01-05") }
    submit_for(teacher, "bo", "a", false, "2027-01-04")
    for id in ["a", "b"] { submit_for(teacher, "bo", id, false, "2027-01-05") }
    for _ in 0..3 { submit_for(teacher, "cy", "a", false, "2027-01-05") }
    submit_for(teacher, "ed", "bubble", false, "2027-01-05")
    scene(teacher)
  })
}

test "classes outlast a restart, lose a deleted learner, and change nobody's scores"
    with scenarios {
  with_red_class(teacher => {
    scores = teacher.get("/learners/ann/skills").body
    expect put_class(teacher, "blue", "Blue", ["zed", "bo"]).body
      == `{"id":"blue","title":"Blue","learners":["bo","zed"]}`
    expect teacher.get("/curriculum").int_at("revision") == 8

    expect teacher.delete("/learners/bo").status() == 204
    kill()
    start([])
    expect teacher.get("/classes").body
      == `{"classes":[{"id":"blue","title":"Blue","learners":["zed"]},`
        + `{"id":"red","title":"Red","learners":["ann","cy","di","ed"]}]}`

    expect teacher.delete("/classes/red").status() == 204
    expect teacher.delete("/classes/red").status() == 404
    for route in ["report", "lesson"] { expect teacher.get("/classes/red/{route}").status() == 404 }
    expect teacher.get("/learners/ann/skills").body == scores

    expect put_class(teacher, "blue", "Navy", ["cy"]).status() == 200
    expect teacher.get("/classes").body
      == `{"classes":[{"id":"blue","title":"Navy","learners":["cy"]}]}`
  })
}

test "a class has a title, and up to 100 different learners" with scenarios {
  with_red_class(teacher => {
    (before, crowd) = (teacher.get("/classes").body, List.filled_by(101, i => "learner-{i}"))
    expect put_class(teacher, "red", "Red", ["ann", "bo", "ann"]).status() == 400
    expect put_class(teacher, "red", "Red", crowd).status() == 400
    expect put_class(teacher, "red", "Red", ["Ann"]).status() == 400
    expect put_class(teacher, "red", " ", ["ann"]).status() == 400
    for body in [`{"title":"Red"}`, `{"title":"Red","learners":null}`, `{"learners":[]}`] {
      expect teacher.put("/classes/red", body).status() == 400
    }

    expect teacher.get("/classes").body == before
    expect put_class(teacher, "red", "Red", crowd[1..]).int_at("learners.size") == 100
    expect put_class(teacher, "red", "Red", []).int_at("learners.size") == 0
    expect teacher.get("/classes/red/report").body
      == `{"date":"2027-03-01","revision":8,"learners":{},"gaps":[]}`
    expect teacher.get("/classes/red/lesson").body
      == `{"date":"2027-03-01","revision":8,"groups":[],"unplaced":[]}`
  })
}

test "classes are for teachers and admins" with scenarios {
  with_red_class(_ => {
    app = add_account("app", :classroom)
    for (client, status) in [(anonymous(), 401), (app, 403), (log_in("admin"), 200)] {
      expect client.get("/classes").status() == status
      expect client.get("/classes/red/report").status() == status
      expect client.get("/classes/red/lesson").status() == status
      expect put_class(client, "red", "Red", []).status() == status
      expect client.delete("/classes/red").status() == if status == 200 { 204 } else { status }
    }
  })
}

test "two learners who are deleted at the same time both leave their class" with scenarios {
  with_red_class(teacher => {
    statuses = simulate(only: [], () => tasks.map_index(2, i => {
      teacher.delete("/learners/{["ann", "bo"][i]}").status()
    }))

    expect statuses == [204, 204]
    expect teacher.get("/classes").json_at("classes.0.learners") == `["cy","di","ed"]`
  })
}

test "whatever fails, a learner loses their attempts and their classes together" with scenarios {
  with_red_class(teacher => {
    expect put_class(teacher, "blue", "Blue", ["bo"]).status() == 200
    reply = simulate(() => teacher.delete("/learners/bo"))
    attempts = teacher.get("/learners/bo/attempts").int_at("attempts.size")
    places = teacher.get("/classes").body.count(`"bo"`)
    expect (attempts, places) == (0, 0)
      or ((attempts, places) == (3, 2) and reply.end is not :status(204))
  })
}

const red_report = `{"date":"2027-01-06","revision":8,"learners":{`
  + `"ann":{"mastered":1,"last_attempt":"2027-01-05",`
  + `"next":{"kind":"new","exercise":"bubble","skills":["sorting"]},"stuck":[]},`
  + `"bo":{"mastered":0,"last_attempt":"2027-01-05",`
  + `"next":{"kind":"review","exercise":"c","skills":["loops"]},"stuck":["loops"]},`
  + `"cy":{"mastered":0,"last_attempt":"2027-01-05",`
  + `"next":{"kind":"review","exercise":"b","skills":["loops"]},"stuck":[]},`
  + `"di":{"mastered":0,"last_attempt":null,`
  + `"next":{"kind":"new","exercise":"a","skills":["loops"]},"stuck":[]},`
  + `"ed":{"mastered":0,"last_attempt":"2027-01-05",`
  + `"next":{"kind":"diagnostic","exercise":"a","skills":["loops"]},"stuck":[]}},`
  + `"gaps":[{"skill":"loops","struggling":["bo","cy"],"stuck":["bo"]},`
  + `{"skill":"sorting","struggling":["ed"],"stuck":[]}]}`

fn report_on(teacher: TestClient, date: Str) -> Reply {
  teacher.get("/classes/red/report?date={date}")
}

test "a report shows each learner's progress, and the class's gaps" with scenarios {
  with_red_class(teacher => {
    expect report_on(teacher, "2027-01-06").body == red_report

    for id in ["bubble", "merge"] { submit_for(teacher, "ann", id, true, "2027-01-05") }
    expect report_on(teacher, "2027-01-06").json_at("learners.ann.next")
      == `{"kind":"nothing","exercise":null,"skills":[]}`
  })
}

test "a learner is stuck while three failures in 14 days have had no pass" with scenarios {
  with_red_class(teacher => {
    expect report_on(teacher, "2027-01-17").json_at("learners.bo.stuck") == `["loops"]`
    expect report_on(teacher, "2027-01-18").json_at("learners.bo.stuck") == "[]"
    early = report_on(teacher, "2027-01-04")
    expect early.json_at("learners.bo.stuck") == "[]"
    expect early.text_at("learners.bo.last_attempt") == "2027-01-04"

    submit_for(teacher, "bo", "a", true, "2027-01-06")
    expect report_on(teacher, "2027-01-06").json_at("gaps.0")
      == `{"skill":"loops","struggling":["bo","cy"],"stuck":[]}`
  })
}

fn stuck_on(teacher: TestClient, learner: Str, date: Str = "2027-01-06") -> Text {
  report_on(teacher, date).json_at("learners.{learner}.stuck")
}

// Returns the score and the status on 2027-01-06, as in "80 mastered".
fn loops_of(client: TestClient, learner: Str) -> Text {
  reply = client.get("/learners/{learner}/skills?date=2027-01-06")
  "{reply.int_at("skills.loops.score")} {reply.text_at("skills.loops.status")}"
}

test "a learner who only gets through on hints is stuck, and their skill is a gap" with scenarios {
  with_class(["hal"], teacher => {
    for day in 1..=6 {
      for id in ["a", "b", "c", "d"] {
        submit_for(teacher, "hal", id, false, "2027-01-0{day}")
        submit_for(teacher, "hal", id, true, "2027-01-0{day}", hints: 4)
      }
    }

    report = report_on(teacher, "2027-01-06")
    expect loops_of(teacher, "hal") == "0 learning"
    expect report.text_at("learners.hal.next.kind") == "nothing"
    expect report.json_at("learners.hal.stuck") == `["loops"]`
    expect report.json_at("gaps") == `[{"skill":"loops","struggling":[],"stuck":["hal"]}]`
  })
}

// Ivy has passed three exercises with so many hints, and has never failed.
fn with_ivy(hints: Int, scene: fn(TestClient)) {
  with_class(["ivy"], teacher => {
    for id in ["a", "b", "c"] { submit_for(teacher, "ivy", id, true, "2027-01-05", hints) }
    scene(teacher)
  })
}

test "three passes whose hints cost all of their points leave a learner stuck for 14 days"
    with scenarios {
  with_ivy(4, teacher => {
    for date in ["2027-01-06", "2027-01-18"] {
      expect stuck_on(teacher, "ivy", date) == `["loops"]`
    }

    expect stuck_on(teacher, "ivy", "2027-01-19") == "[]"
  })
}

type Reprieve = fewer_hints | cheaper_hints | retired | later_pass

test "they don't if the hints cost less, or one is retired or passed again" with scenarios {
  reprieve = each(Reprieve.all)
  with_ivy(if reprieve is :fewer_hints { 3 } else { 4 }, teacher => {
    match reprieve {
      :fewer_hints => {}
      :cheaper_hints => {
        expect teacher.put("/skills/loops", `{"title":"Loops","hint_cost_percent":20}`).status()
          == 200
      }
      :retired => retire(teacher, "c", "loops")
      :later_pass => submit_for(teacher, "ivy", "a", true, "2027-01-06")
    }

    expect stuck_on(teacher, "ivy") == "[]"
  })
}

test "a pass only cancels failures if its hints leave some of its points" with scenarios {
  (hints, stuck) = each((4, `["bo"]`), (3, "[]"))
  with_class(["bo"], teacher => {
    submit_for(teacher, "bo", "a", false, "2027-01-04")
    for id in ["a", "b"] { submit_for(teacher, "bo", id, false, "2027-01-05") }
    submit_for(teacher, "bo", "a", true, "2027-01-06", hints)
    expect report_on(teacher, "2027-01-06").json_at("gaps")
      == `[{"skill":"loops","struggling":["bo"],"stuck":` + stuck + "}]"
  })
}

test "hints don't leave a learner stuck on a skill that they've mastered" with scenarios {
  with_class(["kim"], teacher => {
    for id in ["a", "b"] { submit_for(teacher, "kim", id, true, "2027-01-05") }
    for day in 3..=5 {
      submit_for(teacher, "kim", "c", true, "2027-01-0{day}", hints: 4)
    }

    expect loops_of(teacher, "kim") == "80 mastered" and stuck_on(teacher, "kim") == "[]"
  })
}

test "a report leaves out the failures at exercises that its revision has retired" with scenarios {
  with_red_class(teacher => {
    retire(teacher, "b", "loops")
    latest = report_on(teacher, "2027-01-06")
    expect latest.json_at("gaps.0") == `{"skill":"loops","struggling":["bo","cy"],"stuck":[]}`
    expect latest.int_at("learners.ann.mastered") == 1
    expect teacher.get("/classes/red/report?date=2027-01-06&revision=8").body == red_report
    expect teacher.get("/classes/red/report?date=2027-01-06&revision=10").status() == 404
  })
}

test "a lesson has at most the groups that are wanted, and lists the rest" with scenarios {
  with_red_class(teacher => {
    path = "/classes/red/lesson?date=2027-01-06"
    first = `{"date":"2027-01-06","revision":8,"groups":[`
      + `{"exercise":"a","learners":["bo","cy","di","ed"]}`
    expect teacher.get(path).body
      == first + `,{"exercise":"bubble","learners":["ann"]}],"unplaced":[]}`
    expect teacher.get("{path}&groups=1").body == first + `],"unplaced":["ann"]}`
    expect teacher.get("{path}&groups=10").body == teacher.get(path).body
    for count in [0, 11] { expect teacher.get("{path}&groups={count}").status() == 400 }
    expect teacher.get("{path}&revision=9").status() == 404
  })
}

test "a lesson avoids the day's failures, and has no place for one who has finished"
    with scenarios {
  with_red_class(teacher => {
    path = "/classes/red/lesson?date=2027-01-05"
    first_two = `{"date":"2027-01-05","revision":8,"groups":[`
      + `{"exercise":"c","learners":["bo","cy","di"]},{"exercise":"a","learners":["ed"]}`
    expect teacher.get(path).body
      == first_two + `,{"exercise":"bubble","learners":["ann"]}],"unplaced":[]}`

    for id in ["bubble", "merge"] { submit_for(teacher, "ann", id, true, "2027-01-05") }
    expect teacher.get(path).body == first_two + `],"unplaced":["ann"]}`
  })
}

test "a lesson has four groups by default" with scenarios {
  with_server(() => {
    (admin, ids) = (log_in("admin"), List.filled_by(5, i => "n{i}"))
    expect put_class(admin, "red", "Red", ids).status() == 200
    for id in ids {
      add_skill(admin, id)
      add_exercises(admin, [id], [id])
      submit_for(admin, id, id, false, "2027-02-28")
    }

    expect admin.get("/classes/red/lesson").json_at("unplaced") == `["n4"]`
  })
}

const red_learners: List<Text> = ["ann", "bo", "cy", "di", "ed"]

fn assign(
  teacher: TestClient,
  id: Str,
  title: Str,
  learners: List<Text>,
  exercise: Str,
  date: Str = "2027-01-06",
) -> Reply {
  assignment = json.object().put("exercise", exercise).put("date", date)
  class = json.object().put("title", title).put("learners", learners)
  teacher.put("/classes/{id}", class.object("assignment", assignment).finish())
}

const plain_red = `{"id":"red","title":"Red","learners":["ann","bo","cy","di","ed"]}`

const assigned_red = `{"id":"red","title":"Red","learners":["ann","bo","cy","di","ed"],`
  + `"assignment":{"exercise":"d","date":"2027-01-06"}}`

// Runs a scene in which Red is assigned `d` for 2027-01-06.
fn with_assignment(scene: fn(TestClient)) {
  with_red_class(teacher => {
    expect assign(teacher, "red", "Red", red_learners, "d").body == assigned_red
    scene(teacher)
  })
}

// Returns the kind and the exercise, as in "new a".
fn next_on(client: TestClient, learner: Str, query: Str = "date=2027-01-06") -> Text {
  reply = client.get("/learners/{learner}/next?{query}")
  "{reply.text_at("kind")} {reply.text_at("exercise")}"
}

fn red_groups(teacher: TestClient) -> Text {
  teacher.get("/classes/red/lesson?date=2027-01-06").json_at("groups")
}

test "an assignment outlasts a restart and a deleted learner, and makes no revision"
    with scenarios {
  with_assignment(teacher => {
    kill()
    start([])
    expect teacher.get("/classes").body == `{"classes":[` + assigned_red + "]}"
    expect teacher.get("/curriculum").int_at("revision") == 8
    expect next_on(teacher, "bo") == "assigned d"

    expect teacher.delete("/learners/bo").status() == 204
    expect next_on(teacher, "bo") == "new a" and next_on(teacher, "di") == "assigned d"
    expect teacher.get("/classes").json_at("classes.0") == assigned_red.replace(`"bo",`, "")
  })
}

test "an assignment needs a known exercise and a date, which may be any day" with scenarios {
  with_assignment(teacher => {
    for assignment in [
      `{"exercise":"zzz","date":"2027-01-06"}`,
      `{"exercise":"d","date":"2027-02-30"}`,
      `{"exercise":"d"}`,
      `{"date":"2027-01-06"}`,
    ] {
      body = `{"title":"Pink","learners":[],"assignment":` + assignment + "}"
      expect teacher.put("/classes/red", body).status() == 400
      expect teacher.get("/classes").json_at("classes.0") == assigned_red
    }

    retire(teacher, "c", "loops")
    for date in ["0001-01-01", "9999-12-31"] {
      expect assign(teacher, "red", "Red", [], "c", date).text_at("assignment.date") == date
    }
  })
}

test "a class that's put with no assignment, or with null, loses the one that it had"
    with scenarios {
  ending = each("}", `,"assignment":null}`)
  with_assignment(teacher => {
    body = `{"title":"Red","learners":["ann","bo","cy","di","ed"]` + ending
    expect teacher.put("/classes/red", body).body == plain_red
    expect teacher.get("/classes").json_at("classes.0") == plain_red
    expect next_on(teacher, "di") == "new a"
  })
}

test "an assigned exercise goes first, in the report and the lesson too" with scenarios {
  with_assignment(teacher => {
    (app, report) = (add_account("app", :classroom), report_on(teacher, "2027-01-06"))
    for learner in red_learners {
      expect app.get("/learners/{learner}/next?date=2027-01-06").body
        == `{"date":"2027-01-06","revision":8,"kind":"assigned","exercise":"d","skills":["loops"],`
          + `"explanation":"A teacher assigned \"D\" to Red."}`
      expect report.json_at("learners.{learner}.next")
        == `{"kind":"assigned","exercise":"d","skills":["loops"]}`
    }

    expect report.json_at("learners.bo.stuck") == `["loops"]`
    expect red_groups(teacher) == `[{"exercise":"d","learners":["ann","bo","cy","di","ed"]}]`
    expect app.get("/learners/ann/skills?date=2027-01-06").int_at("skills.loops.score") == 80
  })
}

test "an assignment is only for its date and its class, even if it was passed before"
    with scenarios {
  with_assignment(teacher => {
    for query in ["date=2027-01-05", "date=2027-01-07"] {
      expect next_on(teacher, "di", query) == "new a"
      expect next_on(teacher, "ed", query) == "diagnostic a"
    }

    expect next_on(teacher, "zed") == "new a"
    expect assign(teacher, "red", "Red", red_learners, "a").status() == 200
    expect next_on(teacher, "ann") == "assigned a"
  })
}

test "an attempt on the day ends an assignment for that learner" with scenarios {
  with_assignment(teacher => {
    submit_for(teacher, "ann", "d", true, "2027-01-06")
    submit_for(teacher, "di", "d", false, "2027-01-06")
    submit_for(teacher, "bo", "d", true, "2027-01-07")
    expect next_on(teacher, "ann") == "new bubble" and next_on(teacher, "di") == "review a"
    expect red_groups(teacher)
      == `[{"exercise":"d","learners":["bo","cy","ed"]},{"exercise":"a","learners":["di"]},`
        + `{"exercise":"bubble","learners":["ann"]}]`
  })
}

test "of a learner's assignments, the first class's that applies wins" with scenarios {
  with_assignment(teacher => {
    expect assign(teacher, "blue", "Blue", ["ann"], "merge").status() == 200
    expect teacher.get("/learners/ann/next?date=2027-01-06").body
      == `{"date":"2027-01-06","revision":8,"kind":"assigned","exercise":"merge",`
        + `"skills":["sorting"],"explanation":"A teacher assigned \"Merge\" to Blue."}`
    expect report_on(teacher, "2027-01-06").text_at("learners.ann.next.exercise") == "merge"
    expect red_groups(teacher)
      == `[{"exercise":"d","learners":["bo","cy","di","ed"]},`
        + `{"exercise":"merge","learners":["ann"]}]`

    submit_for(teacher, "ann", "merge", true, "2027-01-06")
    expect next_on(teacher, "ann") == "assigned d"
    expect teacher.delete("/classes/red").status() == 204
    expect next_on(teacher, "ann") == "new bubble"
  })
}

test "an assignment doesn't apply under a revision that has retired its exercise, or lacks it"
    with scenarios {
  with_assignment(teacher => {
    retire(teacher, "d", "loops")
    expect next_on(teacher, "di") == "new a"
    expect teacher.get("/classes").json_at("classes.0") == assigned_red
    expect next_on(teacher, "di", "date=2027-01-06&revision=8") == "assigned d"
    expect next_on(teacher, "di", "date=2027-01-06&revision=5") == "new a"
  })
}

test "an assignment waits until the learner has mastered its prerequisites" with scenarios {
  with_assignment(teacher => {
    expect assign(teacher, "blue", "Blue", red_learners, "merge").status() == 200
    expect next_on(teacher, "ann") == "assigned merge" and next_on(teacher, "di") == "assigned d"

    expect assign(teacher, "red", "Red", red_learners, "merge").status() == 200
    expect next_on(teacher, "di") == "new a" and next_on(teacher, "ed") == "diagnostic a"
    expect red_groups(teacher)
      == `[{"exercise":"a","learners":["bo","cy","di","ed"]},`
        + `{"exercise":"merge","learners":["ann"]}]`

    for id in ["a", "b"] { submit_for(teacher, "di", id, true, "2027-01-06") }
    expect next_on(teacher, "di") == "assigned merge"
  })
}

const mixed_learners: List<Text> = ["di", "cy", "ann"]

// Ann's loops have faded, Cy has mastered them, and Di has no attempts.
fn with_mixed_class(exercise: Str, scene: fn(TestClient)) {
  with_class([], teacher => {
    for id in ["a", "b"] {
      submit_for(teacher, "ann", id, true, "2026-12-20")
      submit_for(teacher, "cy", id, true, "2027-01-05")
    }

    expect assign(teacher, "red", "Red", mixed_learners, exercise).status() == 200
    scene(teacher)
  })
}

fn not_ready_in(teacher: TestClient) -> Text {
  report_on(teacher, "2027-01-06").json_at("not_ready")
}

test "a report says who isn't ready for the class's assignment, and what they lack" with scenarios {
  with_mixed_class("bubble", teacher => {
    expect loops_of(teacher, "ann") == "68 faded"
    expect ["ann", "cy", "di"].map(learner => next_on(teacher, learner))
      == ["review c", "assigned bubble", "new a"]
    expect not_ready_in(teacher) == `{"ann":["loops"],"di":["loops"]}`

    expect assign(teacher, "red", "Red", mixed_learners, "d").status() == 200
    expect not_ready_in(teacher) == `{}`
  })
}

test "what they lack goes all the way down" with scenarios {
  with_mixed_class("bubble", teacher => {
    add_skill(teacher, "trees", needs: ["sorting"])
    add_exercises(teacher, ["tree"], ["trees"])
    expect assign(teacher, "red", "Red", mixed_learners, "tree").status() == 200
    expect not_ready_in(teacher)
      == `{"ann":["loops","sorting"],"cy":["sorting"],"di":["loops","sorting"]}`
  })
}

test "that's only said of its own assignment, on its date, unless it's retired or missing"
    with scenarios {
  with_mixed_class("bubble", teacher => {
    expect not report_on(teacher, "2027-01-05").contains("not_ready")

    retire(teacher, "bubble", "sorting")
    for revision in [5, 8, 9] {
      reply = teacher.get("/classes/red/report?date=2027-01-06&revision={revision}")
      expect reply.status() == 200 and reply.contains("not_ready") == (revision == 8)
    }

    expect assign(teacher, "blue", "Blue", mixed_learners, "merge").status() == 200
    expect put_class(teacher, "red", "Red", mixed_learners).status() == 200
    expect not report_on(teacher, "2027-01-06").contains("not_ready")
  })
}

test "two classes that are assigned at the same time still go by their ids" with scenarios {
  with_red_class(teacher => {
    statuses = simulate(only: [], () => tasks.map_index(2, i => {
      assign(teacher, ["red", "blue"][i], "A class", ["di"], ["d", "c"][i]).status()
    }))

    expect statuses == [200, 200] and next_on(teacher, "di") == "assigned c"
  })
}

test "whatever fails, learners get the assignment that their class shows" with scenarios {
  with_assignment(teacher => {
    reply = simulate(() => assign(teacher, "red", "Red", ["di", "zed"], "c"))
    shown = teacher.get("/classes").text_at("classes.0.assignment.exercise")
    found = ["di", "ed", "zed"].map(learner => next_on(teacher, learner))
    expect (shown == "c" and found == ["assigned c", "diagnostic a", "assigned c"])
      or (shown == "d"
        and found == ["assigned d", "assigned d", "new a"]
        and reply.end is not :status(200))
  })
}

// Jo passed three exercises, and two days later failed one of them and a fourth.
fn with_jo(hints_at_c: Int, hints_in_failures: Int, scene: fn(TestClient)) {
  with_class(["jo"], teacher => {
    for id in ["a", "b"] { submit_for(teacher, "jo", id, true, "2027-01-04") }
    submit_for(teacher, "jo", "c", true, "2027-01-04", hints_at_c)
    for id in ["a", "d"] {
      submit_for(teacher, "jo", id, false, "2027-01-06", hints_in_failures)
    }

    scene(teacher)
  })
}

test "a retry that would restore mastery comes before repeats that are worth a point"
    with scenarios {
  with_jo(hints_at_c: 0, hints_in_failures: 0, teacher => {
    expect next_on(teacher, "jo") == "review a"
    submit_for(teacher, "jo", "a", true, "2027-01-06")
    expect loops_of(teacher, "jo") == "78 mastered" and next_on(teacher, "jo") == "new bubble"
  })
}

test "a repeat that can add a quarter of its points keeps its place" with scenarios {
  with_jo(hints_at_c: 1, hints_in_failures: 0, teacher => {
    expect next_on(teacher, "jo") == "review c"
  })
}

test "even a retry that would only lift blame comes before a repeat worth a point" with scenarios {
  with_jo(hints_at_c: 0, hints_in_failures: 4, teacher => {
    reply = teacher.get("/learners/jo/next?date=2027-01-06")
    expect next_on(teacher, "jo") == "review a" and reply.contains("can win points back")
  })
}

test "the replies agree with the models, for any learner, date and revision" (seed: u64)
    with scenarios {
  with_server(() => {
    server_model.compare(seed, add_account("tess", :teacher), add_account("app", :classroom))
  })
}

// The school shares all of its data, so the next two tests are about its roles. They find each
// route by themselves, including any that are added later.
fn set_up_staff(name: Str) -> Customer {
  (admin, teacher) = (log_in("admin"), add_account("{name}-teacher", :teacher))
  app = add_account("{name}-app", :classroom)
  add_curriculum(teacher, on_loops: ["count", "sum"])
  add_exercises(teacher, ["insert"], ["sorting", "loops"])
  every_field = `{"title":"Unused","prerequisites":["loops","sorting"],"mastery_score":80,`
    + `"mastery_exercises":3,"half_life_days":30,"hint_cost_percent":20}`
  expect teacher.put("/skills/unused", every_field).status() == 200
  expect submit(app, "count", true).status() == 201
  expect submit(app, "bubble", false).status() == 201
  expect put_class(teacher, "red", "Red", ["ann", "bo"]).status() == 200
  expect assign(teacher, "blue", "Blue", ["ann"], "sum", today).status() == 200
  Customer {
    people: [teacher, app],
    staff: [admin],
    staff_only: ["/accounts/*"],
    refused: [(app, "PUT DELETE /*"), (app, "GET /classes/*")],
  }
}

test "each route refuses the roles that may not use it" with scenarios {
  set_time_limit(5m)
  access_test.run(with_server, set_up_staff, [:shared("/*")])
}

// This fails if a generated request breaks a rule in state.stet, causes a panic or gets a 500.
test "no sequence of requests breaks a rule" (seed: request_search.Seed) with scenarios {
  request_search.run(with_server, seed, set_up_staff)
}
