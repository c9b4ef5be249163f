// These tests run the real server on a simulated network, disk and clock.
import json { Json }
import tasks
import time
import server/access_test { Customer }
import server/request_search
import server/scenarios {
  Reply, TestClient, anonymous, checkpoint, count_files_containing, kill, move_clock, start,
  start_command, wait,
}
import ./scenes/steps {
  add_account, add_attempt, add_curriculum, add_exercises, add_skill, failed, log_in, next_of,
  passed, post_attempt, retire, score_of, today, with_server,
}
import ./server_model

const class_day = "2027-01-06"

fn set_clock(to: Moment) { move_clock(to - Moment.from_ms(checkpoint().at)) }

fn moment(text: Str) -> Moment { time.parse(text) else panic("that's a time") }

// Returns the date that both replies show when none is asked for.
fn shown_date(client: TestClient) -> Text {
  date = client.get("/learners/ann/skills").text_at("date")
  expect client.get("/learners/ann/next").text_at("date") == date
  date
}

test "today is the date in the school's time zone, with its summer time" with scenarios {
  with_server(() => {
    start(["TIME_ZONE=Australia/Sydney"])
    set_clock(moment("2026-07-06T13:30:00Z"))
    expect shown_date(log_in("admin")) == "2026-07-06"

    set_clock(moment("2027-01-06T13:30:00Z"))
    admin = log_in("admin")
    add_curriculum(admin, on_loops: ["count", "sum"])
    expect shown_date(admin) == "2027-01-07" and next_of(admin, "ann") == "new count"
    add_attempt(admin, "ann", passed("count", "2027-01-07"))
    expect admin.get("/learners/ann/skills").int_at("skills.loops.score") == 40
    expect next_of(admin, "ann") == "new sum"

    start(["TIME_ZONE=America/Los_Angeles"])
    set_clock(moment("2027-01-07T02:00:00Z"))
    expect shown_date(admin) == "2027-01-06"
  })
}

// How many minutes each school's clocks are ahead of UTC. The last one has no setting.
table School  | zone: Str             | in_january: Int | in_july: Int {
  kiritimati  | "Pacific/Kiritimati"  | 840             | 840
  sydney      | "Australia/Sydney"    | 660             | 600
  kathmandu   | "Asia/Kathmandu"      | 345             | 345
  london      | "Europe/London"       | 0               | 60
  los_angeles | "America/Los_Angeles" | -480            | -420
  pago_pago   | "Pacific/Pago_Pago"   | -660            | -660
  utc         | ""                    | 0               | 0
}

type MinuteOfDay = Int where 0 <= it < 1_440

// Sets the school's clocks to this minute of the date, and passes an exercise.
fn expect_school_day(date: Str, minute: MinuteOfDay, minutes_ahead: Int, exercise: Str) {
  now = moment("{date}T00:00:00Z") + 1m * (minute - minutes_ahead)
  set_clock(now)
  admin = log_in("admin")
  expect next_of(admin, "ann") == "new {exercise}"
  add_attempt(admin, "ann", passed(exercise, date))
  expect shown_date(admin) == date
  expect put_class(admin, "red", "Red", ["ann"]).status() == 200
  for path in [
    "/learners/ann/skills",
    "/learners/ann/next",
    "/classes/red/report",
    "/classes/red/lesson",
  ] {
    expect admin.get(path).body == admin.get("{path}?date={date}").body
    expect admin.get("{path}?date={today}").text_at("date") == today
  }

  // Wherever the school is, an attempt is accepted once its date has begun in Kiritimati.
  for (hours, status) in [(14, 201), (38, 400)] {
    attempt = passed(exercise, "{time.date(now + 1h * hours)}")
    expect post_attempt(admin, "bo", attempt).status() == status
  }
}

test "in any school, at any time of its day, today's pass counts at once" (
  school: School,
  minute: MinuteOfDay,
) with scenarios {
  with_server(() => {
    if school is not :utc { start(["TIME_ZONE={school.zone}"]) }
    add_curriculum(log_in("admin"), on_loops: ["count", "sum"])

    // The clocks change while the server runs.
    expect_school_day("2027-07-15", minute, school.in_july, "count")
    expect_school_day("2028-01-15", minute, school.in_january, "sum")
  })
}

test "an unknown time zone stops the start, before the data is touched" with scenarios {
  name = each("Sydney", "Australia", "AEST-10", "../etc/localtime")
  scenarios.run(main, autostart: false, () => {
    refused = start_command("TIME_ZONE={name} ADMIN_NAME=first ADMIN_PASSWORD='first password'")
    expect refused.wait_for_exit(10s) == 2 and refused.stderr().contains("TIME_ZONE")
    expect count_files_containing("") == 0

    start([])
    expect count_files_containing("") > 0
  })
}

fn put_class(teacher: TestClient, id: Str, title: Str, learners: List<Text>) -> Reply {
  teacher.put("/classes/{id}", json.object().put("title", title).put("learners", learners).finish())
}

// Runs a scene as a teacher, at revision 8, with these learners in the class `red`.
fn with_class(learners: List<Text>, scene: fn(TestClient)) {
  with_server(() => {
    teacher = add_account("tess", :teacher)
    add_curriculum(teacher)
    expect put_class(teacher, "red", "Red", learners).status() == 200
    scene(teacher)
  })
}

fn with_red_class(scene: fn(TestClient)) {
  with_class(["ed", "di", "cy", "bo", "ann"], teacher => {
    for id in ["a", "b"] { add_attempt(teacher, "ann", passed(id, "2027-01-05")) }
    add_attempt(teacher, "bo", failed("a", "2027-01-04"))
    for id in ["a", "b"] { add_attempt(teacher, "bo", failed(id, "2027-01-05")) }
    for _ in 0..3 { add_attempt(teacher, "cy", failed("a", "2027-01-05")) }
    add_attempt(teacher, "ed", failed("bubble", "2027-01-05"))
    scene(teacher)
  })
}

test "classes outlast a restart, lose a deleted learner, and change nobody's scores"
    with scenarios {
  with_red_class(teacher => {
    scores = teacher.get("/learners/ann/skills").body
    expect put_class(teacher, "blue", "Blue", ["zed", "bo"]).body
      == `{"id":"blue","title":"Blue","learners":["bo","zed"]}`
    expect teacher.get("/curriculum").int_at("revision") == 8

    expect teacher.delete("/learners/bo").status() == 204
    kill()
    start([])
    expect teacher.get("/classes").body
      == `{"classes":[{"id":"blue","title":"Blue","learners":["zed"]},`
        + `{"id":"red","title":"Red","learners":["ann","cy","di","ed"]}]}`

    expect teacher.delete("/classes/red").status() == 204
    expect teacher.delete("/classes/red").status() == 404
    for route in ["report", "lesson"] { expect teacher.get("/classes/red/{route}").status() == 404 }
    expect teacher.get("/learners/ann/skills").body == scores

    expect put_class(teacher, "blue", "Navy", ["cy"]).status() == 200
    expect teacher.get("/classes").body
      == `{"classes":[{"id":"blue","title":"Navy","learners":["cy"]}]}`
  })
}

test "a class has a title, and up to 100 different learners" with scenarios {
  with_red_class(teacher => {
    (before, crowd) = (teacher.get("/classes").body, List.filled_by(101, i => "learner-{i}"))
    expect put_class(teacher, "red", "Red", ["ann", "bo", "ann"]).status() == 400
    expect put_class(teacher, "red", "Red", crowd).status() == 400
    expect put_class(teacher, "red", "Red", ["Ann"]).status() == 400
    expect put_class(teacher, "red", " ", ["ann"]).status() == 400
    for body in [`{"title":"Red"}`, `{"title":"Red","learners":null}`, `{"learners":[]}`] {
      expect teacher.put("/classes/red", body).status() == 400
    }

    expect teacher.get("/classes").body == before
    expect put_class(teacher, "red", "Red", crowd[1..]).int_at("learners.size") == 100
    expect put_class(teacher, "red", "Red", []).int_at("learners.size") == 0
    expect teacher.get("/classes/red/report").body
      == `{"date":"2027-03-01","revision":8,"learners":{},"gaps":[]}`
    expect teacher.get("/classes/red/lesson").body
      == `{"date":"2027-03-01","revision":8,"groups":[],"unplaced":[]}`
  })
}

test "classes are for teachers and admins" with scenarios {
  with_red_class(_ => {
    app = add_account("app", :classroom)
    for (client, status) in [(anonymous(), 401), (app, 403), (log_in("admin"), 200)] {
      expect client.get("/classes").status() == status
      expect client.get("/classes/red/report").status() == status
      expect client.get("/classes/red/lesson").status() == status
      expect put_class(client, "red", "Red", []).status() == status
      expect client.delete("/classes/red").status() == if status == 200 { 204 } else { status }
    }
  })
}

test "two learners who are deleted at the same time both leave their class" with scenarios {
  with_red_class(teacher => {
    statuses = simulate(only: [], () => tasks.map_index(2, i => {
      teacher.delete("/learners/{["ann", "bo"][i]}").status()
    }))

    expect statuses == [204, 204]
    expect teacher.get("/classes").json_at("classes.0.learners") == `["cy","di","ed"]`
  })
}

test "whatever fails, a learner loses their attempts and their classes together" with scenarios {
  with_red_class(teacher => {
    expect put_class(teacher, "blue", "Blue", ["bo"]).status() == 200
    reply = simulate(() => teacher.delete("/learners/bo"))
    attempts = teacher.get("/learners/bo/attempts").int_at("attempts.size")
    places = teacher.get("/classes").body.count(`"bo"`)
    expect (attempts, places) == (0, 0)
      or ((attempts, places) == (3, 2) and reply.end is not :status(204))
  })
}

const red_report = `{"date":"2027-01-06","revision":8,"learners":{`
  + `"ann":{"mastered":1,"last_attempt":"2027-01-05",`
  + `"next":{"kind":"new","exercise":"bubble","skills":["sorting"]},"stuck":[]},`
  + `"bo":{"mastered":0,"last_attempt":"2027-01-05",`
  + `"next":{"kind":"review","exercise":"c","skills":["loops"]},"stuck":["loops"]},`
  + `"cy":{"mastered":0,"last_attempt":"2027-01-05",`
  + `"next":{"kind":"review","exercise":"b","skills":["loops"]},"stuck":[]},`
  + `"di":{"mastered":0,"last_attempt":null,`
  + `"next":{"kind":"new","exercise":"a","skills":["loops"]},"stuck":[]},`
  + `"ed":{"mastered":0,"last_attempt":"2027-01-05",`
  + `"next":{"kind":"diagnostic","exercise":"a","skills":["loops"]},"stuck":[]}},`
  + `"gaps":[{"skill":"loops","struggling":["bo","cy"],"stuck":["bo"]},`
  + `{"skill":"sorting","struggling":["ed"],"stuck":[]}]}`

fn report_on(teacher: TestClient, date: Str) -> Reply {
  teacher.get("/classes/red/report?date={date}")
}

test "a report shows each learner's progress, and the class's gaps" with scenarios {
  with_red_class(teacher => {
    expect report_on(teacher, "2027-01-06").body == red_report

    for id in ["bubble", "merge"] { add_attempt(teacher, "ann", passed(id, "2027-01-05")) }
    expect report_on(teacher, "2027-01-06").json_at("learners.ann.next")
      == `{"kind":"nothing","exercise":null,"skills":[]}`
  })
}

test "a learner is stuck while three failures in 14 days have had no pass" with scenarios {
  with_red_class(teacher => {
    expect report_on(teacher, "2027-01-17").json_at("learners.bo.stuck") == `["loops"]`
    expect report_on(teacher, "2027-01-18").json_at("learners.bo.stuck") == "[]"
    early = report_on(teacher, "2027-01-04")
    expect early.json_at("learners.bo.stuck") == "[]"
    expect early.text_at("learners.bo.last_attempt") == "2027-01-04"

    add_attempt(teacher, "bo", passed("a", "2027-01-06"))
    expect report_on(teacher, "2027-01-06").json_at("gaps.0")
      == `{"skill":"loops","struggling":["bo","cy"],"stuck":[]}`
  })
}

fn stuck_on(teacher: TestClient, learner: Str, date: Str = "2027-01-06") -> Text {
  report_on(teacher, date).json_at("learners.{learner}.stuck")
}

test "a learner who only gets through on hints is stuck, and their skill is a gap" with scenarios {
  with_class(["hal"], teacher => {
    for day in 1..=6 {
      for id in ["a", "b", "c", "d"] {
        add_attempt(teacher, "hal", failed(id, "2027-01-0{day}"))
        add_attempt(teacher, "hal", passed(id, "2027-01-0{day}", hints: 4))
      }
    }

    report = report_on(teacher, "2027-01-06")
    expect score_of(teacher, "hal", "loops", class_day) == "0 learning"
    expect report.text_at("learners.hal.next.kind") == "nothing"
    expect report.json_at("learners.hal.stuck") == `["loops"]`
    expect report.json_at("gaps") == `[{"skill":"loops","struggling":[],"stuck":["hal"]}]`
  })
}

// Ivy has passed three exercises with so many hints, and has never failed.
fn with_ivy(hints: Int, scene: fn(TestClient)) {
  with_class(["ivy"], teacher => {
    for id in ["a", "b", "c"] { add_attempt(teacher, "ivy", passed(id, "2027-01-05", hints)) }
    scene(teacher)
  })
}

test "three passes whose hints cost all of their points leave a learner stuck for 14 days"
    with scenarios {
  with_ivy(4, teacher => {
    for date in ["2027-01-06", "2027-01-18"] {
      expect stuck_on(teacher, "ivy", date) == `["loops"]`
    }

    expect stuck_on(teacher, "ivy", "2027-01-19") == "[]"
  })
}

type Reprieve = fewer_hints | cheaper_hints | retired | later_pass

test "they don't if the hints cost less, or one is retired or passed again" with scenarios {
  reprieve = each(Reprieve.all)
  with_ivy(if reprieve is :fewer_hints { 3 } else { 4 }, teacher => {
    match reprieve {
      :fewer_hints => {}
      :cheaper_hints => {
        expect teacher.put("/skills/loops", `{"title":"Loops","hint_cost_percent":20}`).status()
          == 200
      }
      :retired => retire(teacher, "c", "loops")
      :later_pass => add_attempt(teacher, "ivy", passed("a", "2027-01-06"))
    }

    expect stuck_on(teacher, "ivy") == "[]"
  })
}

test "a pass only cancels failures if its hints leave some of its points" with scenarios {
  (hints, stuck) = each((4, `["bo"]`), (3, "[]"))
  with_class(["bo"], teacher => {
    add_attempt(teacher, "bo", failed("a", "2027-01-04"))
    for id in ["a", "b"] { add_attempt(teacher, "bo", failed(id, "2027-01-05")) }
    add_attempt(teacher, "bo", passed("a", "2027-01-06", hints))
    expect report_on(teacher, "2027-01-06").json_at("gaps")
      == `[{"skill":"loops","struggling":["bo"],"stuck":` + stuck + "}]"
  })
}

test "hints don't leave a learner stuck on a skill that they've mastered" with scenarios {
  with_class(["kim"], teacher => {
    for id in ["a", "b"] { add_attempt(teacher, "kim", passed(id, "2027-01-05")) }
    for day in 3..=5 {
      add_attempt(teacher, "kim", passed("c", "2027-01-0{day}", hints: 4))
    }

    expect score_of(teacher, "kim", "loops", class_day) == "80 mastered"
      and stuck_on(teacher, "kim") == "[]"
  })
}

test "a report leaves out the failures at exercises that its revision has retired" with scenarios {
  with_red_class(teacher => {
    retire(teacher, "b", "loops")
    latest = report_on(teacher, "2027-01-06")
    expect latest.json_at("gaps.0") == `{"skill":"loops","struggling":["bo","cy"],"stuck":[]}`
    expect latest.int_at("learners.ann.mastered") == 1
    expect teacher.get("/classes/red/report?date=2027-01-06&revision=8").body == red_report
    expect teacher.get("/classes/red/report?date=2027-01-06&revision=10").status() == 404
  })
}

test "a lesson has at most the groups that are wanted, and lists the rest" with scenarios {
  with_red_class(teacher => {
    path = "/classes/red/lesson?date=2027-01-06"
    first = `{"date":"2027-01-06","revision":8,"groups":[`
      + `{"exercise":"a","learners":["bo","cy","di","ed"]}`
    expect teacher.get(path).body
      == first + `,{"exercise":"bubble","learners":["ann"]}],"unplaced":[]}`
    expect teacher.get("{path}&groups=1").body == first + `],"unplaced":["ann"]}`
    expect teacher.get("{path}&groups=10").body == teacher.get(path).body
    for count in [0, 11] { expect teacher.get("{path}&groups={count}").status() == 400 }
    expect teacher.get("{path}&revision=9").status() == 404
  })
}

test "a lesson avoids the day's failures, and has no place for one who has finished"
    with scenarios {
  with_red_class(teacher => {
    path = "/classes/red/lesson?date=2027-01-05"
    first_two = `{"date":"2027-01-05","revision":8,"groups":[`
      + `{"exercise":"c","learners":["bo","cy","di"]},{"exercise":"a","learners":["ed"]}`
    expect teacher.get(path).body
      == first_two + `,{"exercise":"bubble","learners":["ann"]}],"unplaced":[]}`

    for id in ["bubble", "merge"] { add_attempt(teacher, "ann", passed(id, "2027-01-05")) }
    expect teacher.get(path).body == first_two + `],"unplaced":["ann"]}`
  })
}

test "a lesson has four groups by default" with scenarios {
  with_server(() => {
    (admin, ids) = (log_in("admin"), List.filled_by(5, i => "n{i}"))
    expect put_class(admin, "red", "Red", ids).status() == 200
    for id in ids {
      add_skill(admin, id)
      add_exercises(admin, [id], [id])
      add_attempt(admin, id, failed(id, "2027-02-28"))
    }

    expect admin.get("/classes/red/lesson").json_at("unplaced") == `["n4"]`
  })
}

const red_learners: List<Text> = ["ann", "bo", "cy", "di", "ed"]

fn assign(
  teacher: TestClient,
  id: Str,
  title: Str,
  learners: List<Text>,
  exercise: Str,
  date: Str = "2027-01-06",
) -> Reply {
  assignment = json.object().put("exercise", exercise).put("date", date)
  class = json.object().put("title", title).put("learners", learners)
  teacher.put("/classes/{id}", class.object("assignment", assignment).finish())
}

const plain_red = `{"id":"red","title":"Red","learners":["ann","bo","cy","di","ed"]}`

const assigned_red = `{"id":"red","title":"Red","learners":["ann","bo","cy","di","ed"],`
  + `"assignment":{"exercise":"d","date":"2027-01-06"}}`

// Runs a scene in which Red is assigned `d` for 2027-01-06.
fn with_assignment(scene: fn(TestClient)) {
  with_red_class(teacher => {
    expect assign(teacher, "red", "Red", red_learners, "d").body == assigned_red
    scene(teacher)
  })
}

fn red_groups(teacher: TestClient) -> Text {
  teacher.get("/classes/red/lesson?date=2027-01-06").json_at("groups")
}

test "an assignment outlasts a restart and a deleted learner, and makes no revision"
    with scenarios {
  with_assignment(teacher => {
    kill()
    start([])
    expect teacher.get("/classes").body == `{"classes":[` + assigned_red + "]}"
    expect teacher.get("/curriculum").int_at("revision") == 8
    expect next_of(teacher, "bo", class_day) == "assigned d"

    expect teacher.delete("/learners/bo").status() == 204
    expect next_of(teacher, "bo", class_day) == "new a"
      and next_of(teacher, "di", class_day) == "assigned d"
    expect teacher.get("/classes").json_at("classes.0") == assigned_red.replace(`"bo",`, "")
  })
}

test "an assignment needs a known exercise and a date, which may be any day" with scenarios {
  with_assignment(teacher => {
    for assignment in [
      `{"exercise":"zzz","date":"2027-01-06"}`,
      `{"exercise":"d","date":"2027-02-30"}`,
      `{"exercise":"d"}`,
      `{"date":"2027-01-06"}`,
    ] {
      body = `{"title":"Pink","learners":[],"assignment":` + assignment + "}"
      expect teacher.put("/classes/red", body).status() == 400
      expect teacher.get("/classes").json_at("classes.0") == assigned_red
    }

    retire(teacher, "c", "loops")
    for date in ["0001-01-01", "9999-12-31"] {
      expect assign(teacher, "red", "Red", [], "c", date).text_at("assignment.date") == date
    }
  })
}

test "a class that's put with no assignment, or with null, loses the one that it had"
    with scenarios {
  ending = each("}", `,"assignment":null}`)
  with_assignment(teacher => {
    body = `{"title":"Red","learners":["ann","bo","cy","di","ed"]` + ending
    expect teacher.put("/classes/red", body).body == plain_red
    expect teacher.get("/classes").json_at("classes.0") == plain_red
    expect next_of(teacher, "di", class_day) == "new a"
  })
}

test "an assigned exercise goes first, in the report and the lesson too" with scenarios {
  with_assignment(teacher => {
    (app, report) = (add_account("app", :classroom), report_on(teacher, "2027-01-06"))
    for learner in red_learners {
      expect app.get("/learners/{learner}/next?date=2027-01-06").body
        == `{"date":"2027-01-06","revision":8,"kind":"assigned","exercise":"d","skills":["loops"],`
          + `"explanation":"A teacher assigned \"D\" to Red."}`
      expect report.json_at("learners.{learner}.next")
        == `{"kind":"assigned","exercise":"d","skills":["loops"]}`
    }

    expect report.json_at("learners.bo.stuck") == `["loops"]`
    expect red_groups(teacher) == `[{"exercise":"d","learners":["ann","bo","cy","di","ed"]}]`
    expect app.get("/learners/ann/skills?date=2027-01-06").int_at("skills.loops.score") == 80
  })
}

test "an assignment is only for its date and its class, even if it was passed before"
    with scenarios {
  with_assignment(teacher => {
    for date in ["2027-01-05", "2027-01-07"] {
      expect next_of(teacher, "di", date) == "new a"
      expect next_of(teacher, "ed", date) == "diagnostic a"
    }

    expect next_of(teacher, "zed", class_day) == "new a"
    expect assign(teacher, "red", "Red", red_learners, "a").status() == 200
    expect next_of(teacher, "ann", class_day) == "assigned a"
  })
}

test "an attempt on the day ends an assignment for that learner" with scenarios {
  with_assignment(teacher => {
    add_attempt(teacher, "ann", passed("d", "2027-01-06"))
    add_attempt(teacher, "di", failed("d", "2027-01-06"))
    add_attempt(teacher, "bo", passed("d", "2027-01-07"))
    expect next_of(teacher, "ann", class_day) == "new bubble"
      and next_of(teacher, "di", class_day) == "review a"
    expect red_groups(teacher)
      == `[{"exercise":"d","learners":["bo","cy","ed"]},{"exercise":"a","learners":["di"]},`
        + `{"exercise":"bubble","learners":["ann"]}]`
  })
}

test "of a learner's assignments, the first class's that applies wins" with scenarios {
  with_assignment(teacher => {
    expect assign(teacher, "blue", "Blue", ["ann"], "merge").status() == 200
    expect teacher.get("/learners/ann/next?date=2027-01-06").body
      == `{"date":"2027-01-06","revision":8,"kind":"assigned","exercise":"merge",`
        + `"skills":["sorting"],"explanation":"A teacher assigned \"Merge\" to Blue."}`
    expect report_on(teacher, "2027-01-06").text_at("learners.ann.next.exercise") == "merge"
    expect red_groups(teacher)
      == `[{"exercise":"d","learners":["bo","cy","di","ed"]},`
        + `{"exercise":"merge","learners":["ann"]}]`

    add_attempt(teacher, "ann", passed("merge", "2027-01-06"))
    expect next_of(teacher, "ann", class_day) == "assigned d"
    expect teacher.delete("/classes/red").status() == 204
    expect next_of(teacher, "ann", class_day) == "new bubble"
  })
}

test "an assignment doesn't apply under a revision that has retired its exercise, or lacks it"
    with scenarios {
  with_assignment(teacher => {
    retire(teacher, "d", "loops")
    expect next_of(teacher, "di", class_day) == "new a"
    expect teacher.get("/classes").json_at("classes.0") == assigned_red
    expect next_of(teacher, "di", class_day, revision: 8) == "assigned d"
    expect next_of(teacher, "di", class_day, revision: 5) == "new a"
  })
}

test "an assignment waits until the learner has mastered its prerequisites" with scenarios {
  with_assignment(teacher => {
    expect assign(teacher, "blue", "Blue", red_learners, "merge").status() == 200
    expect next_of(teacher, "ann", class_day) == "assigned merge"
      and next_of(teacher, "di", class_day) == "assigned d"

    expect assign(teacher, "red", "Red", red_learners, "merge").status() == 200
    expect next_of(teacher, "di", class_day) == "new a"
      and next_of(teacher, "ed", class_day) == "diagnostic a"
    expect red_groups(teacher)
      == `[{"exercise":"a","learners":["bo","cy","di","ed"]},`
        + `{"exercise":"merge","learners":["ann"]}]`

    for id in ["a", "b"] { add_attempt(teacher, "di", passed(id, "2027-01-06")) }
    expect next_of(teacher, "di", class_day) == "assigned merge"
  })
}

const mixed_learners: List<Text> = ["di", "cy", "ann"]

// Ann's loops have faded, Cy has mastered them, and Di has no attempts.
fn with_mixed_class(exercise: Str, scene: fn(TestClient)) {
  with_class([], teacher => {
    for id in ["a", "b"] {
      add_attempt(teacher, "ann", passed(id, "2026-12-20"))
      add_attempt(teacher, "cy", passed(id, "2027-01-05"))
    }

    expect assign(teacher, "red", "Red", mixed_learners, exercise).status() == 200
    scene(teacher)
  })
}

fn not_ready_in(teacher: TestClient) -> Text {
  report_on(teacher, "2027-01-06").json_at("not_ready")
}

test "a report says who isn't ready for the class's assignment, and what they lack" with scenarios {
  with_mixed_class("bubble", teacher => {
    expect score_of(teacher, "ann", "loops", class_day) == "68 faded"
    expect ["ann", "cy", "di"].map(learner => next_of(teacher, learner, class_day))
      == ["review c", "assigned bubble", "new a"]
    expect not_ready_in(teacher) == `{"ann":["loops"],"di":["loops"]}`

    expect assign(teacher, "red", "Red", mixed_learners, "d").status() == 200
    expect not_ready_in(teacher) == `{}`
  })
}

test "what they lack goes all the way down" with scenarios {
  with_mixed_class("bubble", teacher => {
    add_skill(teacher, "trees", needs: ["sorting"])
    add_exercises(teacher, ["tree"], ["trees"])
    expect assign(teacher, "red", "Red", mixed_learners, "tree").status() == 200
    expect not_ready_in(teacher)
      == `{"ann":["loops","sorting"],"cy":["sorting"],"di":["loops","sorting"]}`
  })
}

test "that's only said of its own assignment, on its date, unless it's retired or missing"
    with scenarios {
  with_mixed_class("bubble", teacher => {
    expect not report_on(teacher, "2027-01-05").contains("not_ready")

    retire(teacher, "bubble", "sorting")
    for revision in [5, 8, 9] {
      reply = teacher.get("/classes/red/report?date=2027-01-06&revision={revision}")
      expect reply.status() == 200 and reply.contains("not_ready") == (revision == 8)
    }

    expect assign(teacher, "blue", "Blue", mixed_learners, "merge").status() == 200
    expect put_class(teacher, "red", "Red", mixed_learners).status() == 200
    expect not report_on(teacher, "2027-01-06").contains("not_ready")
  })
}

test "two classes that are assigned at the same time still go by their ids" with scenarios {
  with_red_class(teacher => {
    statuses = simulate(only: [], () => tasks.map_index(2, i => {
      assign(teacher, ["red", "blue"][i], "A class", ["di"], ["d", "c"][i]).status()
    }))

    expect statuses == [200, 200] and next_of(teacher, "di", class_day) == "assigned c"
  })
}

test "whatever fails, learners get the assignment that their class shows" with scenarios {
  with_assignment(teacher => {
    reply = simulate(() => assign(teacher, "red", "Red", ["di", "zed"], "c"))
    shown = teacher.get("/classes").text_at("classes.0.assignment.exercise")
    found = ["di", "ed", "zed"].map(learner => next_of(teacher, learner, class_day))
    expect (shown == "c" and found == ["assigned c", "diagnostic a", "assigned c"])
      or (shown == "d"
        and found == ["assigned d", "assigned d", "new a"]
        and reply.end is not :status(200))
  })
}

// Jo passed three exercises, and two days later failed one of them and a fourth.
fn with_jo(hints_at_c: Int, hints_in_failures: Int, scene: fn(TestClient)) {
  with_class(["jo"], teacher => {
    for id in ["a", "b"] { add_attempt(teacher, "jo", passed(id, "2027-01-04")) }
    add_attempt(teacher, "jo", passed("c", "2027-01-04", hints_at_c))
    for id in ["a", "d"] {
      add_attempt(teacher, "jo", failed(id, "2027-01-06", hints_in_failures))
    }

    scene(teacher)
  })
}

test "a retry that would restore mastery comes before repeats that are worth a point"
    with scenarios {
  with_jo(hints_at_c: 0, hints_in_failures: 0, teacher => {
    expect next_of(teacher, "jo", class_day) == "review a"
    add_attempt(teacher, "jo", passed("a", "2027-01-06"))
    expect score_of(teacher, "jo", "loops", class_day) == "78 mastered"
      and next_of(teacher, "jo", class_day) == "new bubble"
  })
}

test "a repeat that can add a quarter of its points keeps its place" with scenarios {
  with_jo(hints_at_c: 1, hints_in_failures: 0, teacher => {
    expect next_of(teacher, "jo", class_day) == "review c"
  })
}

test "even a retry that would only lift blame comes before a repeat worth a point" with scenarios {
  with_jo(hints_at_c: 0, hints_in_failures: 4, teacher => {
    reply = teacher.get("/learners/jo/next?date=2027-01-06")
    expect next_of(teacher, "jo", class_day) == "review a" and reply.contains("can win points back")
  })
}

test "the replies agree with the models, for any learner, date and revision" (seed: u64)
    with scenarios {
  with_server(() => {
    server_model.compare(seed, add_account("tess", :teacher), add_account("app", :classroom))
  })
}

// The school shares all of its data, so the next two tests are about its roles. They find each
// route by themselves, including any that are added later.
fn set_up_staff(name: Str) -> Customer {
  (admin, teacher) = (log_in("admin"), add_account("{name}-teacher", :teacher))
  app = add_account("{name}-app", :classroom)
  add_curriculum(teacher, on_loops: ["count", "sum"])
  add_exercises(teacher, ["insert"], ["sorting", "loops"])
  every_field = `{"title":"Unused","prerequisites":["loops","sorting"],"mastery_score":80,`
    + `"mastery_exercises":3,"half_life_days":30,"hint_cost_percent":20}`
  expect teacher.put("/skills/unused", every_field).status() == 200
  add_attempt(app, "ann", passed("count"))
  add_attempt(app, "ann", failed("bubble"))
  expect put_class(teacher, "red", "Red", ["ann", "bo"]).status() == 200
  expect assign(teacher, "blue", "Blue", ["ann"], "sum", today).status() == 200
  Customer {
    people: [teacher, app],
    staff: [admin],
    staff_only: ["/accounts/*"],
    refused: [(app, "PUT DELETE /*"), (app, "GET /classes/*")],
  }
}

test "each route refuses the roles that may not use it" with scenarios {
  set_time_limit(5m)
  access_test.run(with_server, set_up_staff, [:shared("/*")])
}

// This fails if a generated request breaks a rule in state.stet, causes a panic or gets a 500.
test "no sequence of requests breaks a rule" (seed: request_search.Seed) with scenarios {
  request_search.run(with_server, seed, set_up_staff)
}
