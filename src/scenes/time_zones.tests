// Which date is today, when a request doesn't give one.
import time
import server/scenarios {
  TestClient, checkpoint, count_files_containing, move_clock, start, start_command,
}
import /src/main
import ./steps {
  add_attempt, add_curriculum, log_in, next_of, passed, post_attempt, put_class, today, with_server,
}

fn set_clock(to: Moment) { move_clock(to - Moment.from_ms(checkpoint().at)) }

fn moment(text: Str) -> Moment { time.parse(text) else panic("that's a time") }

// Returns the date that both replies show when none is asked for.
fn shown_date(client: TestClient) -> Text {
  date = client.get("/learners/ann/skills").text_at("date")
  expect client.get("/learners/ann/next").text_at("date") == date
  date
}

test "today is the date in the school's time zone, with its summer time" with scenarios {
  with_server(() => {
    start(["TIME_ZONE=Australia/Sydney"])
    set_clock(moment("2026-07-06T13:30:00Z"))
    expect shown_date(log_in("admin")) == "2026-07-06"

    set_clock(moment("2027-01-06T13:30:00Z"))
    admin = log_in("admin")
    add_curriculum(admin, on_loops: ["count", "sum"])
    expect shown_date(admin) == "2027-01-07" and next_of(admin, "ann") == "new count"
    add_attempt(admin, "ann", passed("count", "2027-01-07"))
    expect admin.get("/learners/ann/skills").int_at("skills.loops.score") == 40
    expect next_of(admin, "ann") == "new sum"

    start(["TIME_ZONE=America/Los_Angeles"])
    set_clock(moment("2027-01-07T02:00:00Z"))
    expect shown_date(admin) == "2027-01-06"
  })
}

// How many minutes each school's clocks are ahead of UTC. The last one has no setting.
table School  | zone: Str             | in_january: Int | in_july: Int {
  kiritimati  | "Pacific/Kiritimati"  | 840             | 840
  sydney      | "Australia/Sydney"    | 660             | 600
  kathmandu   | "Asia/Kathmandu"      | 345             | 345
  london      | "Europe/London"       | 0               | 60
  los_angeles | "America/Los_Angeles" | -480            | -420
  pago_pago   | "Pacific/Pago_Pago"   | -660            | -660
  utc         | ""                    | 0               | 0
}

type MinuteOfDay = Int where 0 <= it < 1_440

// Sets the school's clocks to this minute of the date, and passes an exercise.
fn expect_school_day(date: Str, minute: MinuteOfDay, minutes_ahead: Int, exercise: Str) {
  now = moment("{date}T00:00:00Z") + 1m * (minute - minutes_ahead)
  set_clock(now)
  admin = log_in("admin")
  expect next_of(admin, "ann") == "new {exercise}"
  add_attempt(admin, "ann", passed(exercise, date))
  expect shown_date(admin) == date
  expect put_class(admin, "red", ["ann"]).status() == 200
  for path in [
    "/learners/ann/skills",
    "/learners/ann/next",
    "/classes/red/report",
    "/classes/red/lesson",
  ] {
    expect admin.get(path).body == admin.get("{path}?date={date}").body
    expect admin.get("{path}?date={today}").text_at("date") == today
  }

  // Wherever the school is, an attempt is accepted once its date has begun in Kiritimati.
  for (hours, status) in [(14, 201), (38, 400)] {
    attempt = passed(exercise, "{time.date(now + 1h * hours)}")
    expect post_attempt(admin, "bo", attempt).status() == status
  }
}

test "in any school, at any time of its day, today's pass counts at once" (
  school: School,
  minute: MinuteOfDay,
) with scenarios {
  with_server(() => {
    if school is not :utc { start(["TIME_ZONE={school.zone}"]) }
    add_curriculum(log_in("admin"), on_loops: ["count", "sum"])

    // The clocks change while the server runs.
    expect_school_day("2027-07-15", minute, school.in_july, "count")
    expect_school_day("2028-01-15", minute, school.in_january, "sum")
  })
}

test "an unknown time zone stops the start, before the data is touched" with scenarios {
  name = each("Sydney", "Australia", "AEST-10", "../etc/localtime")
  scenarios.run(main.main, autostart: false, () => {
    refused = start_command("TIME_ZONE={name} ADMIN_NAME=first ADMIN_PASSWORD='first password'")
    expect refused.wait_for_exit(10s) == 2 and refused.stderr().contains("TIME_ZONE")
    expect count_files_containing("") == 0

    start([])
    expect count_files_containing("") > 0
  })
}
