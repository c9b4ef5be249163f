// Sending, listing and removing a learner's attempts.
import json { Json }
import tasks
import server/scenarios { Reply, TestClient, anonymous, kill, start, wait }
import ./steps {
  Sent, add_account, add_attempt, add_curriculum, failed, log_in, passed, post_attempt, today,
  with_server,
}

test "an attempt needs a known exercise, and a date that has begun somewhere" with scenarios {
  with_server(() => {
    add_curriculum(log_in("admin"))
    app = add_account("app", :classroom)
    expect post_attempt(anonymous(), "ann", passed("a")).status() == 401
    expect post_attempt(app, "ann", passed("walk")).text_at("error") == "unknown_exercise"
    expect post_attempt(app, "ann", passed("a", "2027-02-29")).status() == 400
    expect post_attempt(app, "ann", passed("a", hints: -1)).status() == 400
    expect post_attempt(app, "ann", passed("a", "2027-03-02")).text_at("error") == "future_date"
    expect app.get("/learners/ann/attempts").int_at("attempts.size") == 0

    wait(1h)
    add_attempt(app, "ann", passed("a", "2027-03-02"))
  })
}

test "attempts are listed in pages, and only a teacher removes them" with scenarios {
  with_server(() => {
    (teacher, app) = (add_account("tess", :teacher), add_account("app", :classroom))
    add_curriculum(teacher)
    ids = ["a", "b", "bubble"].map(
      exercise => post_attempt(app, "ann", passed(exercise)).text_at("id")
    )
    add_attempt(app, "anna", failed("b", "2027-01-01"))

    first = app.get("/learners/ann/attempts?limit=2")
    rest = app.get("/learners/ann/attempts?from={first.text_at("next")}")
    expect first.text_at("attempts.1.exercise") == "b" and rest.text_at("attempts.0.id") == ids[2]
    expect rest.int_at("attempts.size") == 1

    expect app.delete("/learners/ann/attempts/{ids[0]}").status() == 403
    expect teacher.delete("/learners/anna/attempts/{ids[0]}").status() == 404
    expect teacher.delete("/learners/ann/attempts/{ids[0]}").status() == 204
    expect app.get("/learners/ann/attempts").int_at("attempts.size") == 2

    expect app.delete("/learners/ann").status() == 403
    expect teacher.delete("/learners/ann").status() == 204
    expect app.get("/learners/ann/attempts").int_at("attempts.size") == 0
    expect app.get("/learners/anna/attempts").int_at("attempts.size") == 1
  })
}

data Listed is Json { attempts: List<Sent> }

// No two of these have the same exercise, date or hints, so a mix-up would show.
const varied: List<Sent> = [
  passed("a", today, hints: 1),
  passed("b", "2026-12-31", hints: 2),
  failed("bubble", "0001-01-01", hints: 1_000),
]

test "an attempt's hints are kept, listed and counted" with scenarios {
  with_server(() => {
    add_curriculum(log_in("admin"))
    app = add_account("app", :classroom)
    for attempt in varied {
      expect json.decode<Sent>(post_attempt(app, "ann", attempt).body) == attempt
    }

    expect post_attempt(app, "ann", passed("a", hints: 1_001)).status() == 400

    kill()
    start([])
    expect json.decode<Listed>(app.get("/learners/ann/attempts").body).attempts == varied

    // One hint leaves 30 of 40 points. Two leave 20, which have halved in 60 days.
    expect app.get("/learners/ann/skills").int_at("skills.loops.credit") == 30 + 10

    // Hints that aren't sent are none, and passing again that day doesn't hide the earlier ones.
    again = `{"exercise":"a","date":"2027-03-01","passed":true}`
    expect app.post("/learners/ann/attempts", again).int_at("hints") == 0
    expect app.get("/learners/ann/skills").int_at("skills.loops.credit") == 30 + 10
  })
}

fn post_with_key(client: TestClient, i: Int) -> Reply {
  post_attempt(client.with_header("idempotency-key", "key-{i}"), "ann", varied[i])
}

// This runs many times, each with a different crash, power loss or disk fault inside `simulate`.
test "whatever fails, an acknowledged attempt is kept as it was sent, and a retry saves it once"
    with scenarios {
  with_server(() => {
    admin = log_in("admin")
    add_curriculum(admin)
    replies = simulate(() => tasks.map_index(varied.size, i => post_with_key(admin, i)))

    // A reply has the attempt's id and fields, just as the list does.
    saved = admin.get("/learners/ann/attempts").body
    expect json.decode<Listed>(saved).attempts.all(attempt => varied.has(attempt))
    for i, reply in replies {
      if reply.end is :status(201) {
        expect json.decode<Sent>(reply.body) == varied[i] and saved.contains(reply.body)
      }
    }

    retries = tasks.map_index(varied.size, i => post_with_key(admin, i))
    expect retries.all(reply => reply.status() == 201)
    listed = admin.get("/learners/ann/attempts").body
    expect retries.all(reply => listed.contains(reply.body))
    expect json.decode<Listed>(listed).attempts.sorted_by(attempt => attempt.hints) == varied
  })
}
