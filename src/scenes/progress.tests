// A learner's scores and recommendation, as they follow the attempts, the date and the revision.
import server/scenarios { TestClient, kill, start }
import ./steps {
  add_account, add_attempt, add_curriculum, add_exercises, add_skill, class_day, failed, get_as_of,
  log_in, next_of, passed, score_of, today, with_class, with_server,
}

test "scores replay the same after a crash, later attempts and a change of the rules"
    with scenarios {
  with_server(() => {
    admin = log_in("admin")
    add_curriculum(admin, on_loops: ["count", "sum"])
    for exercise in ["count", "sum"] { add_attempt(admin, "ann", passed(exercise, "2027-02-20")) }

    replay = "/learners/ann/skills?date=2027-02-26&revision=6"
    first = admin.get(replay)
    expect first.int_at("skills.loops.score") == 76
      and first.text_at("skills.loops.status") == "mastered"
    expect admin.get("/learners/ann/skills?date=2027-02-26").body == first.body
    expect admin.get("/learners/anna/skills").text_at("skills.loops.status") == "not_started"

    add_attempt(admin, "ann", passed("count"))
    expect admin.put("/skills/loops", `{"title":"Loops","half_life_days":9}`).status() == 200
    kill()
    start([])
    expect admin.get(replay).body == first.body

    latest = admin.get("/learners/ann/skills")
    expect latest.text_at("date") == today and latest.int_at("revision") == 7
    expect latest.int_at("skills.loops.score") == 60
    expect admin.get("/learners/ann/skills?revision=8").status() == 404
    expect admin.get("/learners/ann/skills?date=tomorrow").status() == 400
  })
}

test "a learner is led from loops to sorting, and back when loops fade" with scenarios {
  with_server(() => {
    app = add_account("app", :classroom)
    empty = app.get("/learners/ann/next")
    expect empty.text_at("kind") == "nothing" and empty.json_at("exercise") == "null"
    expect empty.text_at("explanation") == "There are no skills yet."

    add_curriculum(log_in("admin"), on_loops: ["count", "sum"])
    for exercise in ["count", "sum"] {
      expect next_of(app, "ann") == "new {exercise}"
      add_attempt(app, "ann", passed(exercise))
    }

    expect next_of(app, "ann") == "new bubble"
    later = app.get("/learners/ann/next?date=2027-04-01")
    expect later.text_at("kind") == "review" and later.json_at("skills") == `["loops"]`
  })
}

test "a learner who fails at sorting is checked on loops" with scenarios {
  with_server(() => {
    admin = log_in("admin")
    add_curriculum(admin, on_loops: ["count", "sum"])
    for id in ["count", "sum"] { add_attempt(admin, "ann", passed(id, "2027-02-25")) }
    add_attempt(admin, "ann", failed("bubble"))
    expect admin.get("/learners/ann/skills").json_at("skills.loops")
      == `{"score":73,"status":"mastered","credit":78,"blame":5,"exercises":2}`
    expect next_of(admin, "ann") == "diagnostic count"

    add_attempt(admin, "ann", passed("count"))
    expect admin.get("/learners/ann/skills").int_at("skills.sorting.blame") == 40
    expect next_of(admin, "ann") == "review merge"
  })
}

test "a recommendation can be replayed under an earlier revision" with scenarios {
  with_server(() => {
    admin = log_in("admin")
    add_curriculum(admin, on_loops: ["count", "sum"])
    for id in ["count", "sum"] { add_attempt(admin, "ann", passed(id)) }
    first = admin.get("/learners/ann/next")
    expect first.text_at("exercise") == "bubble" and first.int_at("revision") == 6

    expect admin.put("/skills/loops", `{"title":"Loops","mastery_exercises":3}`).status() == 200
    expect admin.get("/learners/ann/next").text_at("kind") == "nothing"
    expect admin.get("/learners/ann/next?revision=6").body == first.body

    // "sum" came in revision 4, so before that Ann's pass of it is ignored.
    expect admin.get("/learners/ann/next?revision=3").json_at("skills") == `["loops"]`
    expect admin.get("/learners/ann/next?revision=8").status() == 404
  })
}

// Jo passed three exercises, and two days later failed one of them and a fourth.
fn with_jo(hints_at_c: Int, hints_in_failures: Int, scene: fn(TestClient)) {
  with_class(["jo"], teacher => {
    for id in ["a", "b"] { add_attempt(teacher, "jo", passed(id, "2027-01-04")) }
    add_attempt(teacher, "jo", passed("c", "2027-01-04", hints_at_c))
    for id in ["a", "d"] {
      add_attempt(teacher, "jo", failed(id, class_day, hints_in_failures))
    }

    scene(teacher)
  })
}

test "a retry that would restore mastery comes before repeats that are worth a point"
    with scenarios {
  with_jo(hints_at_c: 0, hints_in_failures: 0, teacher => {
    expect next_of(teacher, "jo", class_day) == "review a"
    add_attempt(teacher, "jo", passed("a", class_day))
    expect score_of(teacher, "jo", "loops", class_day) == "78 mastered"
      and next_of(teacher, "jo", class_day) == "new bubble"
  })
}

test "a repeat that can add a quarter of its points comes before a retry of the day's failure"
    with scenarios {
  with_jo(hints_at_c: 1, hints_in_failures: 0, teacher => {
    expect next_of(teacher, "jo", class_day) == "review c"
  })
}

test "even a retry that would only lift blame comes before a repeat worth a point" with scenarios {
  with_jo(hints_at_c: 0, hints_in_failures: 4, teacher => {
    reply = teacher.get("/learners/jo/next?date=2027-01-06")
    expect next_of(teacher, "jo", class_day) == "review a" and reply.contains("can win points back")
  })
}

test "a pass for one skill can end another's mastery, and a failure can bring it back"
    with scenarios {
  with_class(["di"], teacher => {
    add_exercises(teacher, ["heap", "quick", "shell"], ["sorting"])
    for id in ["bubble", "heap", "merge"] { add_attempt(teacher, "ann", passed(id, "2027-01-04")) }
    for id in ["quick", "shell"] { add_attempt(teacher, "ann", failed(id, "2027-01-04")) }
    expect score_of(teacher, "ann", "sorting", "2027-01-05") == "100 mastered"

    add_attempt(teacher, "ann", passed("a", "2027-01-05"))
    expect score_of(teacher, "ann", "sorting", "2027-01-05") == "40 struggling"

    add_attempt(teacher, "ann", failed("a", class_day))
    expect score_of(teacher, "ann", "sorting", class_day) == "100 mastered"
  })
}

test "a skill is out of reach if all of its exercises use one that builds on it" with scenarios {
  with_class(["di"], teacher => {
    add_skill(teacher, "lists")
    add_skill(teacher, "search", needs: ["lists"])
    add_exercises(teacher, ["find", "scan"], ["lists", "search"])
    for id in ["a", "b", "bubble", "merge"] { add_attempt(teacher, "ann", passed(id, class_day)) }

    reply = get_as_of(teacher, "/learners/ann/next", class_day)
    expect reply.text_at("kind") == "nothing" and reply.json_at("skills") == `["lists"]`
  })
}

test "among many equal prerequisites, rounding by id decides which are likely gaps" with scenarios {
  (count, next, words) = each(
    (3, "diagnostic p1a", "a gap in P1, P2, P3 or Top."),
    (5, "diagnostic p1a", "a gap in P1 or Top."),
    (6, "review final", "Top has lost"),
  )

  with_server(() => {
    (admin, needed) = (log_in("admin"), List.filled_by(count, i => "p{i + 1}"))
    for skill in needed {
      add_skill(admin, skill)
      for id in ["{skill}a", "{skill}b"] {
        add_exercises(admin, [id], [skill])
        add_attempt(admin, "ann", passed(id, "2027-01-05"))
      }
    }

    add_skill(admin, "top", needs: needed)
    add_exercises(admin, ["final"], ["top"])
    add_attempt(admin, "ann", failed("final", class_day))
    expect next_of(admin, "ann", class_day) == next
    expect get_as_of(admin, "/learners/ann/next", class_day).text_at("explanation").contains(words)
  })
}
