// A class's assignment: saving it, who is recommended it, and who isn't ready for it.
import tasks
import server/scenarios { TestClient, kill, start }
import ./steps {
  add_account, add_attempt, add_exercises, add_skill, assign, class_day, failed, next_of, passed,
  post_attempt, put_class, red_report, retire, score_of, with_class, with_red_class,
}

const red_learners: List<Text> = ["ann", "bo", "cy", "di", "ed"]

const plain_red = `{"id":"red","title":"Red","learners":["ann","bo","cy","di","ed"]}`

const assigned_red = `{"id":"red","title":"Red","learners":["ann","bo","cy","di","ed"],`
  + `"assignment":{"exercise":"d","date":"2027-01-06"}}`

// Runs a scene in which Red is assigned `d` for 2027-01-06.
fn with_assignment(scene: fn(TestClient)) {
  with_red_class(teacher => {
    expect assign(teacher, "red", red_learners, "d").body == assigned_red
    scene(teacher)
  })
}

fn red_groups(teacher: TestClient) -> Text {
  teacher.get("/classes/red/lesson?date=2027-01-06").json_at("groups")
}

test "an assignment outlasts a restart and a deleted learner, and makes no revision"
    with scenarios {
  with_assignment(teacher => {
    kill()
    start([])
    expect teacher.get("/classes").body == `{"classes":[` + assigned_red + "]}"
    expect teacher.get("/curriculum").int_at("revision") == 8
    expect next_of(teacher, "bo", class_day) == "assigned d"

    expect teacher.delete("/learners/bo").status() == 204
    expect next_of(teacher, "bo", class_day) == "new a"
      and next_of(teacher, "di", class_day) == "assigned d"
    expect teacher.get("/classes").json_at("classes.0") == assigned_red.replace(`"bo",`, "")
  })
}

test "an assignment needs a known exercise and a date, which may be any day" with scenarios {
  with_assignment(teacher => {
    for assignment in [
      `{"exercise":"zzz","date":"2027-01-06"}`,
      `{"exercise":"d","date":"2027-02-30"}`,
      `{"exercise":"d"}`,
      `{"date":"2027-01-06"}`,
    ] {
      body = `{"title":"Pink","learners":[],"assignment":` + assignment + "}"
      expect teacher.put("/classes/red", body).status() == 400
      expect teacher.get("/classes").json_at("classes.0") == assigned_red
    }

    retire(teacher, "c", "loops")
    for date in ["0001-01-01", "9999-12-31"] {
      expect assign(teacher, "red", [], "c", date).text_at("assignment.date") == date
    }
  })
}

test "a class that's put with no assignment, or with null, loses the one that it had"
    with scenarios {
  ending = each("}", `,"assignment":null}`)
  with_assignment(teacher => {
    body = `{"title":"Red","learners":["ann","bo","cy","di","ed"]` + ending
    expect teacher.put("/classes/red", body).body == plain_red
    expect teacher.get("/classes").json_at("classes.0") == plain_red
    expect next_of(teacher, "di", class_day) == "new a"
  })
}

test "an assigned exercise goes first, in the report and the lesson too" with scenarios {
  with_assignment(teacher => {
    (app, report) = (add_account("app", :classroom), red_report(teacher))
    for learner in red_learners {
      expect app.get("/learners/{learner}/next?date=2027-01-06").body
        == `{"date":"2027-01-06","revision":8,"kind":"assigned","exercise":"d","skills":["loops"],`
          + `"explanation":"A teacher assigned \"D\" to Red."}`
      expect report.json_at("learners.{learner}.next")
        == `{"kind":"assigned","exercise":"d","skills":["loops"]}`
    }

    expect report.json_at("learners.bo.stuck") == `["loops"]`
    expect red_groups(teacher) == `[{"exercise":"d","learners":["ann","bo","cy","di","ed"]}]`
    expect app.get("/learners/ann/skills?date=2027-01-06").int_at("skills.loops.score") == 80
  })
}

test "an assignment is only for its date and its class, even if it was passed before"
    with scenarios {
  with_assignment(teacher => {
    for date in ["2027-01-05", "2027-01-07"] {
      expect next_of(teacher, "di", date) == "new a"
      expect next_of(teacher, "ed", date) == "diagnostic a"
    }

    expect next_of(teacher, "zed", class_day) == "new a"
    expect assign(teacher, "red", red_learners, "a").status() == 200
    expect next_of(teacher, "ann", class_day) == "assigned a"
  })
}

test "an attempt on the day ends an assignment for that learner" with scenarios {
  with_assignment(teacher => {
    add_attempt(teacher, "ann", passed("d", class_day))
    add_attempt(teacher, "di", failed("d", class_day))
    add_attempt(teacher, "bo", passed("d", "2027-01-07"))
    expect next_of(teacher, "ann", class_day) == "new bubble"
      and next_of(teacher, "di", class_day) == "review a"
    expect red_groups(teacher)
      == `[{"exercise":"d","learners":["bo","cy","ed"]},{"exercise":"a","learners":["di"]},`
        + `{"exercise":"bubble","learners":["ann"]}]`
  })
}

test "of a learner's assignments, the first class's that applies wins" with scenarios {
  with_assignment(teacher => {
    expect assign(teacher, "blue", ["ann"], "merge").status() == 200
    expect teacher.get("/learners/ann/next?date=2027-01-06").body
      == `{"date":"2027-01-06","revision":8,"kind":"assigned","exercise":"merge",`
        + `"skills":["sorting"],"explanation":"A teacher assigned \"Merge\" to Blue."}`
    expect red_report(teacher).text_at("learners.ann.next.exercise") == "merge"
    expect red_groups(teacher)
      == `[{"exercise":"d","learners":["bo","cy","di","ed"]},`
        + `{"exercise":"merge","learners":["ann"]}]`

    add_attempt(teacher, "ann", passed("merge", class_day))
    expect next_of(teacher, "ann", class_day) == "assigned d"
    expect teacher.delete("/classes/red").status() == 204
    expect next_of(teacher, "ann", class_day) == "new bubble"
  })
}

test "an assignment doesn't apply under a revision that has retired its exercise, or lacks it"
    with scenarios {
  with_assignment(teacher => {
    retire(teacher, "d", "loops")
    expect next_of(teacher, "di", class_day) == "new a"
    expect teacher.get("/classes").json_at("classes.0") == assigned_red
    expect next_of(teacher, "di", class_day, revision: 8) == "assigned d"
    expect next_of(teacher, "di", class_day, revision: 5) == "new a"
  })
}

test "an assignment waits until the learner has mastered its prerequisites" with scenarios {
  with_assignment(teacher => {
    expect assign(teacher, "blue", red_learners, "merge").status() == 200
    expect next_of(teacher, "ann", class_day) == "assigned merge"
      and next_of(teacher, "di", class_day) == "assigned d"

    expect assign(teacher, "red", red_learners, "merge").status() == 200
    expect next_of(teacher, "di", class_day) == "new a"
      and next_of(teacher, "ed", class_day) == "diagnostic a"
    expect red_groups(teacher)
      == `[{"exercise":"a","learners":["bo","cy","di","ed"]},`
        + `{"exercise":"merge","learners":["ann"]}]`

    for id in ["a", "b"] { add_attempt(teacher, "di", passed(id, class_day)) }
    expect next_of(teacher, "di", class_day) == "assigned merge"
  })
}

test "two classes that are assigned at the same time still go by their ids" with scenarios {
  with_red_class(teacher => {
    statuses = simulate(only: [], () => tasks.map_index(2, i => {
      assign(teacher, ["red", "blue"][i], ["di"], ["d", "c"][i]).status()
    }))

    expect statuses == [200, 200] and next_of(teacher, "di", class_day) == "assigned c"
  })
}

test "whatever fails, learners get the assignment that their class shows" with scenarios {
  with_assignment(teacher => {
    reply = simulate(() => assign(teacher, "red", ["di", "zed"], "c"))
    shown = teacher.get("/classes").text_at("classes.0.assignment.exercise")
    found = ["di", "ed", "zed"].map(learner => next_of(teacher, learner, class_day))
    expect (shown == "c" and found == ["assigned c", "diagnostic a", "assigned c"])
      or (shown == "d"
        and found == ["assigned d", "assigned d", "new a"]
        and reply.end is not :status(200))
  })
}

const mixed_learners: List<Text> = ["di", "cy", "ann"]

// Ann's loops have faded, Cy has mastered them, and Di has no attempts.
fn with_mixed_class(exercise: Str, scene: fn(TestClient)) {
  with_class([], teacher => {
    for id in ["a", "b"] {
      add_attempt(teacher, "ann", passed(id, "2026-12-20"))
      add_attempt(teacher, "cy", passed(id, "2027-01-05"))
    }

    expect assign(teacher, "red", mixed_learners, exercise).status() == 200
    scene(teacher)
  })
}

fn not_ready_in(teacher: TestClient) -> Text { red_report(teacher).json_at("not_ready") }

test "a report says who isn't ready for the class's assignment, and what they lack" with scenarios {
  with_mixed_class("bubble", teacher => {
    expect score_of(teacher, "ann", "loops", class_day) == "68 faded"
    expect ["ann", "cy", "di"].map(learner => next_of(teacher, learner, class_day))
      == ["review c", "assigned bubble", "new a"]
    expect not_ready_in(teacher) == `{"ann":["loops"],"di":["loops"]}`

    expect assign(teacher, "red", mixed_learners, "d").status() == 200
    expect not_ready_in(teacher) == `{}`
  })
}

test "`not_ready` lists the prerequisites that a learner lacks, however far down" with scenarios {
  with_mixed_class("bubble", teacher => {
    add_skill(teacher, "trees", needs: ["sorting"])
    add_exercises(teacher, ["tree"], ["trees"])
    expect assign(teacher, "red", mixed_learners, "tree").status() == 200
    expect not_ready_in(teacher)
      == `{"ann":["loops","sorting"],"cy":["sorting"],"di":["loops","sorting"]}`
  })
}

test "`not_ready` is only for the class's own assignment, on its date, unless retired or missing"
    with scenarios {
  with_mixed_class("bubble", teacher => {
    expect not red_report(teacher, "2027-01-05").contains("not_ready")

    retire(teacher, "bubble", "sorting")
    for revision in [5, 8, 9] {
      reply = red_report(teacher, class_day, revision)
      expect reply.status() == 200 and reply.contains("not_ready") == (revision == 8)
    }

    expect assign(teacher, "blue", mixed_learners, "merge").status() == 200
    expect put_class(teacher, "red", mixed_learners).status() == 200
    expect not red_report(teacher).contains("not_ready")
  })
}

test "a skill that's put with only a title loses its prerequisites, which frees an assignment"
    with scenarios {
  with_class(["di"], teacher => {
    expect assign(teacher, "red", ["di"], "bubble").status() == 200
    expect next_of(teacher, "di", class_day) == "new a"

    expect teacher.put("/skills/sorting", `{"title":"Sorts"}`).int_at("revision") == 9
    expect teacher.get("/curriculum").json_at("skills.sorting.prerequisites") == "[]"
    expect next_of(teacher, "di", class_day) == "assigned bubble" and not_ready_in(teacher) == `{}`
  })
}

test "removing the day's attempt brings an assignment back, and assigning another day's ends it"
    with scenarios {
  with_class(["di"], teacher => {
    expect assign(teacher, "red", ["di"], "d").status() == 200
    attempt = post_attempt(teacher, "di", failed("d", class_day)).text_at("id")
    expect next_of(teacher, "di", class_day) == "review a"
    expect teacher.delete("/learners/di/attempts/{attempt}").status() == 204
    expect next_of(teacher, "di", class_day) == "assigned d"

    expect assign(teacher, "red", ["di"], "c", "2027-01-07").status() == 200
    expect next_of(teacher, "di", class_day) == "new a"
    expect next_of(teacher, "di", "2027-01-07") == "assigned c"
  })
}

test "`not_ready` can name one of the assignment's own skills, even once it's been passed"
    with scenarios {
  with_class(["di"], teacher => {
    add_exercises(teacher, ["mix"], ["loops", "sorting"])
    expect assign(teacher, "red", ["di"], "mix").status() == 200
    expect not_ready_in(teacher) == `{"di":["loops"]}`

    add_attempt(teacher, "di", passed("mix", class_day))
    expect not_ready_in(teacher) == `{"di":["loops"]}`
  })
}
