// Keeping classes, and taking a deleted learner out of them.
import tasks
import server/scenarios { anonymous, kill, start }
import ./steps { add_account, log_in, put_class, with_red_class }

test "classes outlast a restart, lose a deleted learner, and change nobody's scores"
    with scenarios {
  with_red_class(teacher => {
    scores = teacher.get("/learners/ann/skills").body
    expect put_class(teacher, "blue", ["zed", "bo"]).body
      == `{"id":"blue","title":"Blue","learners":["bo","zed"]}`
    expect teacher.get("/curriculum").int_at("revision") == 8

    expect teacher.delete("/learners/bo").status() == 204
    kill()
    start([])
    expect teacher.get("/classes").body
      == `{"classes":[{"id":"blue","title":"Blue","learners":["zed"]},`
        + `{"id":"red","title":"Red","learners":["ann","cy","di","ed"]}]}`

    expect teacher.delete("/classes/red").status() == 204
    expect teacher.delete("/classes/red").status() == 404
    for route in ["report", "lesson"] { expect teacher.get("/classes/red/{route}").status() == 404 }
    expect teacher.get("/learners/ann/skills").body == scores

    expect put_class(teacher, "blue", ["cy"], title: "Navy").status() == 200
    expect teacher.get("/classes").body
      == `{"classes":[{"id":"blue","title":"Navy","learners":["cy"]}]}`
  })
}

test "a class has a title, and up to 100 different learners" with scenarios {
  with_red_class(teacher => {
    (before, crowd) = (teacher.get("/classes").body, List.filled_by(101, i => "learner-{i}"))
    expect put_class(teacher, "red", ["ann", "bo", "ann"]).status() == 400
    expect put_class(teacher, "red", crowd).status() == 400
    expect put_class(teacher, "red", ["Ann"]).status() == 400
    expect put_class(teacher, "red", ["ann"], title: " ").status() == 400
    for body in [`{"title":"Red"}`, `{"title":"Red","learners":null}`, `{"learners":[]}`] {
      expect teacher.put("/classes/red", body).status() == 400
    }

    expect teacher.get("/classes").body == before
    expect put_class(teacher, "red", crowd[1..]).int_at("learners.size") == 100
    expect put_class(teacher, "red", []).int_at("learners.size") == 0
    expect teacher.get("/classes/red/report").body
      == `{"date":"2027-03-01","revision":8,"learners":{},"gaps":[]}`
    expect teacher.get("/classes/red/lesson").body
      == `{"date":"2027-03-01","revision":8,"groups":[],"unplaced":[]}`
  })
}

test "classes are for teachers and admins" with scenarios {
  with_red_class(_ => {
    app = add_account("app", :classroom)
    for (client, status) in [(anonymous(), 401), (app, 403), (log_in("admin"), 200)] {
      expect client.get("/classes").status() == status
      expect client.get("/classes/red/report").status() == status
      expect client.get("/classes/red/lesson").status() == status
      expect put_class(client, "red", []).status() == status
      expect client.delete("/classes/red").status() == if status == 200 { 204 } else { status }
    }
  })
}

test "two learners who are deleted at the same time both leave their class" with scenarios {
  with_red_class(teacher => {
    statuses = simulate(only: [], () => tasks.map_index(2, i => {
      teacher.delete("/learners/{["ann", "bo"][i]}").status()
    }))

    expect statuses == [204, 204]
    expect teacher.get("/classes").json_at("classes.0.learners") == `["cy","di","ed"]`
  })
}

test "whatever fails, a learner loses their attempts and their classes together" with scenarios {
  with_red_class(teacher => {
    expect put_class(teacher, "blue", ["bo"]).status() == 200
    reply = simulate(() => teacher.delete("/learners/bo"))
    attempts = teacher.get("/learners/bo/attempts").int_at("attempts.size")
    places = teacher.get("/classes").body.count(`"bo"`)
    expect (attempts, places) == (0, 0)
      or ((attempts, places) == (3, 2) and reply.end is not :status(204))
  })
}
