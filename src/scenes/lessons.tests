// A class's lesson, and its groups.
import server/scenarios
import ./steps {
  add_attempt, add_exercises, add_skill, failed, log_in, passed, put_class, with_red_class,
  with_server,
}

test "a lesson has at most the groups that are wanted, and lists the rest" with scenarios {
  with_red_class(teacher => {
    path = "/classes/red/lesson?date=2027-01-06"
    first = `{"date":"2027-01-06","revision":8,"groups":[`
      + `{"exercise":"a","learners":["bo","cy","di","ed"]}`
    expect teacher.get(path).body
      == first + `,{"exercise":"bubble","learners":["ann"]}],"unplaced":[]}`
    expect teacher.get("{path}&groups=1").body == first + `],"unplaced":["ann"]}`
    expect teacher.get("{path}&groups=10").body == teacher.get(path).body
    for count in [0, 11] { expect teacher.get("{path}&groups={count}").status() == 400 }
    expect teacher.get("{path}&revision=9").status() == 404
  })
}

test "a lesson avoids the day's failures, and has no place for one who has finished"
    with scenarios {
  with_red_class(teacher => {
    path = "/classes/red/lesson?date=2027-01-05"
    first_two = `{"date":"2027-01-05","revision":8,"groups":[`
      + `{"exercise":"c","learners":["bo","cy","di"]},{"exercise":"a","learners":["ed"]}`
    expect teacher.get(path).body
      == first_two + `,{"exercise":"bubble","learners":["ann"]}],"unplaced":[]}`

    for id in ["bubble", "merge"] { add_attempt(teacher, "ann", passed(id, "2027-01-05")) }
    expect teacher.get(path).body == first_two + `],"unplaced":["ann"]}`
  })
}

test "a lesson has four groups by default" with scenarios {
  with_server(() => {
    (admin, ids) = (log_in("admin"), List.filled_by(5, i => "n{i}"))
    expect put_class(admin, "red", ids).status() == 200
    for id in ids {
      add_skill(admin, id)
      add_exercises(admin, [id], [id])
      add_attempt(admin, id, failed(id, "2027-02-28"))
    }

    expect admin.get("/classes/red/lesson").json_at("unplaced") == `["n4"]`
  })
}
