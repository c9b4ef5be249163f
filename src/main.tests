// The tests that go through every route of the real server. Those of one subject are in scenes/.
import server/access_test { Customer }
import server/request_search
import server/scenarios
import ./scenes/steps {
  add_account, add_attempt, add_curriculum, add_exercises, assign, failed, log_in, passed,
  put_class, today, with_server,
}
import ./server_model

test "the replies agree with the models, for any learner, date and revision" (seed: u64)
    with scenarios {
  with_server(() => {
    server_model.compare(seed, add_account("tess", :teacher), add_account("app", :classroom))
  })
}

// The school shares all of its data, so the next two tests are about its roles. They find each
// route by themselves, including any that are added later.
fn set_up_staff(name: Str) -> Customer {
  (admin, teacher) = (log_in("admin"), add_account("{name}-teacher", :teacher))
  app = add_account("{name}-app", :classroom)
  add_curriculum(teacher, on_loops: ["count", "sum"])
  add_exercises(teacher, ["insert"], ["sorting", "loops"])
  every_field = `{"title":"Unused","prerequisites":["loops","sorting"],"mastery_score":80,`
    + `"mastery_exercises":3,"half_life_days":30,"hint_cost_percent":20}`
  expect teacher.put("/skills/unused", every_field).status() == 200
  add_attempt(app, "ann", passed("count"))
  add_attempt(app, "ann", failed("bubble"))
  expect put_class(teacher, "red", ["ann", "bo"]).status() == 200
  expect assign(teacher, "blue", ["ann"], "sum", today).status() == 200
  Customer {
    people: [teacher, app],
    staff: [admin],
    staff_only: ["/accounts/*"],
    refused: [(app, "PUT DELETE /*"), (app, "GET /classes/*")],
  }
}

test "each route refuses the roles that may not use it" with scenarios {
  set_time_limit(5m)
  access_test.run(with_server, set_up_staff, [:shared("/*")])
}

// This fails if a generated request breaks a rule in state.stet, causes a panic or gets a 500.
test "no sequence of requests breaks a rule" (seed: request_search.Seed) with scenarios {
  request_search.run(with_server, seed, set_up_staff)
}
