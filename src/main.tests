// These tests run the real server on a simulated network, disk and clock.
import server/scenarios { TestClient, anonymous, as_user }

fn with_server(scene: fn()) {
  scenarios.run(main, settings: ["ADMIN_NAME=admin", "ADMIN_PASSWORD=admin password"], scene)
}

fn log_in(name: Str) -> TestClient {
  as_user(name)
    .with_login(anonymous().post("/login", "name={name}&password={name}+password", :form))
}

test "a skill is saved with defaults for the rules that it leaves out" with scenarios {
  with_server(() => {
    expect anonymous().put("/skills/loops", `{"title":"Loops"}`).status() == 401
    saved = log_in("admin").put("/skills/loops", `{"title":"Loops","half_life_days":30}`)
    expect saved.int_at("half_life_days") == 30 and saved.int_at("mastery_score") == 70
  })
}

test "a skill whose rules make no sense is refused" with scenarios {
  with_server(() => {
    admin = log_in("admin")
    for body in [
      `{"title":" "}`,
      `{"title":"Loops","mastery_exercises":1}`,
      `{"title":"Loops","mastery_score":101}`,
      `{"title":"Loops","half_life_days":0}`,
      `{"title":"Loops","half_life":30}`,
    ] {
      expect admin.put("/skills/loops", body).status() == 400
    }

    expect admin.put("/skills/Loops", `{"title":"Loops"}`).status() == 404
  })
}
