// These tests start the real server again and again on the same data, with different settings.
import json { Json }
import server/scenarios {
  HostProcess, Reply, TestClient, anonymous, as_user, becomes_true, start_command,
}
import ./main

fn with_no_server(scene: fn()) {
  scenarios.run(main.main, autostart: false, settings: ["PORT=8090", "DATA=data"], scene)
}

fn adding(name: Str) -> Text { "ADMIN_NAME={name} ADMIN_PASSWORD='{name} password'" }

fn is_serving() -> Bool { anonymous().get("/healthz").end is :status(200) }

// Starts the server with just these settings, and waits until it serves or exits.
fn launch(variables: Str) -> HostProcess {
  server = start_command(variables)
  expect becomes_true(30s, () => server.exit_code() is not none or is_serving())
  server
}

// Returns the server's log.
fn while_serving(variables: Str, steps: fn()) -> Text {
  server = launch(variables)
  expect server.exit_code() is none
  steps()
  server.signal(:term)
  expect server.wait_for_exit(30s) == 0
  server.stderr()
}

fn try_log_in(name: Str) -> Reply {
  anonymous().post("/login", "name={name}&password={name}+password", :form)
}

fn log_in(name: Str) -> TestClient { as_user(name).with_login(try_log_in(name)) }

fn add_teacher(admin: TestClient, name: Str) -> Int {
  body = json.object().put("name", name).put("password", "{name} password").put("role", "teacher")
  admin.post("/accounts", body.finish()).status()
}

data Account is Json { name: Text, role: Text }
data Accounts is Json { accounts: List<Account> }

// Each account's role, by its name.
fn roles(admin: TestClient) -> Map<Text, Text> {
  Map.of(json.decode<Accounts>(admin.get("/accounts").body).accounts, one => (one.name, one.role))
}

test "one start replaces an admin, whose work stays, and later starts change nothing"
    with scenarios {
  with_no_server(() => {
    var first = anonymous()
    _ = while_serving(adding("admin"), () => {
      first = log_in("admin")
      expect add_teacher(first, "tess") == 201
      expect first.put("/skills/loops", `{"title":"Loops"}`).status() == 200
      expect first.put("/exercises/a", `{"title":"A","skills":{"loops":40}}`).status() == 200
      attempt = `{"exercise":"a","date":"2027-03-01","passed":true}`
      expect first.post("/learners/ann/attempts", attempt).status() == 201
    })

    replacing = "{adding("second")} REMOVE_ADMIN=admin"
    for variables in [replacing, replacing, "REMOVE_ADMIN=tess", adding("admin"), adding("Admin")] {
      _ = while_serving(variables, () => {
        expect first.get("/accounts").status() == 401 and try_log_in("admin").status() == 401
        expect roles(log_in("second")) == Map.of_pairs([("second", "admin"), ("tess", "teacher")])
        expect log_in("tess").get("/learners/ann/skills").int_at("skills.loops.score") == 40
      })
    }
  })
}

test "the only admin isn't removed, and the start fails" with scenarios {
  with_no_server(() => {
    _ = while_serving(adding("admin"), () => { expect add_teacher(log_in("admin"), "tess") == 201 })

    // The last two try to add an admin and don't, for a short password and a name that's taken.
    others = each("", adding("admin"), "ADMIN_NAME=second ADMIN_PASSWORD=x", adding("tess"))
    refused = launch("{others} REMOVE_ADMIN=admin")
    expect refused.exit_code() == 2
    expect refused.stderr().contains("REMOVE_ADMIN") and refused.stderr().contains("only admin")

    _ = while_serving("", () => {
      expect roles(log_in("admin")) == Map.of_pairs([("admin", "admin"), ("tess", "teacher")])
    })
  })
}
