// These tests start the real server again and again on the same data, with different settings.
import json { Json }
import server/scenarios { HostProcess, TestClient, anonymous, as_user, becomes_true, start_command }
import /src/main
import ./steps {
  add_attempt, add_curriculum, log_in, passed, post_account, post_login, with_server,
}

fn with_no_server(scene: fn()) {
  scenarios.run(main.main, autostart: false, settings: ["PORT=8090", "DATA=data"], scene)
}

fn adding(name: Str) -> Text { "ADMIN_NAME={name} ADMIN_PASSWORD='{name} password'" }

fn is_serving() -> Bool { anonymous().get("/healthz").end is :status(200) }

// Starts the server with just these settings, and waits until it serves or exits.
fn launch(variables: Str) -> HostProcess {
  server = start_command(variables)
  expect becomes_true(30s, () => server.exit_code() is not none or is_serving())
  server
}

// Returns the server's log.
fn while_serving(variables: Str, steps: fn()) -> Text {
  server = launch(variables)
  expect server.exit_code() is none
  steps()
  server.signal(:term)
  expect server.wait_for_exit(30s) == 0
  server.stderr()
}

data Account is Json { name: Text, role: Text }
data Accounts is Json { accounts: List<Account> }

// Each account's role, by its name.
fn roles(admin: TestClient) -> Map<Text, Text> {
  Map.of(json.decode<Accounts>(admin.get("/accounts").body).accounts, one => (one.name, one.role))
}

test "one start replaces an admin, whose work stays, and later starts change nothing"
    with scenarios {
  with_no_server(() => {
    var first = anonymous()
    _ = while_serving(adding("admin"), () => {
      first = log_in("admin")
      expect post_account(first, "tess", :teacher).status() == 201
      add_curriculum(first)
      add_attempt(first, "ann", passed("a"))
    })

    replacing = "{adding("second")} REMOVE_ADMIN=admin"
    for variables in [replacing, replacing, "REMOVE_ADMIN=tess", adding("admin"), adding("Admin")] {
      _ = while_serving(variables, () => {
        expect first.get("/accounts").status() == 401 and post_login("admin").status() == 401
        expect roles(log_in("second")) == Map.of_pairs([("second", "admin"), ("tess", "teacher")])
        expect log_in("tess").get("/learners/ann/skills").int_at("skills.loops.score") == 40
      })
    }
  })
}

test "the only admin isn't removed, and the start fails" with scenarios {
  with_no_server(() => {
    _ = while_serving(adding("admin"), () => {
      expect post_account(log_in("admin"), "tess", :teacher).status() == 201
    })

    // The last two try to add an admin and don't, for a short password and a name that's taken.
    others = each("", adding("admin"), "ADMIN_NAME=second ADMIN_PASSWORD=x", adding("tess"))
    refused = launch("{others} REMOVE_ADMIN=admin")
    expect refused.exit_code() == 2
    expect refused.stderr().contains("REMOVE_ADMIN") and refused.stderr().contains("only admin")

    _ = while_serving("", () => {
      expect roles(log_in("admin")) == Map.of_pairs([("admin", "admin"), ("tess", "teacher")])
    })
  })
}

test "an empty REMOVE_ADMIN or TIME_ZONE is the same as none, and the name ignores capitals"
    with scenarios {
  with_no_server(() => {
    _ = while_serving(adding("admin"), () => {})
    _ = while_serving("{adding("second")} TIME_ZONE= REMOVE_ADMIN=", () => {
      expect post_login("admin").status() == 200 and post_login("second").status() == 200
    })

    _ = while_serving("REMOVE_ADMIN=ADMIN", () => {
      expect post_login("admin").status() == 401 and post_login("second").status() == 200
    })
  })
}

type Name = ann | bo | cy

// The settings of one start, and a teacher whom an admin then tries to add.
data Start { added: Name?, removed: Name?, teacher: Name? }

// A plain record of what the server should hold.
type Accounting {
  roles: Map<Text, Text> = Map(),
  ever_admins: Set<Text> = Set(),
  sessions: Map<Text, TestClient> = Map(),
  ended_sessions: List<TestClient> = [],
}

fn Accounting.admins(self) -> List<Text> { @roles.keys().filter(name => @roles[name] == "admin") }

fn Accounting.expect_access(edit self) {
  for name in Name.all.map(one => one.name) {
    if @sessions.get(name) is some(earlier) {
      expect earlier.get("/accounts").status() == if @roles[name] == "admin" { 200 } else { 403 }
    }

    reply = post_login(name)
    expect reply.status() == if @roles.has(name) { 200 } else { 401 }
    if @roles.has(name) { @sessions[name] = as_user(name).with_login(reply) }
  }

  // Such a token stays dead even if a teacher has been given the name since.
  for removed in @ended_sessions {
    expect removed.get("/curriculum").status() == 401
      and post_account(removed, "spy", :teacher).status() == 401
  }

  expect @admins().is_empty() == @ever_admins.is_empty()
  for name in @admins() { expect roles(@sessions[name]) == @roles }
}

fn Accounting.try_start(edit self, start: Start) {
  var variables = ""
  if start.added?.name is some(name) {
    variables += adding(name)
    if not @roles.has(name) and not @ever_admins.has(name) {
      @roles[name] = "admin"
      @ever_admins.add(name)
    }
  }

  var is_no_admin = false
  if start.removed?.name is some(name) {
    variables += " REMOVE_ADMIN={name}"
    if @admins() == [Text(name)] {
      expect launch(variables).exit_code() == 2
      return
    }

    is_no_admin = not @admins().has(name)
    if not is_no_admin {
      _ = @roles.swap_remove(name)
      if @sessions.swap_remove(name) is some(session) { @ended_sessions.push(session) }
    }
  }

  log = while_serving(variables, () => {
    @expect_access()
    if start.teacher?.name is some(name) and @admins().first() is some(admin) {
      expect post_account(@sessions[admin], name, :teacher).status()
        == if @roles.has(name) { 409 } else { 201 }
      if not @roles.has(name) { @roles[name] = "teacher" }
    }
  })

  expect log.contains("isn't an admin") == is_no_admin
}

test "after any starts, a removed admin can do nothing, and the school still has one" (
  starts: [Start; 6],
) with scenarios {
  with_no_server(() => {
    var expected = Accounting {}
    for start in starts { expected.try_start(start) }
    _ = while_serving("", () => expected.expect_access())
  })
}

test "whatever fails as an admin is replaced, the old one is never served again" with scenarios {
  with_server(() => {
    first = log_in("admin")
    simulate(() => {
      scenarios.start(["ADMIN_NAME=second", "ADMIN_PASSWORD=second password", "REMOVE_ADMIN=admin"])
      expect first.get("/accounts").end is not :status(200)
    })

    scenarios.start([])
    expect first.get("/accounts").status() == 401
    expect roles(log_in("second")) == Map.of_pairs([("second", "admin")])
  })
}
