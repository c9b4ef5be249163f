// The steps that the scenes in this folder share. A scene runs the real server on a simulated
// network, disk and clock.
//
// A step that's named for an HTTP method returns the reply, whatever it is. One whose name begins
// with `add` expects the server to accept it.
import json
import server/scenarios { Reply, TestClient, anonymous, as_user }
import /src/access { Role }
import /src/main

pub fn with_server(scene: fn()) {
  scenarios.run(main.main, settings: ["ADMIN_NAME=admin", "ADMIN_PASSWORD=admin password"], scene)
}

// Each account's password is its name, and then " password".
pub fn post_login(name: Str) -> Reply {
  anonymous().post("/login", "name={name}&password={name}+password", :form)
}

pub fn log_in(name: Str) -> TestClient { as_user(name).with_login(post_login(name)) }

pub fn post_account(admin: TestClient, name: Str, role: Role) -> Reply {
  body = json.object().put("name", name).put("password", "{name} password").put("role", role.name)
  admin.post("/accounts", body.finish())
}

pub fn add_account(name: Str, role: Role) -> TestClient {
  expect post_account(log_in("admin"), name, role).status() == 201
  log_in(name)
}
