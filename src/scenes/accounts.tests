// Accounts, their passwords and their tokens.
import random
import server/scenarios { TestClient, anonymous, kill, move_clock, start, wait }
import /src/access { Role }
import /src/schools
import ./steps { add_account, log_in, post_account, with_server }

test "only an admin adds and removes accounts" with scenarios {
  with_server(() => {
    (admin, teacher) = (log_in("admin"), add_account("tess", :teacher))
    expect post_account(teacher, "tom", :teacher).status() == 403
    expect post_account(admin, "tom", :admin).status() == 400
    expect post_account(admin, "tess", :teacher).status() == 409

    accounts = admin.get("/accounts")
    expect accounts.int_at("accounts.size") == 2
      and accounts.text_at("accounts.1.role") == "teacher"
    expect admin.delete("/accounts/{accounts.text_at("accounts.0.id")}").status() == 403
    expect admin.delete("/accounts/{accounts.text_at("accounts.1.id")}").status() == 204
    expect teacher.put("/skills/loops", `{"title":"Loops"}`).status() == 401
  })
}

test "a new password replaces the old one, and ends its sessions" with scenarios {
  with_server(() => {
    app = add_account("app", :classroom)
    change = `{"password":"app password","new_password":"another password"}`
    expect app.post("/password", change).status() == 200
    expect app.post("/logout", "").status() == 401
    expect anonymous().post("/login", `{"name":"app","password":"app password"}`).status() == 401
    expect anonymous().post("/login", `{"name":"app","password":"another password"}`).status()
      == 200
  })
}

fn is_signed_in(client: TestClient) -> Bool { client.get("/curriculum").status() == 200 }

test "200 computers can share a classroom account, also after a restart" with scenarios {
  with_server(() => {
    computers = [add_account("app", :classroom)] + List.filled_by(199, _ => log_in("app"))
    expect computers.count(is_signed_in) == 200
    kill()
    start([])
    expect computers.count(is_signed_in) == 200
  })
}

test "past 1,000 tokens, a sign-in ends the least recently used of the 32 oldest" with scenarios {
  with_server(() => {
    computers = [add_account("app", :classroom)] + List.filled_by(999, _ => log_in("app"))
    wait(24h)
    for i in 0..32 {
      if i != 5 { expect is_signed_in(computers[i]) }
    }

    expect is_signed_in(log_in("app"))
    expect not is_signed_in(computers[5]) and computers.count(is_signed_in) == 999
  })
}

data Computer { client: TestClient, last_day: Int }

test "a token works for 30 days or until it logs out, whoever else signs in" (seed: u64)
    with scenarios {
  with_server(() => {
    for role in [Role.classroom, Role.teacher] { _ = add_account(role.name, role) }
    var rng = random.new(seed), computers = List<Computer>(), day = 0
    for _ in 0..6 {
      name =
        schools.one_of(edit rng, [Role.classroom, Role.classroom, Role.teacher, Role.admin]).name
      for _ in 0..rng.below(33) {
        computers.push(Computer { client: log_in(name), last_day: day + 29 })
      }

      for edit computer in computers {
        if computer.last_day >= day and rng.below(10) == 0 {
          expect computer.client.post("/logout", "").status() == 204
          computer.last_day = -1
        }
      }

      days = schools.one_of(edit rng, [0, 1, 14, 29])
      move_clock(24h * days)
      day += days
      if rng.below(3) == 0 { start([]) }
      for computer in computers {
        expect is_signed_in(computer.client) == (day <= computer.last_day)
      }
    }
  })
}
