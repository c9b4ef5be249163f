// Keeping the skills and the exercises, and reading their revisions.
import json
import tasks
import server/scenarios { anonymous }
import ./steps {
  add_account, add_curriculum, add_exercises, add_skill, log_in, put_exercise, put_skill,
  with_class, with_server,
}

test "a skill is saved with defaults for the rules that it leaves out" with scenarios {
  with_server(() => {
    expect anonymous().put("/skills/loops", `{"title":"Loops"}`).status() == 401
    expect add_account("app", :classroom).put("/skills/loops", `{"title":"Loops"}`).status() == 403
    saved =
      add_account("tess", :teacher).put("/skills/loops", `{"title":"Loops","half_life_days":30}`)
    expect saved.int_at("revision") == 1

    shown = log_in("app").get("/curriculum")
    expect shown.int_at("skills.loops.half_life_days") == 30
    expect shown.int_at("skills.loops.mastery_score") == 70
  })
}

test "a skill whose rules make no sense is refused" with scenarios {
  with_server(() => {
    admin = log_in("admin")
    for body in [
      `{"title":" "}`,
      `{"title":"Loops","prerequisites":["a","a"]}`,
      `{"title":"Loops","mastery_exercises":1}`,
      `{"title":"Loops","mastery_score":101}`,
      `{"title":"Loops","half_life_days":0}`,
      `{"title":"Loops","half_life":30}`,
    ] {
      expect admin.put("/skills/loops", body).status() == 400
    }

    expect admin.put("/skills/Loops", `{"title":"Loops"}`).status() == 404
  })
}

test "a prerequisite has to exist, and can't lead back to its skill" with scenarios {
  with_server(() => {
    admin = log_in("admin")
    expect put_skill(admin, "loops", needs: ["variables"]).status() == 409
    add_skill(admin, "variables")
    add_skill(admin, "loops", needs: ["variables"])
    add_skill(admin, "sorting", needs: ["loops"])
    expect put_skill(admin, "variables", needs: ["variables"]).status() == 409
    expect put_skill(admin, "variables", needs: ["sorting"]).status() == 409
  })
}

test "two teachers can't each add half of a cycle at the same time" with scenarios {
  with_server(() => {
    (admin, ids) = (log_in("admin"), ["a", "b"])
    for id in ids { add_skill(admin, id) }

    statuses = simulate(only: [], () => tasks.map_index(2, i => {
      put_skill(admin, ids[i], needs: [ids[1 - i]]).status()
    }))

    expect statuses.sorted() == [200, 409]
  })
}

test "an exercise gives points to skills that exist" with scenarios {
  with_server(() => {
    (admin, app) = (log_in("admin"), add_account("app", :classroom))
    add_curriculum(admin)
    expect put_exercise(admin, "walk", ["trees"]).status() == 409
    expect put_exercise(admin, "walk", ["loops"], points: 0).status() == 400
    expect put_exercise(admin, "walk", []).status() == 400
    expect put_exercise(app, "walk", ["loops"]).status() == 403

    shown = app.get("/curriculum")
    expect shown.int_at("exercises.bubble.skills.sorting") == 40 and not shown.contains("walk")
    expect shown.text_at("skills.sorting.prerequisites.0") == "loops"
  })
}

test "a skill can be deleted once nothing refers to it" with scenarios {
  with_server(() => {
    admin = log_in("admin")
    add_skill(admin, "a")
    add_skill(admin, "b", needs: ["a"])
    add_exercises(admin, ["x"], ["b"])
    (needed, used) = (admin.delete("/skills/a"), admin.delete("/skills/b"))
    expect needed.status() == 409 and needed.text_at("message").starts_with("Every prerequisite")
    expect used.status() == 409 and used.text_at("message").contains("that an exercise uses")
    expect needed.text_at("error") == "conflict" and used.text_at("error") == "conflict"

    add_exercises(admin, ["x"], ["a"])
    expect admin.delete("/skills/b").status() == 200
    expect admin.delete("/skills/b").status() == 404
  })
}

test "a skill can't be deleted at the same time as an exercise starts to use it" with scenarios {
  with_server(() => {
    admin = log_in("admin")
    add_skill(admin, "a")
    statuses = simulate(only: [], () => tasks.map_index(2, i => {
      if i == 0 {
        admin.delete("/skills/a").status()
      } else {
        put_exercise(admin, "x", ["a"]).status()
      }
    }))

    expect statuses.sorted() == [200, 409]
    shown = admin.get("/curriculum")
    expect shown.int_at("revision") == 2
    expect (shown.json_at("skills") == `{}`) == (statuses[0] == 200)
    expect (shown.json_at("exercises") == `{}`) == (statuses[0] == 200)
  })
}

test "each edit that changes something makes a revision, which can be read later" with scenarios {
  with_server(() => {
    admin = log_in("admin")
    expect admin.put("/skills/a", `{"title":"First"}`).int_at("revision") == 1
    expect admin.put("/skills/a", `{"title":"First"}`).int_at("revision") == 1
    expect put_skill(admin, "a", needs: ["a"]).status() == 409
    expect admin.put("/skills/a", `{"title":"Second"}`).int_at("revision") == 2
    expect admin.delete("/skills/a").int_at("revision") == 3

    expect admin.get("/curriculum").body == `{"revision":3,"skills":{},"exercises":{}}`
    expect admin.get("/curriculum?revision=1").text_at("skills.a.title") == "First"
    expect admin.get("/curriculum?revision=2").text_at("skills.a.title") == "Second"
    expect admin.get("/curriculum?revision=4").status() == 404
    expect admin.get("/curriculum?revision=-1").status() == 404
  })
}

test "a revision is shown in the same order once it's no longer the latest" with scenarios {
  with_server(() => {
    admin = log_in("admin")
    add_curriculum(admin, on_loops: ["d", "c", "b", "a"])
    latest = admin.get("/curriculum").body
    expect put_exercise(admin, "a", ["loops"], points: 10).status() == 200
    expect admin.get("/curriculum?revision=8").body == latest
  })
}

test "a title has up to 200 bytes, and an id up to 64" with scenarios {
  with_class(["di"], teacher => {
    for (title, status) in [("é".repeat(100), 200), ("é".repeat(100) + "a", 400)] {
      body = json.object().put("title", title).finish()
      expect teacher.put("/skills/text", body).status() == status
    }

    expect put_skill(teacher, "a".repeat(64)).status() == 200
    expect put_skill(teacher, "a".repeat(65)).status() == 404
  })
}

test "a skill has up to 20 prerequisites, and an exercise uses up to 10 skills" with scenarios {
  with_class(["di"], teacher => {
    ids = List.filled_by(21, i => "s{i}")
    for id in ids { add_skill(teacher, id) }
    expect put_skill(teacher, "top", needs: ids[..20]).status() == 200
    expect put_skill(teacher, "top", needs: ids).status() == 400
    expect put_exercise(teacher, "wide", ids[..10]).status() == 200
    expect put_exercise(teacher, "wide", ids[..11]).status() == 400
  })
}
