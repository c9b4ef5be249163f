// What retiring an exercise does to the attempts at it.
import server/scenarios { TestClient }
import ./steps {
  add_attempt, add_curriculum, failed, get_as_of, log_in, next_of, passed, retire, with_server,
}

const day_tried = "2027-01-04"

// Runs a scene as the admin, at revision 6.
fn with_small_school(scene: fn(TestClient)) {
  with_server(() => {
    admin = log_in("admin")
    add_curriculum(admin, on_loops: ["a", "b", "c"], on_sorting: ["bubble"])
    scene(admin)
  })
}

// Returns all that /skills shows of one of Ann's skills.
fn standing(client: TestClient, skill: Str, revision: Int? = none) -> Text {
  get_as_of(client, "/learners/ann/skills", day_tried, revision).json_at("skills.{skill}")
}

test "a failure only counts under the revisions in which its exercise isn't retired"
    with scenarios {
  with_small_school(admin => {
    for id in ["a", "b"] { add_attempt(admin, "ann", passed(id, day_tried)) }
    add_attempt(admin, "ann", failed("c", day_tried))

    retire(admin, "c", "loops")
    expect standing(admin, "loops")
      == `{"score":80,"status":"mastered","credit":80,"blame":0,"exercises":2}`
    expect next_of(admin, "ann", day_tried) == "new bubble"
    expect admin.get("/learners/ann/attempts").int_at("attempts.size") == 3

    held_back = `{"score":40,"status":"struggling","credit":80,"blame":40,"exercises":2}`
    expect standing(admin, "loops", revision: 6) == held_back
      and next_of(admin, "ann", day_tried, revision: 6) == "review c"

    // A PUT that leaves out `is_retired` brings the exercise back.
    expect admin.put("/exercises/c", `{"title":"C","skills":{"loops":40}}`).status() == 200
    expect standing(admin, "loops") == held_back and next_of(admin, "ann", day_tried) == "review c"
  })
}

test "an earlier pass is a retired exercise's last result again" with scenarios {
  with_small_school(admin => {
    retire(admin, "c", "loops")
    for id in ["a", "c"] { add_attempt(admin, "ann", passed(id, "2027-01-01")) }
    add_attempt(admin, "ann", failed("c", day_tried))
    expect standing(admin, "loops", revision: 7)
      == `{"score":78,"status":"mastered","credit":78,"blame":0,"exercises":2}`
    expect standing(admin, "loops", revision: 6)
      == `{"score":0,"status":"struggling","credit":39,"blame":40,"exercises":1}`
  })
}

test "the hints of a failure at a retired exercise don't count against that day's pass"
    with scenarios {
  with_small_school(admin => {
    add_attempt(admin, "ann", failed("c", day_tried, hints: 2))
    add_attempt(admin, "ann", passed("c", day_tried))
    retire(admin, "c", "loops")
    expect standing(admin, "loops", revision: 7)
      == `{"score":40,"status":"learning","credit":40,"blame":0,"exercises":1}`
    expect standing(admin, "loops", revision: 6)
      == `{"score":20,"status":"learning","credit":20,"blame":0,"exercises":1}`
  })
}

test "a failure at a retired exercise starts no skill, and gets no diagnostic" with scenarios {
  with_small_school(admin => {
    retire(admin, "c", "loops")
    add_attempt(admin, "ann", failed("bubble", day_tried))
    expect next_of(admin, "ann", day_tried) == "diagnostic a"

    retire(admin, "bubble", "sorting")
    expect next_of(admin, "ann", day_tried) == "new a"
    for skill in ["loops", "sorting"] {
      expect standing(admin, skill)
        == `{"score":0,"status":"not_started","credit":0,"blame":0,"exercises":0}`
    }
  })
}
