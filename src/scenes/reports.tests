// A class's report: each learner's row, who is stuck, and the gaps. The tests of `not_ready` are in
// assignments.tests.
import server/scenarios { TestClient }
import ./steps {
  add_attempt, class_day, failed, passed, red_report, retire, score_of, with_class, with_red_class,
}

const full_report = `{"date":"2027-01-06","revision":8,"learners":{`
  + `"ann":{"mastered":1,"last_attempt":"2027-01-05",`
  + `"next":{"kind":"new","exercise":"bubble","skills":["sorting"]},"stuck":[]},`
  + `"bo":{"mastered":0,"last_attempt":"2027-01-05",`
  + `"next":{"kind":"review","exercise":"c","skills":["loops"]},"stuck":["loops"]},`
  + `"cy":{"mastered":0,"last_attempt":"2027-01-05",`
  + `"next":{"kind":"review","exercise":"b","skills":["loops"]},"stuck":[]},`
  + `"di":{"mastered":0,"last_attempt":null,`
  + `"next":{"kind":"new","exercise":"a","skills":["loops"]},"stuck":[]},`
  + `"ed":{"mastered":0,"last_attempt":"2027-01-05",`
  + `"next":{"kind":"diagnostic","exercise":"a","skills":["loops"]},"stuck":[]}},`
  + `"gaps":[{"skill":"loops","struggling":["bo","cy"],"stuck":["bo"]},`
  + `{"skill":"sorting","struggling":["ed"],"stuck":[]}]}`

test "a report shows each learner's progress, and the class's gaps" with scenarios {
  with_red_class(teacher => {
    expect red_report(teacher).body == full_report

    for id in ["bubble", "merge"] { add_attempt(teacher, "ann", passed(id, "2027-01-05")) }
    expect red_report(teacher).json_at("learners.ann.next")
      == `{"kind":"nothing","exercise":null,"skills":[]}`
  })
}

test "a learner is stuck while three failures in 14 days have had no pass" with scenarios {
  with_red_class(teacher => {
    expect red_report(teacher, "2027-01-17").json_at("learners.bo.stuck") == `["loops"]`
    expect red_report(teacher, "2027-01-18").json_at("learners.bo.stuck") == "[]"
    early = red_report(teacher, "2027-01-04")
    expect early.json_at("learners.bo.stuck") == "[]"
    expect early.text_at("learners.bo.last_attempt") == "2027-01-04"

    add_attempt(teacher, "bo", passed("a", class_day))
    expect red_report(teacher).json_at("gaps.0")
      == `{"skill":"loops","struggling":["bo","cy"],"stuck":[]}`
  })
}

fn stuck_on(teacher: TestClient, learner: Str, date: Str = class_day) -> Text {
  red_report(teacher, date).json_at("learners.{learner}.stuck")
}

test "a learner who only gets through on hints is stuck, and their skill is a gap" with scenarios {
  with_class(["hal"], teacher => {
    for day in 1..=6 {
      for id in ["a", "b", "c", "d"] {
        add_attempt(teacher, "hal", failed(id, "2027-01-0{day}"))
        add_attempt(teacher, "hal", passed(id, "2027-01-0{day}", hints: 4))
      }
    }

    report = red_report(teacher)
    expect score_of(teacher, "hal", "loops", class_day) == "0 learning"
    expect report.text_at("learners.hal.next.kind") == "nothing"
    expect report.json_at("learners.hal.stuck") == `["loops"]`
    expect report.json_at("gaps") == `[{"skill":"loops","struggling":[],"stuck":["hal"]}]`
  })
}

// Ivy has passed three exercises with so many hints, and has never failed.
fn with_ivy(hints: Int, scene: fn(TestClient)) {
  with_class(["ivy"], teacher => {
    for id in ["a", "b", "c"] { add_attempt(teacher, "ivy", passed(id, "2027-01-05", hints)) }
    scene(teacher)
  })
}

test "three passes whose hints cost all of their points leave a learner stuck for 14 days"
    with scenarios {
  with_ivy(4, teacher => {
    for date in ["2027-01-06", "2027-01-18"] {
      expect stuck_on(teacher, "ivy", date) == `["loops"]`
    }

    expect stuck_on(teacher, "ivy", "2027-01-19") == "[]"
  })
}

type Reprieve = fewer_hints | cheaper_hints | retired | later_pass

test "nobody is stuck on hinted passes if they earn points, or one is retired or passed again"
    with scenarios {
  reprieve = each(Reprieve.all)
  with_ivy(if reprieve is :fewer_hints { 3 } else { 4 }, teacher => {
    match reprieve {
      :fewer_hints => {}
      :cheaper_hints => {
        expect teacher.put("/skills/loops", `{"title":"Loops","hint_cost_percent":20}`).status()
          == 200
      }
      :retired => retire(teacher, "c", "loops")
      :later_pass => add_attempt(teacher, "ivy", passed("a", class_day))
    }

    expect stuck_on(teacher, "ivy") == "[]"
  })
}

test "a pass only cancels failures if its hints leave some of its points" with scenarios {
  (hints, stuck) = each((4, `["bo"]`), (3, "[]"))
  with_class(["bo"], teacher => {
    add_attempt(teacher, "bo", failed("a", "2027-01-04"))
    for id in ["a", "b"] { add_attempt(teacher, "bo", failed(id, "2027-01-05")) }
    add_attempt(teacher, "bo", passed("a", class_day, hints))
    expect red_report(teacher).json_at("gaps")
      == `[{"skill":"loops","struggling":["bo"],"stuck":` + stuck + "}]"
  })
}

test "hints don't leave a learner stuck on a skill that they've mastered" with scenarios {
  with_class(["kim"], teacher => {
    for id in ["a", "b"] { add_attempt(teacher, "kim", passed(id, "2027-01-05")) }
    for day in 3..=5 {
      add_attempt(teacher, "kim", passed("c", "2027-01-0{day}", hints: 4))
    }

    expect score_of(teacher, "kim", "loops", class_day) == "80 mastered"
      and stuck_on(teacher, "kim") == "[]"
  })
}

test "a report leaves out the failures at exercises that its revision has retired" with scenarios {
  with_red_class(teacher => {
    retire(teacher, "b", "loops")
    latest = red_report(teacher)
    expect latest.json_at("gaps.0") == `{"skill":"loops","struggling":["bo","cy"],"stuck":[]}`
    expect latest.int_at("learners.ann.mastered") == 1
    expect red_report(teacher, revision: 8).body == full_report
    expect red_report(teacher, revision: 10).status() == 404
  })
}
