// Asks for a report and a lesson for 100 learners who have mastered all but the last of a chain of
// 1,000 skills, with the ids in three orders. Each should take under two seconds from `stet build`.
// The times are only printed, since they're about twice that build's under `stet test`.
import exec
import json
import random
import tasks
import web
import ./driver { check, put, timed_get }

const skill_count = 1_000
const drill_count = 200
const learner_count = 100

// The ids are as long as they can be.
fn id(number: Int) -> Text { number.zero_pad(64) }

fn put_skill(api: web.Client, skill: Str, needed: [Text]) {
  put(
    api,
    "skills",
    skill,
    json.object().put("title", "A skill").put("prerequisites", needed).finish(),
  )
}

fn put_exercise(api: web.Client, exercise: Str, used: [Text]) {
  points = Map.of(used, skill => (skill, 40))
  put(
    api,
    "exercises",
    exercise,
    json.object().put("title", "An exercise").put("skills", points).finish(),
  )
}

// Each skill needs the first 19, and then the one before it. Each run of ten has two drills.
fn put_chain(api: web.Client, chain: [Text]) {
  for skill in chain { put_skill(api, skill, []) }
  for at, skill in chain {
    var needed = copy chain.first_items(min(at, 19))
    if at > 19 { needed.push(chain[at - 1]) }
    put_skill(api, skill, needed)
  }

  for drill in 0..drill_count {
    put_exercise(api, id(drill), chain[drill / 2 * 10..skill_count - 1].first_items(10))
  }

  put_exercise(api, "last", chain.last_items(1))
}

fn add_class(api: web.Client, learners: [Text]) {
  put(api, "classes", "red", json.object().put("title", "Red").put("learners", learners).finish())
  _ = tasks.map_index(learners.size, 64, learner => {
    for drill in 0..drill_count {
      attempt =
        json.object().put("exercise", id(drill)).put("date", "2026-06-01").put("passed", true)
      _ = api.post("/learners/{learners[learner]}/attempts", :json(attempt.finish()))
    }
  })
}

fn main() {
  server = driver.start()
  api = driver.log_in()
  (rising, learners) = (List.filled_by(skill_count, id), List.filled_by(learner_count, id))
  var shuffled = copy rising, rng = random.new(1)
  rng.shuffle(edit shuffled)
  for at, chain in [rising, rising.reversed(), shuffled] {
    put_chain(api, chain)
    if at == 0 { add_class(api, learners) }
    report = timed_get(api, "/classes/red/report?date=2026-06-02")
    check(report.count(`"mastered":999,`) == learner_count, "everyone has mastered all but one")
    check(report.count(`"kind":"new","exercise":"last"`) == learner_count, "the last is new")
    lesson = timed_get(api, "/classes/red/lesson?date=2026-06-02")
    group = json.object().put("exercise", "last").put("learners", learners).finish()
    check(lesson.contains(`"groups":[` + group + "]"), "everyone is in one group")
  }

  check(exec.stop(server, :term, 10s) is :exited(0), "the server stops cleanly")
}
