// Asks for a report and a lesson for 100 learners who have mastered all but the last of a chain of
// 1,000 skills, with the ids in three orders. Each should take under two seconds from `stet build`.
// The times are only printed, since they're about twice that build's under `stet test`.
import json
import random
import tasks
import web
import ./driver { check, id, post_attempt, put_class, put_exercise, put_skill, timed_get }

const skill_count = 1_000
const drill_count = 200
const learner_count = 100

// Each skill needs the first 19, and then the one before it. Each run of ten has two drills.
fn put_chain(api: web.Client, chain: [Text]) {
  for skill in chain { put_skill(api, skill, []) }
  for at, skill in chain {
    var needed = copy chain.first_items(min(at, 19))
    if at > 19 { needed.push(chain[at - 1]) }
    put_skill(api, skill, needed)
  }

  for drill in 0..drill_count {
    used = chain[drill / 2 * 10..skill_count - 1].first_items(10)
    put_exercise(api, id(drill), used.map(skill => (skill, 40)))
  }

  put_exercise(api, "last", [(chain[skill_count - 1], 40)])
}

fn add_class(api: web.Client, learners: [Text]) {
  put_class(api, "red", learners)
  _ = tasks.map_index(learners.size, 64, learner => {
    for drill in 0..drill_count {
      post_attempt(api, learners[learner], id(drill), "2026-06-01", passed: true)
    }
  })
}

fn main() {
  server = driver.start()
  api = driver.log_in()
  (rising, learners) = (List.filled_by(skill_count, id), List.filled_by(learner_count, id))
  var shuffled = copy rising, rng = random.new(1)
  rng.shuffle(edit shuffled)
  for at, chain in [rising, rising.reversed(), shuffled] {
    put_chain(api, chain)
    if at == 0 { add_class(api, learners) }
    report = timed_get(api, "/classes/red/report?date=2026-06-02")
    check(report.count(`"mastered":999,`) == learner_count, "everyone has mastered all but one")
    check(report.count(`"kind":"new","exercise":"last"`) == learner_count, "the last is new")
    lesson = timed_get(api, "/classes/red/lesson?date=2026-06-02")
    group = json.object().put("exercise", "last").put("learners", learners).finish()
    check(lesson.contains(`"groups":[` + group + "]"), "everyone is in one group")
  }

  driver.stop(server)
}
