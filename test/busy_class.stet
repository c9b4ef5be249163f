// Times a report and a lesson for 100 learners of 2,000 attempts each, with 200 skills and 1,000
// exercises. Each should take under two seconds from `stet build`. The times are only printed,
// since they're about twice that build's under `stet test`.
import tasks
import web
import ./driver { check, id, post_attempt, put_class, put_exercise, put_skill, timed_get }

const skill_count = 200
const exercise_count = 1_000
const learner_count = 100
const attempts_each = 2_000

// Each skill needs up to so many of those after it.
fn put_skills(api: web.Client, prerequisites: Size) {
  for number in reverse 0..skill_count {
    needed = List.filled_by(min(skill_count - 1 - number, prerequisites), i => id(number + 1 + i))
    put_skill(api, id(number), needed)
  }
}

// Each uses ten skills that are far apart.
fn put_exercises(api: web.Client) {
  _ = tasks.map_index(exercise_count, 16, number => {
    used = List.filled_by(10, i => (id((number + 20 * i) % skill_count), 100 - (number + i) % 11))
    put_exercise(api, id(number), used)
  })
}

// Failures take the most work, so everyone fails every exercise on two days.
fn add_attempts(api: web.Client) {
  _ = tasks.map_index(learner_count, 64, learner => {
    for i in 0..attempts_each {
      date = "2026-06-0{1 + i / exercise_count}"
      post_attempt(api, id(learner), id(i % exercise_count), date, passed: false)
    }
  })
}

fn ask_about_class(api: web.Client) {
  report = timed_get(api, "/classes/busy/report?date=2026-06-03")
  check(report.count(`"skill":`) == skill_count, "every skill is a gap")
  check(not report.contains(`"stuck":[]`), "everyone is stuck")
  lesson = timed_get(api, "/classes/busy/lesson?date=2026-06-03&groups=10")
  check(lesson.contains(id(learner_count - 1)), "the lesson has the last learner")
}

fn main() {
  server = driver.start()
  api = driver.log_in()
  put_skills(api, 0)
  put_exercises(api)
  add_attempts(api)
  put_class(api, "busy", List.filled_by(learner_count, id))

  // With no prerequisites, every exercise is one to choose among.
  ask_about_class(api)

  // With the most, each failure is blamed on nearly every skill.
  put_skills(api, 20)
  ask_about_class(api)
  driver.stop(server)
}
