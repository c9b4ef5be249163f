// The routes by which the classroom application reports attempts, and teachers correct them.
import error
import json { Json }
import time { Date }
import server/http { Request, Response, SignedIn }
import server/verbs { Verbs }
import ./access { Teacher }
import ./curriculum { Id }
import ./evidence { Attempt, Hints }
import ./state { database, State }

pub fn add_routes(edit router: http.Router<Text>) {
  router.write("POST /learners/:learner/attempts", create)
  router.read("GET /learners/:learner/attempts", list)
  router.write("DELETE /learners/:learner/attempts/:id", delete)
  router.write("DELETE /learners/:learner", delete_all)
}

data NewAttempt is Json { exercise: Id, date: Date, passed: Bool, hints: Hints = 0 }
data AttemptReply is Json { id: Text, exercise: Id, date: Date, passed: Bool, hints: Hints }

fn reply_for(id: Str, attempt: Attempt) -> AttemptReply {
  claim (result.exercise, result.date) == (attempt.exercise, attempt.date)
  claim (result.passed, result.hints) == (attempt.passed, attempt.hints) and result.id == id

  Attempt { exercise, date, passed, hints } = attempt
  AttemptReply { id, exercise, date, passed, hints }
}

// This doesn't go by the school's time zone. The earliest anywhere is 14 hours ahead of UTC.
fn has_begun_somewhere(date: Date, now: Moment) -> Bool { date <= time.date(now + 14h) }

fn save(edit state: State, learner: Id, id: Str, new: NewAttempt, now: Moment) -> AttemptReply {
  claim succeeds == (has_begun_somewhere(new.date, now) and (old state).exercises.has(new.exercise))

  // The attempt is saved for this learner as it was sent, and the reply shows what was saved.
  claim if succeeds {
    state.attempts.row((learner, id)) is some(saved)
      and (saved.exercise, saved.date) == (new.exercise, new.date)
      and (saved.passed, saved.hints) == (new.passed, new.hints)
      and result == reply_for(id, saved)
  }

  claim state.attempts.differs_only_at(old state.attempts, (learner, id))

  NewAttempt { exercise, date, passed, hints } = new
  error.check(has_begun_somewhere(date, now), "The date is in the future.", code: "future_date")
  error.check(state.exercises.has(exercise), "There is no such exercise.", code: "unknown_exercise")
  attempt = Attempt { exercise, date, passed, hints }
  state.attempts.insert((learner, id), attempt)
  reply_for(id, attempt)
}

fn create(caller: SignedIn<Text>, request: Request, learner: Id, new: NewAttempt) -> Response {
  database.write(request, caller, (state, tx) => {
    http.json_of(201, save(edit state, learner, tx.new_id(), new, tx.now))
  })
}

type PageSize = Int where 1 <= it <= 1_000
data Wanted is http.Query { from: Text = "", limit: PageSize = 100 }

data AttemptsReply { attempts: List<AttemptReply>, next: Text? }
AttemptsReply is Json { writes_null = true }

fn list(_: SignedIn<Text>, request: Request, learner: Id, wanted: Wanted) -> AttemptsReply {
  database.read(request, state => {
    rows = state.attempts.all().under(learner)
    page = rows.page(wanted.from, wanted.limit, ((_, id), attempt) => reply_for(id, attempt))
    AttemptsReply { attempts: page.items, next: page.next }
  })
}

fn delete(teacher: Teacher, request: Request, learner: Id, id: Str) -> Response {
  database.write(request, teacher.caller, (state, tx) => {
    access.check_teacher(tx)
    if not state.attempts.has((learner, id)) { fail error.not_found() }
    state.attempts.remove((learner, id))
    http.empty(204)
  })
}

fn delete_all(teacher: Teacher, request: Request, learner: Id) -> Response {
  database.write(request, teacher.caller, (state, tx) => {
    access.check_teacher(tx)
    _ = state.attempts.remove_range(:under(learner))
    state.withdraw(learner)
    http.empty(204)
  })
}
