// The routes that show a teacher what the service makes of a whole class's attempts.
import error
import json { Json }
import time { Date }
import server/http { Request }
import server/verbs { Verbs }
import ./access { Teacher }
import ./curriculum { Id }
import ./lesson { Group, GroupCount, Lesson }
import ./progress_routes { AsOf, school_date }
import ./report { Gap, Progress }
import ./state { database, State }

pub fn add_routes(edit router: http.Router<Text>) {
  router.read("GET /classes/:id/report", show_report)
  router.read("GET /classes/:id/lesson", show_lesson)
}

data ReportReply is Json { date: Date, revision: Int, learners: Map<Id, Progress>, gaps: List<Gap> }

fn report_for(state: State, id: Id, as_of: AsOf, today: Date) -> ReportReply {
  class = error.found(state.classes.get(id))
  (date, revision, rules) = as_of.resolve(state, today)
  learners = Map.of(class.learners, learner => {
    (learner, report.progress(rules, state.attempts_of(learner), date))
  })

  ReportReply { date, revision, gaps: report.gaps(learners), learners }
}

fn show_report(_: Teacher, request: Request, id: Id, as_of: AsOf) -> ReportReply {
  today = school_date()
  database.read(request, state => report_for(state, id, as_of, today))
}

data Wanted is http.Query { groups: GroupCount = 4 }
data LessonReply is Json { date: Date, revision: Int, groups: List<Group>, unplaced: List<Id> }

fn lesson_for(state: State, id: Id, as_of: AsOf, wanted: Wanted, today: Date) -> LessonReply {
  class = error.found(state.classes.get(id))
  (date, revision, rules) = as_of.resolve(state, today)
  pupils = class.learners.map(learner => {
    lesson.pupil(learner, rules, state.attempts_of(learner), date)
  })

  Lesson { groups, unplaced } = lesson.plan(pupils, wanted.groups)
  LessonReply { date, revision, groups, unplaced }
}

fn show_lesson(_: Teacher, request: Request, id: Id, as_of: AsOf, wanted: Wanted) -> LessonReply {
  today = school_date()
  database.read(request, state => lesson_for(state, id, as_of, wanted, today))
}
