// The routes that show a teacher what the service makes of a whole class's attempts.
part proofs/teaching_routes

import error
import json { Json }
import time { Date }
import server/http { Request }
import server/verbs { Verbs }
import ./access { Teacher }
import ./as_of { AsOf, school_date }
import ./assessment
import ./classes { Assignment, Class }
import ./curriculum { Curriculum, Id }
import ./evidence { Attempt }
import ./lesson { Group, GroupCount, Lesson, Pupil }
import ./prerequisites
import ./progress_routes { NextReply, SkillsReply, next_for, skills_for }
import ./report { Gap, NotReady, Progress, Row }
import ./state { database, State }

pub fn add_routes(edit router: http.Router<Text>) {
  router.read("GET /classes/:id/report", show_report)
  router.read("GET /classes/:id/lesson", show_lesson)
}

data ReportReply is Json {
  date: Date,
  revision: Int,
  learners: Map<Id, Row>,
  gaps: List<Gap>,
  not_ready: NotReady?,
}

spec fn has_same_next(row: Row, own: NextReply) -> Bool {
  (row.next.kind, row.next.exercise, row.next.skills) == (own.kind, own.exercise, own.skills)
}

spec fn mastered_in(own: SkillsReply) -> [Id] {
  own.skills.keys().filter(id => own.has_mastered(id))
}

spec fn is_unmastered_in(own: SkillsReply, skill: Id) -> Bool {
  own.skills.get(skill) is some(shown) and shown.status is not :mastered
}

spec fn is_struggling_in(own: SkillsReply, skill: Id) -> Bool {
  own.skills.get(skill)?.status is some(:struggling)
}

spec fn has_tried(state: State, learner: Id, assignment: Assignment) -> Bool {
  any attempt: Attempt {
    state.has_attempt(learner, attempt)
      and attempt.exercise == assignment.exercise
      and evidence.age_of(attempt, assignment.date) == 0
  }
}

spec fn has_same_skills(row: Row, own: SkillsReply) -> Bool {
  row.mastered == mastered_in(own).size and every skill in row.stuck { not own.has_mastered(skill) }
}

fn progress_for(state: State, learners: [Id], rules: Curriculum, date: Date) -> Map<Id, Progress> {
  Map.of_pairs(learners.map(id => {
    (id, report.progress(rules, state.attempts_of(id), state.assigned_to(id, date), date))
  }))
}

fn report_for(state: State, id: Id, as_of: AsOf, today: Date) -> ReportReply {
  claim succeeds == (state.classes.row(id) is not none and as_of.has_revision_in(state))
  claim if succeeds { as_of.gives(result.date, result.revision, state, today) }
  claim if succeeds and state.classes.row(id) is some(class) {
    every learner: Id { result.learners.has(learner) == class.learners.has(learner) }
  }

  // Each learner's row agrees with their own /next and /skills, when those are asked the same.
  claim if succeeds {
    every learner, row in result.learners {
      if next_for(state, learner, as_of, today) returns own { has_same_next(row, own) }
    }
  }

  claim if succeeds {
    every learner, row in result.learners {
      if skills_for(state, learner, as_of, today) returns own { has_same_skills(row, own) }
    }
  }

  // A gap lists as struggling just those of the class whose own /skills says so.
  claim if succeeds {
    every learner: Id {
      if not result.learners.has(learner) {
        every skill: Id {
          not report.is_listed_as_struggling(learner, skill, result.gaps)
        }
      } else if skills_for(state, learner, as_of, today) returns own {
        every skill: Id {
          report.is_listed_as_struggling(learner, skill, result.gaps)
            == is_struggling_in(own, skill)
        }
      }
    }
  }

  // It lists as stuck just those whose own rows say so.
  claim if succeeds {
    every learner: Id {
      every skill: Id {
        report.is_listed_as_stuck(learner, skill, result.gaps)
          == (result.learners.get(learner) is some(row) and row.stuck.has(skill))
      }
    }
  }

  // It says who isn't ready just if the class has an assignment for the date, which is on offer.
  claim if succeeds and state.curriculum_at(result.revision) is some(rules) {
    (result.not_ready is not none)
      == (state.classes.row(id)?.assignment is some(own)
        and report.is_offered_on(own, rules, result.date))
  }

  // A learner is said to lack just the prerequisites that their own /skills shows as unmastered.
  claim if succeeds
      and result.not_ready is some(not_ready)
      and state.curriculum_at(result.revision) is some(rules)
      and state.classes.row(id)?.assignment is some(own) {
    (every learner, lacking in not_ready { result.learners.has(learner) and lacking.size > 0 })
      and every learner, _ in result.learners {
        if skills_for(state, learner, as_of, today) returns shown {
          every skill: Id {
            report.is_listed_as_lacking(learner, skill, not_ready)
              == (is_unmastered_in(shown, skill)
                and prerequisites.is_needed_for(skill, own.exercise, rules))
          }
        }
      }
  }

  // Everyone has tried the assignment, is recommended an assigned exercise, or is said not to be
  // ready.
  claim if succeeds
      and result.not_ready is some(not_ready)
      and state.curriculum_at(result.revision) is some(rules)
      and prerequisites.is_sound(rules)
      and state.classes.row(id)?.assignment is some(own) {
    every learner, row in result.learners {
      has_tried(state, learner, own) or row.next.kind is :assigned or not_ready.has(learner)
    }
  }

  class = error.found(state.classes.get(id))
  (date, revision, rules) = as_of.resolve(state, today)
  found = progress_for(state, class.learners, rules, date)
  prove every learner, one in found {
    if next_for(state, learner, as_of, today) returns own { has_same_next(one.row, own) }
  }

  prove every learner, one in found {
    if skills_for(state, learner, as_of, today) returns own { agrees_with(one, own) }
  } by {
    progress_agrees_with_skills(state, learner, as_of, today, rules, date)
  }

  (gaps, not_ready) = (report.gaps(found), report.not_ready(found, class.assignment, rules, date))
  prove if not_ready is some(lacking)
      and prerequisites.is_sound(rules)
      and class.assignment is some(own) {
    every learner, one in found {
      has_tried(state, learner, own) or one.row.next.kind is :assigned or lacking.has(learner)
    }
  } by {
    everyone_is_accounted_for(state, id, class, rules, date)
  }

  ReportReply { date, revision, learners: report.rows(found), gaps, not_ready }
}

fn show_report(_: Teacher, request: Request, id: Id, as_of: AsOf) -> ReportReply {
  today = school_date()
  database.read(request, state => report_for(state, id, as_of, today))
}

pub data Wanted is http.Query { groups: GroupCount = 4 }
data LessonReply is Json { date: Date, revision: Int, groups: List<Group>, unplaced: List<Id> }

fn pupils_for(state: State, learners: [Id], rules: Curriculum, date: Date) -> List<Pupil> {
  learners.map(id => {
    learner = assessment.assess(rules, state.attempts_of(id), date)
    lesson.pupil(id, rules, learner, state.assigned_to(id, date))
  })
}

fn lesson_for(state: State, id: Id, as_of: AsOf, wanted: Wanted, today: Date) -> LessonReply {
  claim succeeds == (state.classes.row(id) is not none and as_of.has_revision_in(state))
  claim if succeeds { as_of.gives(result.date, result.revision, state, today) }
  claim if succeeds {
    result.groups.size <= wanted.groups and every group in result.groups { group.learners.size > 0 }
  }

  // It has each learner of the class exactly once, and nobody else.
  claim if succeeds and state.classes.row(id) is some(class) {
    every learner: Id {
      lesson.times_placed(result.groups, learner) + result.unplaced.count(one => one == learner)
        == if class.learners.has(learner) { 1 } else { 0 }
    }
  }

  // Nobody is given an exercise unless their /skills shows all its prerequisites as mastered.
  claim if succeeds and state.curriculum_at(result.revision) is some(rules) {
    every group in result.groups {
      every learner in group.learners {
        if skills_for(state, learner, as_of, today) returns shown {
          prerequisites.is_ready_for(group.exercise, rules, skill => shown.has_mastered(skill))
        }
      }
    }
  }

  class = error.found(state.classes.get(id))
  (date, revision, rules) = as_of.resolve(state, today)
  pupils = pupils_for(state, class.learners, rules, date)
  Lesson { groups, unplaced } = lesson.plan(pupils, wanted.groups)
  LessonReply { date, revision, groups, unplaced }
}

fn show_lesson(_: Teacher, request: Request, id: Id, as_of: AsOf, wanted: Wanted) -> LessonReply {
  today = school_date()
  database.read(request, state => lesson_for(state, id, as_of, wanted, today))
}
