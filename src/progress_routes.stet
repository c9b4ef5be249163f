// The routes that show what the service makes of a learner's attempts.
import json { Json }
import time { Date }
import server/http { Request, SignedIn }
import server/verbs { Verbs }
import ./as_of { AsOf, school_date }
import ./assessment { Assessment, Score, Standing, Status }
import ./credit
import ./curriculum { Curriculum, Id }
import ./evidence { Attempt }
import ./explanation
import ./recommendation { Kind }
import ./state { database, State }

pub fn add_routes(edit router: http.Router<Text>) {
  router.read("GET /learners/:learner/skills", show_skills)
  router.read("GET /learners/:learner/next", show_next)
}

data Replay { date: Date, revision: Int, curriculum: Curriculum, assessment: Assessment }

fn replay(state: State, learner: Id, as_of: AsOf, today: Date) -> Replay {
  (date, revision, rules) = as_of.resolve(state, today)
  attempts = state.attempts_of(learner)
  Replay { date, revision, assessment: assessment.assess(rules, attempts, date), curriculum: rules }
}

pub data SkillReply is Json {
  score: Score,
  status: Status,
  credit: Int,
  blame: Int,
  exercises: Int,
}

pub data SkillsReply is Json { date: Date, revision: Int, skills: Map<Id, SkillReply> }

fn skill_reply(standing: Standing) -> SkillReply {
  SkillReply {
    score: standing.score,
    status: standing.status,
    credit: credit.total(standing.credits),
    blame: standing.blame,
    exercises: credit.exercise_count(standing.credits),
  }
}

fn skill_replies(standings: Map<Id, Standing>) -> Map<Id, SkillReply> {
  claim every id: Id {
    result.get(id)?.status == standings.get(id)?.status
      and result.get(id)?.score == standings.get(id)?.score
  }

  Map.of(standings.keys().sorted(), id => (id, skill_reply(standings[id])))
}

// Whether the learner's saved attempts show the skill in two different exercises, by the date.
spec fn has_two_passes(
  state: State,
  learner: Id,
  skill: Id,
  rules: Curriculum,
  date: Date,
) -> Bool {
  any a: Attempt {
    any b: Attempt {
      a.exercise != b.exercise
        and state.has_attempt(learner, a)
        and state.has_attempt(learner, b)
        and assessment.shows_skill(a, skill, rules, date)
        and assessment.shows_skill(b, skill, rules, date)
    }
  }
}

pub fn skills_for(state: State, learner: Id, as_of: AsOf, today: Date) -> SkillsReply {
  claim succeeds == as_of.has_revision_in(state)
  claim if succeeds { as_of.gives(result.date, result.revision, state, today) }

  // Repeating one exercise never establishes mastery, and nor does anyone else's work.
  claim if succeeds and state.curriculum_at(result.revision) is some(rules) {
    every id, shown in result.skills {
      shown.status is not :mastered or has_two_passes(state, learner, id, rules, result.date)
    }
  }

  found = replay(state, learner, as_of, today)
  SkillsReply {
    date: found.date,
    revision: found.revision,
    skills: skill_replies(found.assessment.standings),
  }
}

// Once /skills has answered for a date and revision, asking for those again gives the same reply.
// Anything may have changed in between, except the learner's attempts up to that date. Even among
// those, failures at exercises that the revision has retired may have come or gone.
pub proof fn replies_agree(
  earlier: State,
  later: State,
  learner: Id,
  as_of: AsOf,
  todays: (Date, Date),
) {
  require earlier.matches_its_edits(), later.matches_its_edits(), later.follows(earlier)
  claim if skills_for(earlier, learner, as_of, todays.0) returns first {
    if have_same_attempts(earlier, later, learner, first.date, first.revision) {
      if skills_for(
        later,
        learner,
        AsOf { date: first.date, revision: first.revision },
        todays.1,
      ) returns second {
        identical(first, second)
      }
    }
  }

  // So does /next, if the learner's assignments for that date are the same too.
  claim if next_for(earlier, learner, as_of, todays.0) returns first {
    if have_same_attempts(earlier, later, learner, first.date, first.revision)
        and earlier.assigns_as(later, learner, first.date) {
      if next_for(
        later,
        learner,
        AsOf { date: first.date, revision: first.revision },
        todays.1,
      ) returns second {
        identical(first, second)
      }
    }
  }

  (date, revision) = (as_of.date else todays.0, as_of.revision else earlier.revision())
  state.revisions_are_fixed(earlier, later, revision)
  if earlier.curriculum_at(revision) is some(rules)
      and have_same_attempts(earlier, later, learner, date, revision) {
    assessment.replays_agree(rules, earlier.attempts_of(learner), later.attempts_of(learner), date)
  }

  if earlier.assigns_as(later, learner, date) {
    state.same_classes_assign_the_same(earlier, later, learner, date)
  }
}

// Saving or deleting a class changes nobody's scores. It only changes a recommendation if the
// learner was or is in the class, with an assignment for that date.
pub proof fn assignments_change_nothing_else(
  before: State,
  after: State,
  class: Id,
  learner: Id,
  as_of: AsOf,
  today: Date,
) {
  require before.matches_its_edits(), after.differs_only_in_class(before, class)
  claim if skills_for(before, learner, as_of, today) returns first {
    if skills_for(after, learner, as_of, today) returns second { identical(first, second) }
  }

  claim if next_for(before, learner, as_of, today) returns first {
    if not (before.assigns(class, learner, first.date)
        or after.assigns(class, learner, first.date)) {
      if next_for(after, learner, as_of, today) returns second { identical(first, second) }
    }
  }

  replies_agree(before, after, learner, as_of, (today, today))
}

pub spec fn have_same_attempts(a: State, b: State, learner: Id, date: Date, revision: Int) -> Bool {
  a.curriculum_at(revision) is some(rules) and every attempt: Attempt {
    evidence.is_left_out(attempt, rules, date)
      or a.has_attempt(learner, attempt) == b.has_attempt(learner, attempt)
  }
}

fn show_skills(_: SignedIn<Text>, request: Request, learner: Id, as_of: AsOf) -> SkillsReply {
  today = school_date()
  database.read(request, state => skills_for(state, learner, as_of, today))
}

pub data NextReply {
  date: Date,
  revision: Int,
  kind: Kind,
  exercise: Id?,
  skills: List<Id>,
  explanation: Text,
}

NextReply is Json { writes_null = true }

pub fn next_for(state: State, learner: Id, as_of: AsOf, today: Date) -> NextReply {
  claim succeeds == as_of.has_revision_in(state)
  claim if succeeds { as_of.gives(result.date, result.revision, state, today) }

  // An exercise is only named if /skills, asked the same, shows all its prerequisites as mastered.
  claim if succeeds and result.exercise is some(id) {
    if skills_for(state, learner, as_of, today) returns shown {
      state.curriculum_at(result.revision) is some(rules) and every path: [Id] {
        if recommendation.leads_down_from(id, path, rules) {
          every i in 1..path.size { shown.skills.get(path[i])?.status is some(:mastered) }
        }
      }
    }
  }

  // An exercise is only called assigned if one of the learner's classes has it for the date.
  claim if succeeds and result.kind is :assigned {
    any id: Id {
      state.assigns(id, learner, result.date)
        and state.classes.row(id)?.assignment?.exercise == result.exercise
    }
  }

  found = replay(state, learner, as_of, today)
  assigned = state.assigned_to(learner, found.date)
  choice = recommendation.recommend(found.curriculum, found.assessment, assigned)
  NextReply {
    date: found.date,
    revision: found.revision,
    kind: choice.kind(),
    exercise: choice.exercise(),
    skills: choice.skills(),
    explanation: explanation.explain(choice, found.curriculum, found.assessment),
  }
}

fn show_next(_: SignedIn<Text>, request: Request, learner: Id, as_of: AsOf) -> NextReply {
  today = school_date()
  database.read(request, state => next_for(state, learner, as_of, today))
}
