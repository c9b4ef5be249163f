// The routes that show what the service makes of a learner's attempts.
part proofs/progress_routes

import json { Json }
import time { Date }
import server/http { Request, SignedIn }
import server/verbs { Verbs }
import ./as_of { AsOf, school_date }
import ./assessment { Assessment, Score, Standing, Status }
import ./credit
import ./curriculum { Curriculum, Id }
import ./evidence { Attempt }
import ./explanation
import ./prerequisites
import ./recommendation { Kind }
import ./state { database, State }

pub fn add_routes(edit router: http.Router<Text>) {
  router.read("GET /learners/:learner/skills", show_skills)
  router.read("GET /learners/:learner/next", show_next)
}

data Replay { date: Date, revision: Int, curriculum: Curriculum, assessment: Assessment }

fn replay(state: State, learner: Id, as_of: AsOf, today: Date) -> Replay {
  (date, revision, rules) = as_of.resolve(state, today)
  attempts = state.attempts_of(learner)
  Replay { date, revision, assessment: assessment.assess(rules, attempts, date), curriculum: rules }
}

pub data SkillReply is Json {
  score: Score,
  status: Status,
  credit: Int,
  blame: Int,
  exercises: Int,
}

pub data SkillsReply is Json { date: Date, revision: Int, skills: Map<Id, SkillReply> }

pub spec fn SkillsReply.has_mastered(self, skill: Id) -> Bool {
  @skills.get(skill)?.status is some(:mastered)
}

fn skill_reply(standing: Standing) -> SkillReply {
  SkillReply {
    score: standing.score,
    status: standing.status,
    credit: credit.total(standing.credits),
    blame: standing.blame,
    exercises: credit.exercise_count(standing.credits),
  }
}

fn skill_replies(standings: Map<Id, Standing>) -> Map<Id, SkillReply> {
  claim every id: Id {
    result.get(id)?.status == standings.get(id)?.status
      and result.get(id)?.score == standings.get(id)?.score
  }

  Map.of(standings.keys().sorted(), id => (id, skill_reply(standings[id])))
}

// Whether the learner's saved attempts show the skill in two different exercises, by the date.
spec fn has_two_passes(
  state: State,
  learner: Id,
  skill: Id,
  rules: Curriculum,
  date: Date,
) -> Bool {
  any a: Attempt {
    any b: Attempt {
      a.exercise != b.exercise
        and state.has_attempt(learner, a)
        and state.has_attempt(learner, b)
        and assessment.shows_skill(a, skill, rules, date)
        and assessment.shows_skill(b, skill, rules, date)
    }
  }
}

pub fn skills_for(state: State, learner: Id, as_of: AsOf, today: Date) -> SkillsReply {
  claim succeeds == as_of.has_revision_in(state)
  claim if succeeds { as_of.gives(result.date, result.revision, state, today) }

  // Repeating one exercise never establishes mastery, and nor does anyone else's work.
  claim if succeeds and state.curriculum_at(result.revision) is some(rules) {
    every id, shown in result.skills {
      shown.status is not :mastered or has_two_passes(state, learner, id, rules, result.date)
    }
  }

  found = replay(state, learner, as_of, today)
  SkillsReply {
    date: found.date,
    revision: found.revision,
    skills: skill_replies(found.assessment.standings),
  }
}

fn show_skills(_: SignedIn<Text>, request: Request, learner: Id, as_of: AsOf) -> SkillsReply {
  today = school_date()
  database.read(request, state => skills_for(state, learner, as_of, today))
}

pub data NextReply {
  date: Date,
  revision: Int,
  kind: Kind,
  exercise: Id?,
  skills: List<Id>,
  explanation: Text,
}

NextReply is Json { writes_null = true }

pub fn next_for(state: State, learner: Id, as_of: AsOf, today: Date) -> NextReply {
  claim succeeds == as_of.has_revision_in(state)
  claim if succeeds { as_of.gives(result.date, result.revision, state, today) }

  // An exercise is only named if /skills, asked the same, shows all its prerequisites as mastered.
  claim if succeeds and result.exercise is some(id) {
    if skills_for(state, learner, as_of, today) returns shown {
      state.curriculum_at(result.revision) is some(rules)
        and prerequisites.is_ready_for(id, rules, skill => shown.has_mastered(skill))
    }
  }

  // An exercise is only called assigned if one of the learner's classes has it for the date.
  claim if succeeds and result.kind is :assigned {
    any id: Id {
      state.assigns(id, learner, result.date)
        and state.classes.row(id)?.assignment?.exercise == result.exercise
    }
  }

  found = replay(state, learner, as_of, today)
  assigned = state.assigned_to(learner, found.date)
  choice = recommendation.recommend(found.curriculum, found.assessment, assigned)
  NextReply {
    date: found.date,
    revision: found.revision,
    kind: choice.kind(),
    exercise: choice.exercise(),
    skills: choice.skills(),
    explanation: explanation.explain(choice, found.curriculum, found.assessment),
  }
}

fn show_next(_: SignedIn<Text>, request: Request, learner: Id, as_of: AsOf) -> NextReply {
  today = school_date()
  database.read(request, state => next_for(state, learner, as_of, today))
}
