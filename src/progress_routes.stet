// The routes that show what the service makes of a learner's attempts.
import error
import json { Json }
import time { Date }
import server/http { Request, SignedIn }
import server/verbs { Verbs }
import ./assessment { Assessment, Score, Standing, Status }
import ./credit
import ./curriculum { Curriculum, Id }
import ./explanation
import ./recommendation { Kind }
import ./state { database, State }

pub fn add_routes(edit router: http.Router<Text>) {
  router.read("GET /learners/:learner/skills", show_skills)
  router.read("GET /learners/:learner/next", show_next)
}

// The date defaults to today's in UTC, and the revision to the latest.
data AsOf is http.Query { date: Date?, revision: Int? }

data Replay { date: Date, revision: Int, curriculum: Curriculum, assessment: Assessment }

fn replay(state: State, learner: Id, as_of: AsOf, now: Moment) -> Replay {
  date = as_of.date else time.date(now)
  revision = as_of.revision else state.revision()
  rules = error.found(state.curriculum_at(revision))
  attempts = state.attempts.all().under(learner).values()
  Replay { date, revision, assessment: assessment.assess(rules, attempts, date), curriculum: rules }
}

data SkillReply is Json { score: Score, status: Status, credit: Int, blame: Int, exercises: Int }
data SkillsReply is Json { date: Date, revision: Int, skills: Map<Id, SkillReply> }

fn skill_reply(standing: Standing) -> SkillReply {
  SkillReply {
    score: standing.score,
    status: standing.status,
    credit: credit.total(standing.credits),
    blame: standing.blame,
    exercises: credit.exercise_count(standing.credits),
  }
}

fn show_skills(_: SignedIn<Text>, request: Request, learner: Id, as_of: AsOf) -> SkillsReply {
  now = Clock.now()
  database.read(request, state => {
    found = replay(state, learner, as_of, now)
    standings = found.assessment.standings
    skills = Map.of(standings.keys().sorted(), id => (id, skill_reply(standings[id])))
    SkillsReply { date: found.date, revision: found.revision, skills }
  })
}

data NextReply {
  date: Date,
  revision: Int,
  kind: Kind,
  exercise: Id?,
  skills: List<Id>,
  explanation: Text,
}

NextReply is Json { writes_null = true }

fn show_next(_: SignedIn<Text>, request: Request, learner: Id, as_of: AsOf) -> NextReply {
  now = Clock.now()
  database.read(request, state => {
    found = replay(state, learner, as_of, now)
    choice = recommendation.recommend(found.curriculum, found.assessment)
    NextReply {
      date: found.date,
      revision: found.revision,
      kind: choice.kind(),
      exercise: choice.exercise(),
      skills: choice.skills(),
      explanation: explanation.explain(choice, found.curriculum, found.assessment),
    }
  })
}
