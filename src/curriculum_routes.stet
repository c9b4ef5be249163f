// The routes by which teachers keep the curriculum.
import error
import json { Json }
import server/http { Request, Response, SignedIn }
import server/saved_state { Tx }
import server/verbs { Verbs }
import ./access { Teacher }
import ./curriculum { Edit, Exercise, Id, Skill }
import ./state { database, State }

pub fn add_routes(edit router: http.Router<Text>) {
  router.read("GET /curriculum", show)
  router.write("DELETE /skills/:id", delete_skill)

  // allow(mass-assignment): A teacher sets every field of a skill.
  router.write("PUT /skills/:id", put_skill)

  // allow(mass-assignment): A teacher sets every field of an exercise.
  router.write("PUT /exercises/:id", put_exercise)
}

data Wanted is http.Query { revision: Int? }
data CurriculumReply is Json { revision: Int, skills: Map<Id, Skill>, exercises: Map<Id, Exercise> }

fn show(_: SignedIn<Text>, request: Request, wanted: Wanted) -> CurriculumReply {
  database.read(request, state => {
    revision = wanted.revision else state.revision()
    found = error.found(state.curriculum_at(revision))
    CurriculumReply { revision, skills: found.skills, exercises: found.exercises }
  })
}

data RevisionReply is Json { revision: Int }

// `State.revise` refuses an edit that would leave a cycle, or a reference to a missing skill.
fn revise(edit state: State, tx: Tx, change: Edit) -> Response {
  access.check_teacher(tx)
  state.revise(change)
  http.json_of(200, RevisionReply { revision: state.revision() })
}

fn put_skill(teacher: Teacher, request: Request, id: Id, skill: Skill) -> Response {
  database.write(request, teacher.caller, (state, tx) => {
    revise(edit state, tx, :put_skill(id, skill))
  })
}

fn delete_skill(teacher: Teacher, request: Request, id: Id) -> Response {
  database.write(request, teacher.caller, (state, tx) => {
    if not state.skills.has(id) { fail error.not_found() }
    revise(edit state, tx, :delete_skill(id))
  })
}

fn put_exercise(teacher: Teacher, request: Request, id: Id, exercise: Exercise) -> Response {
  database.write(request, teacher.caller, (state, tx) => {
    revise(edit state, tx, :put_exercise(id, exercise))
  })
}
