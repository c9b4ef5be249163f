// The routes by which teachers keep the curriculum.
import error
import server/http { Request, Response, SignedIn }
import server/verbs { Verbs }
import ./access { Teacher }
import ./curriculum { Curriculum, Exercise, Id, Skill }
import ./state { database }

pub fn add_routes(edit router: http.Router<Text>) {
  router.read("GET /curriculum", show)
  router.write("DELETE /skills/:id", delete_skill)

  // allow(mass-assignment): A teacher sets every field of a skill.
  router.write("PUT /skills/:id", put_skill)

  // allow(mass-assignment): A teacher sets every field of an exercise.
  router.write("PUT /exercises/:id", put_exercise)
}

fn show(_: SignedIn<Text>, request: Request) -> Curriculum {
  database.read(request, state => state.curriculum())
}

fn put_skill(teacher: Teacher, request: Request, id: Id, skill: Skill) -> Response {
  database.write(request, teacher.caller, (state, _) => {
    state.skills.put(id, skill)
    http.json_of(200, skill)
  })
}

// `State.rules` refuses this while a skill or an exercise refers to the skill.
fn delete_skill(teacher: Teacher, request: Request, id: Id) -> Response {
  database.write(request, teacher.caller, (state, _) => {
    if not state.skills.has(id) { fail error.not_found() }
    state.skills.remove(id)
    http.empty(204)
  })
}

fn put_exercise(teacher: Teacher, request: Request, id: Id, exercise: Exercise) -> Response {
  database.write(request, teacher.caller, (state, _) => {
    state.exercises.put(id, exercise)
    http.json_of(200, exercise)
  })
}
