// The routes by which teachers keep the curriculum.
import server/http { Request, Response }
import server/verbs { Verbs }
import ./access { Teacher }
import ./curriculum { Id, Skill }
import ./state { database }

pub fn add_routes(edit router: http.Router<Text>) {
  // allow(mass-assignment): A teacher sets every field of a skill.
  router.write("PUT /skills/:id", put_skill)
}

fn put_skill(teacher: Teacher, request: Request, id: Id, skill: Skill) -> Response {
  database.write(request, teacher.caller, (state, _) => {
    state.skills.put(id, skill)
    http.json_of(200, skill)
  })
}
