// The routes by which teachers keep their classes.
import error
import json { Json }
import server/http { Request, Response }
import server/verbs { Verbs }
import ./access { Teacher }
import ./classes { Assignment, Class, Learners }
import ./curriculum { Id, Title }
import ./state { database }

pub fn add_routes(edit router: http.Router<Text>) {
  router.read("GET /classes", list)
  router.write("PUT /classes/:id", put)
  router.write("DELETE /classes/:id", delete)
}

data ClassReply is Json { id: Id, title: Title, learners: Learners, assignment: Assignment? }
data ClassesReply is Json { classes: List<ClassReply> }

fn reply_for(id: Id, class: Class) -> ClassReply {
  ClassReply { id, title: class.title, learners: class.learners, assignment: class.assignment }
}

fn list(_: Teacher, request: Request) -> ClassesReply {
  database.read(request, state => {
    ClassesReply { classes: state.classes.all().map(row => reply_for(row.key(), row.value())) }
  })
}

data NewClass is Json { title: Title, learners: Learners, assignment: Assignment? }

fn put(teacher: Teacher, request: Request, id: Id, new: NewClass) -> Response {
  class = Class { title: new.title, learners: new.learners.sorted(), assignment: new.assignment }
  database.write(request, teacher.caller, (state, tx) => {
    access.check_teacher(tx)
    if class.assignment is some(assignment) {
      is_known = state.exercises.has(assignment.exercise)
      error.check(is_known, "There is no such exercise.", code: "unknown_exercise")
    }

    state.classes.put(id, class)
    http.json_of(200, reply_for(id, class))
  })
}

fn delete(teacher: Teacher, request: Request, id: Id) -> Response {
  database.write(request, teacher.caller, (state, tx) => {
    access.check_teacher(tx)
    if not state.classes.has(id) { fail error.not_found() }
    state.classes.remove(id)
    http.empty(204)
  })
}
