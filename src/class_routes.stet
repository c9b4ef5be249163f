// The routes by which teachers keep their classes.
import error
import json { Json }
import server/http { Request, Response }
import server/verbs { Verbs }
import ./access { Teacher }
import ./classes { Class, Learners }
import ./curriculum { Id, Title }
import ./state { database }

pub fn add_routes(edit router: http.Router<Text>) {
  router.read("GET /classes", list)
  router.write("PUT /classes/:id", put)
  router.write("DELETE /classes/:id", delete)
}

data ClassReply is Json { id: Id, title: Title, learners: Learners }
data ClassesReply is Json { classes: List<ClassReply> }

fn reply_for(id: Id, class: Class) -> ClassReply {
  ClassReply { id, title: class.title, learners: class.learners }
}

fn list(_: Teacher, request: Request) -> ClassesReply {
  database.read(request, state => {
    ClassesReply { classes: state.classes.all().map(row => reply_for(row.key(), row.value())) }
  })
}

data NewClass is Json { title: Title, learners: Learners }

fn put(teacher: Teacher, request: Request, id: Id, new: NewClass) -> Response {
  class = Class { title: new.title, learners: new.learners.sorted() }
  database.write(request, teacher.caller, (state, tx) => {
    access.check_teacher(tx)
    state.classes.put(id, class)
    http.json_of(200, reply_for(id, class))
  })
}

fn delete(teacher: Teacher, request: Request, id: Id) -> Response {
  database.write(request, teacher.caller, (state, tx) => {
    access.check_teacher(tx)
    if not state.classes.has(id) { fail error.not_found() }
    state.classes.remove(id)
    http.empty(204)
  })
}
