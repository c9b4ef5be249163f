// Who may do what. The server holds one school, so every account may read its curriculum and
// any learner's work. Classes are for teachers.
import error
import json { Json }
import server/http
import server/saved_state { Tx }
import server/verbs

const teacher_rank = 1

// Each role may do all that those of a lower rank may. An account stores its rank.
pub table Role | rank: Int {
  classroom    | 0
  teacher      | teacher_rank
  admin        | 2
}

pub Role is Json

pub fn role_of(rank: Int) -> Role {
  Role.all.first_where(role => role.rank == rank) else panic("every account is given a role")
}

// A handler that takes one of these refuses anyone of a lower rank.
pub type Teacher = verbs.HasRole<Text, teacher_rank>
pub type Admin = http.Staff<Text>

pub fn is_teacher(tx: Tx) -> Bool { tx.role >= teacher_rank }

// A teacher's change calls this, since the proof of `State.rules` can't see whom a route admits.
pub fn check_teacher(tx: Tx) {
  if not is_teacher(tx) { fail error.forbidden() }
}
