// Who may do what. The server holds one school, so every account may read all of its data.
import json { Json }
import server/saved_state { Tx }
import server/verbs

const teacher_rank = 1

// Each role may do all that those of a lower rank may. An account stores its rank.
pub table Role | rank: Int {
  classroom    | 0
  teacher      | teacher_rank
  admin        | 2
}

pub Role is Json

// A handler that takes this refuses anyone of a lower rank.
pub type Teacher = verbs.HasRole<Text, teacher_rank>

pub fn is_teacher(tx: Tx) -> Bool { tx.role >= teacher_rank }
