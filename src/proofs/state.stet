part of state

// A revision only depends on the edits up to it.
proof fn later_edits_are_ignored(a: Edits, b: Edits, revision: Int, id: Id) {
  require every n in 1..=revision { identical(a.row(n), b.row(n)) }
  claim identical(skill_at(a, revision, id), skill_at(b, revision, id))
  claim identical(exercise_at(a, revision, id), exercise_at(b, revision, id))

  if revision > 0 { later_edits_are_ignored(a, b, revision - 1, id) }
}
