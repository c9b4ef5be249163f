part of prerequisites

spec fn has_needs_in(id: Id, found: Set<Id>, skills: Map<Id, Skill>) -> Bool {
  skills.get(id) is some(skill) and has_prerequisites_in(skill, found)
}

pub proof fn one_step_down(id: Id, needed: Id, used: SkillPoints, skills: Map<Id, Skill>) {
  require used.has(id) or is_below(id, used, skills)
  require skills.get(id) is some(skill) and skill.prerequisites.has(needed)
  claim is_below(needed, used, skills)

  prove if used.has(id) { Path { ids: [id, needed] }.leads_to(needed, used, skills) }
  prove every path: Path {
    if path.leads_to(id, used, skills) {
      Path { ids: path.ids + [needed] }.leads_to(needed, used, skills)
    }
  }
}

// Whether `holds` is true of the prerequisites of the used skills, and is passed on down from each
// skill that it's true of.
pub spec fn passes_down(used: SkillPoints, skills: Map<Id, Skill>, holds: fn(Id) -> Bool) -> Bool {
  every id: Id {
    if used.has(id) or holds(id) {
      skills.get(id) is some(skill) and every needed in skill.prerequisites { holds(needed) }
    }
  }
}

pub proof fn holds_all_the_way_down(
  used: SkillPoints,
  skills: Map<Id, Skill>,
  holds: fn(Id) -> Bool,
) {
  require passes_down(used, skills, holds)
  claim every id: Id {
    if is_below(id, used, skills) { holds(id) }
  }

  prove every path: Path {
    if path.ids.size > 1 and used.has(path.ids[0]) and is_prerequisite_path(path.ids, skills) {
      holds(path.ids[path.ids.size - 1])
    }
  } by {
    holds_at_the_end(path.ids, used, skills, holds)  // It goes by induction on the path's length.
  }
}

proof fn holds_at_the_end(
  path: [Id],
  used: SkillPoints,
  skills: Map<Id, Skill>,
  holds: fn(Id) -> Bool,
) {
  require passes_down(used, skills, holds), is_prerequisite_path(path, skills)
  require path.size > 1, used.has(path[0])
  claim holds(path[path.size - 1])

  if path.size > 2 { holds_at_the_end(path[..path.size - 1], used, skills, holds) }
}
