part of prerequisites

spec fn has_needs_in(id: Id, found: Set<Id>, skills: Map<Id, Skill>) -> Bool {
  skills.get(id) is some(skill) and has_prerequisites_in(skill, found)
}

// Whether `found` has the prerequisites of the used skills, and of its own.
spec fn covers_prerequisites(found: Set<Id>, used: SkillPoints, skills: Map<Id, Skill>) -> Bool {
  every id: Id {
    if used.has(id) or found.has(id) { has_needs_in(id, found, skills) }
  }
}

pub proof fn one_step_down(id: Id, needed: Id, used: SkillPoints, skills: Map<Id, Skill>) {
  require used.has(id) or is_below(id, used, skills)
  require skills.get(id) is some(skill) and skill.prerequisites.has(needed)
  claim is_below(needed, used, skills)

  prove if used.has(id) { Path { ids: [id, needed] }.leads_to(needed, used, skills) }
  prove every path: Path {
    if path.leads_to(id, used, skills) {
      Path { ids: path.ids + [needed] }.leads_to(needed, used, skills)
    }
  }
}

proof fn all_below_are_covered(found: Set<Id>, used: SkillPoints, skills: Map<Id, Skill>) {
  require covers_prerequisites(found, used, skills)
  claim every id: Id {
    if is_below(id, used, skills) { found.has(id) }
  }

  prove every path: Path {
    if path.ids.size > 1 and used.has(path.ids[0]) and is_prerequisite_path(path.ids, skills) {
      found.has(path.ids[path.ids.size - 1])
    }
  } by {
    paths_are_covered(path.ids, found, used, skills)  // It goes by induction on the path's length.
  }
}

proof fn paths_are_covered(path: [Id], found: Set<Id>, used: SkillPoints, skills: Map<Id, Skill>) {
  require covers_prerequisites(found, used, skills), is_prerequisite_path(path, skills)
  require path.size > 1, used.has(path[0])
  claim found.has(path[path.size - 1])

  if path.size > 2 {
    paths_are_covered(path[..path.size - 1], found, used, skills)
  }

  prove has_needs_in(path[path.size - 2], found, skills)
}
