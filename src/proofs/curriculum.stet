part of curriculum

// If every locked skill needs another, then following them has to come back to one that was met.
proof fn locked_skills_form_a_cycle(path: [Id], unlocked: Set<Id>, skills: Map<Id, Skill>) {
  require every id, skill in skills {
    unlocked.has(id)
      or any needed in skill.prerequisites { skills.has(needed) and not unlocked.has(needed) }
  }

  require 0 < path.size <= skills.size,
    is_prerequisite_path(path, skills),
    path.all_distinct(id => id)
  require every id in path { skills.has(id) and not unlocked.has(id) }
  claim any cycle: [Id] { is_cycle(cycle, skills) }
  decreases skills.size - path.size

  needs = skills[path[path.size - 1]].prerequisites
  if needs.first_where(id => skills.has(id) and not unlocked.has(id)) is some(next) {
    longer = path + [next]
    if path.find(next) is some(at) {
      prove is_cycle(longer[at..], skills)
    } else {
      prove every id in longer { skills.has(id) and not unlocked.has(id) }
      prove every id in longer { skills.keys().has(id) }
      pigeonhole(longer, id => id, skills.keys())
      locked_skills_form_a_cycle(longer, unlocked, skills)
    }
  }
}
