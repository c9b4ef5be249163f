part of curriculum

spec fn Search.is_sound(self, skills: Map<Id, Skill>, mastered: Set<Id>) -> Bool {
  rests_on_mastery(@unlocked, skills, mastered)
    and avoids_cycles(@unlocked, skills)
    and every id in @unlocked { @entered.has(id) }
}

// Whether the skill is unlocked, or else is missing or held back by a prerequisite.
spec fn Search.has_settled(self, id: Id, skills: Map<Id, Skill>, mastered: Set<Id>) -> Bool {
  @unlocked.has(id)
    or if skills.get(id) is some(skill) {
      any needed in skill.prerequisites {
        not mastered.has(needed) or (@entered.has(needed) and not @unlocked.has(needed))
      }
    } else {
      true
    }
}

spec fn Search.follows(self, earlier: Search) -> Bool {
  every id in earlier.entered {
    @entered.has(id) and @unlocked.has(id) == earlier.unlocked.has(id)
  }
}

// If every locked skill needs another, then following them has to come back to one that was met.
proof fn locked_skills_form_a_cycle(path: [Id], skills: Map<Id, Skill>, is_locked: fn(Id) -> Bool) {
  require every id, skill in skills {
    not is_locked(id)
      or any needed in skill.prerequisites { skills.has(needed) and is_locked(needed) }
  }

  require 0 < path.size <= skills.size,
    is_prerequisite_path(path, skills),
    path.all_distinct(id => id)
  require every id in path { skills.has(id) and is_locked(id) }
  claim any cycle: [Id] { is_cycle(cycle, skills) }
  decreases skills.size - path.size

  wanted = skills[path[path.size - 1]].prerequisites
  if wanted.first_where(id => skills.has(id) and is_locked(id)) is some(next) {
    longer = path + [next]
    if path.find(next) is some(at) {
      prove is_cycle(longer[at..], skills)
    } else {
      prove every id in longer { skills.has(id) and is_locked(id) }
      prove every id in longer { skills.keys().has(id) }
      pigeonhole(longer, id => id, skills.keys())
      locked_skills_form_a_cycle(longer, skills, is_locked)
    }
  }
}

spec fn has_needs_in(id: Id, found: Set<Id>, skills: Map<Id, Skill>) -> Bool {
  skills.get(id) is some(skill) and has_prerequisites_in(skill, found)
}

// Whether `found` has the prerequisites of the used skills, and of its own.
spec fn covers_prerequisites(found: Set<Id>, used: SkillPoints, skills: Map<Id, Skill>) -> Bool {
  every id: Id {
    if used.has(id) or found.has(id) { has_needs_in(id, found, skills) }
  }
}

proof fn one_step_down(id: Id, needed: Id, used: SkillPoints, skills: Map<Id, Skill>) {
  require used.has(id) or is_below(id, used, skills)
  require skills.get(id) is some(skill) and skill.prerequisites.has(needed)
  claim is_below(needed, used, skills)

  prove if used.has(id) { Path { ids: [id, needed] }.leads_to(needed, used, skills) }
  prove every path: Path {
    if path.leads_to(id, used, skills) {
      Path { ids: path.ids + [needed] }.leads_to(needed, used, skills)
    }
  }
}

proof fn all_below_are_covered(found: Set<Id>, used: SkillPoints, skills: Map<Id, Skill>) {
  require covers_prerequisites(found, used, skills)
  claim every id: Id {
    if is_below(id, used, skills) { found.has(id) }
  }

  prove every path: Path {
    if path.ids.size > 1 and used.has(path.ids[0]) and is_prerequisite_path(path.ids, skills) {
      found.has(path.ids[path.ids.size - 1])
    }
  } by {
    paths_are_covered(path.ids, found, used, skills)  // It goes by induction on the path's length.
  }
}

proof fn paths_are_covered(path: [Id], found: Set<Id>, used: SkillPoints, skills: Map<Id, Skill>) {
  require covers_prerequisites(found, used, skills), is_prerequisite_path(path, skills)
  require path.size > 1, used.has(path[0])
  claim found.has(path[path.size - 1])

  if path.size > 2 {
    paths_are_covered(path[..path.size - 1], found, used, skills)
  }

  prove has_needs_in(path[path.size - 2], found, skills)
}

// In a sound curriculum, mastering all that's below an exercise's skills unlocks them.
pub proof fn mastery_unlocks(rules: Curriculum, exercise: Id, mastered: Set<Id>) {
  require rules.is_sound()
  require rules.exercises.get(exercise) is some(found) and every id: Id {
    if rules.skills.has(id) and is_below(id, found.skills, rules.skills) { mastered.has(id) }
  }

  claim if unlocked_skills(rules.skills, mastered) returns unlocked {
    every id, _ in rules.exercises[exercise].skills { unlocked.has(id) }
  }

  (used, skills) = (rules.exercises[exercise].skills, rules.skills)
  unlocked = unlocked_skills(skills, mastered)
  prove every id, skill in skills {
    if used.has(id) or is_below(id, used, skills) {
      every needed in skill.prerequisites { is_below(needed, used, skills) }
    }
  } by {
    prove every needed in skill.prerequisites { is_below(needed, used, skills) } by {
      one_step_down(id, needed, used, skills)
    }
  }

  prove every id, _ in used { unlocked.has(id) } by {
    if not unlocked.has(id) {
      locked_skills_form_a_cycle(
        [id],
        skills,
        other => not unlocked.has(other) and (used.has(other) or is_below(other, used, skills)),
      )
    }
  }
}
