part of unlocking

spec fn Search.is_sound(self, skills: Map<Id, Skill>, mastered: Set<Id>) -> Bool {
  rests_on_mastery(@unlocked, skills, mastered)
    and avoids_cycles(@unlocked, skills)
    and every id in @unlocked { @entered.has(id) }
}

// Whether the skill is unlocked, or else is missing or held back by a prerequisite.
spec fn Search.has_settled(self, id: Id, skills: Map<Id, Skill>, mastered: Set<Id>) -> Bool {
  @unlocked.has(id)
    or if skills.get(id) is some(skill) {
      any needed in skill.prerequisites {
        not mastered.has(needed) or (@entered.has(needed) and not @unlocked.has(needed))
      }
    } else {
      true
    }
}

spec fn Search.follows(self, earlier: Search) -> Bool {
  every id in earlier.entered {
    @entered.has(id) and @unlocked.has(id) == earlier.unlocked.has(id)
  }
}

// Everything below an unlocked skill is mastered.
proof fn paths_are_mastered(
  path: [Id],
  unlocked: Set<Id>,
  skills: Map<Id, Skill>,
  mastered: Set<Id>,
) {
  require rests_on_mastery(unlocked, skills, mastered), is_prerequisite_path(path, skills)
  require path.size > 0, unlocked.has(path[0])
  claim every i in 1..path.size { mastered.has(path[i]) and unlocked.has(path[i]) }

  if path.size > 1 {
    paths_are_mastered(path[..path.size - 1], unlocked, skills, mastered)
  }
}

// If every locked skill needs another, then following them has to come back to one that was met.
proof fn locked_skills_form_a_cycle(path: [Id], skills: Map<Id, Skill>, is_locked: fn(Id) -> Bool) {
  require every id, skill in skills {
    not is_locked(id)
      or any needed in skill.prerequisites { skills.has(needed) and is_locked(needed) }
  }

  require 0 < path.size <= skills.size,
    is_prerequisite_path(path, skills),
    path.all_distinct(id => id)
  require every id in path { skills.has(id) and is_locked(id) }
  claim any cycle: [Id] { is_cycle(cycle, skills) }
  decreases skills.size - path.size

  wanted = skills[path[path.size - 1]].prerequisites
  if wanted.first_where(id => skills.has(id) and is_locked(id)) is some(next) {
    longer = path + [next]
    if path.find(next) is some(at) {
      prove is_cycle(longer[at..], skills)
    } else {
      prove every id in longer { skills.has(id) and is_locked(id) }
      prove every id in longer { skills.keys().has(id) }
      pigeonhole(longer, id => id, skills.keys())
      locked_skills_form_a_cycle(longer, skills, is_locked)
    }
  }
}

// A learner is ready for an exercise whose skills are all unlocked.
pub proof fn unlocked_means_ready(
  exercise: Id,
  rules: Curriculum,
  unlocked: Set<Id>,
  mastered: Set<Id>,
) {
  require rests_on_mastery(unlocked, rules.skills, mastered)
  require rules.exercises.get(exercise) is some(found)
    and every id, _ in found.skills { unlocked.has(id) }
  claim prerequisites.is_ready_for(exercise, rules, id => mastered.has(id))

  used = rules.exercises[exercise].skills
  prerequisites.holds_all_the_way_down(
    used,
    rules.skills,
    id => unlocked.has(id) and mastered.has(id),
  )
}

// In a sound curriculum, mastering all that's below an exercise's skills unlocks them.
pub proof fn mastery_unlocks(rules: Curriculum, exercise: Id, mastered: Set<Id>) {
  require prerequisites.is_sound(rules)
  require rules.exercises.has(exercise) and every id, _ in rules.skills {
    if prerequisites.is_needed_for(id, exercise, rules) { mastered.has(id) }
  }

  claim if unlocked_skills(rules.skills, mastered) returns unlocked {
    every id, _ in rules.exercises[exercise].skills { unlocked.has(id) }
  }

  (used, skills) = (rules.exercises[exercise].skills, rules.skills)
  unlocked = unlocked_skills(skills, mastered)
  prove every id, skill in skills {
    if used.has(id) or is_below(id, used, skills) {
      every needed in skill.prerequisites { is_below(needed, used, skills) }
    }
  } by {
    prove every needed in skill.prerequisites { is_below(needed, used, skills) } by {
      prerequisites.one_step_down(id, needed, used, skills)
    }
  }

  prove every id, _ in used { unlocked.has(id) } by {
    if not unlocked.has(id) {
      locked_skills_form_a_cycle(
        [id],
        skills,
        other => not unlocked.has(other) and (used.has(other) or is_below(other, used, skills)),
      )
    }
  }
}
