// What lies below a skill: its prerequisites, and theirs in turn.
part proofs/prerequisites

import ./curriculum { Curriculum, Id, Skill, SkillPoints }

// Whether each skill in the path is a prerequisite of the one before it.
pub spec fn is_prerequisite_path(path: [Id], skills: Map<Id, Skill>) -> Bool {
  every i in 1..path.size {
    skills.get(path[i - 1]) is some(skill) and skill.prerequisites.has(path[i])
  }
}

pub spec fn is_cycle(path: [Id], skills: Map<Id, Skill>) -> Bool {
  path.size > 1 and path[0] == path[path.size - 1] and is_prerequisite_path(path, skills)
}

pub spec fn has_every_prerequisite(skills: Map<Id, Skill>) -> Bool {
  every _, skill in skills {
    every needed in skill.prerequisites { skills.has(needed) }
  }
}

// Whether the rules have no cycle, and refer to no missing skill. `State.revise` refuses any
// others.
pub spec fn is_sound(rules: Curriculum) -> Bool {
  has_every_prerequisite(rules.skills)
    and (every path: [Id] { not is_cycle(path, rules.skills) })
    and every _, exercise in rules.exercises {
      every id, _ in exercise.skills { rules.skills.has(id) }
    }
}

pub spec fn has_prerequisites_in(skill: Skill, ids: Set<Id>) -> Bool {
  every needed in skill.prerequisites { ids.has(needed) }
}

// A plain list would limit the length of a path.
spec data Path { ids: List<Id> }

spec fn Path.leads_to(self, id: Id, used: SkillPoints, skills: Map<Id, Skill>) -> Bool {
  @ids.size > 1
    and used.has(@ids[0])
    and @ids[@ids.size - 1] == id
    and is_prerequisite_path(@ids, skills)
}

// Whether this is a prerequisite of one of the used skills, however far down.
pub spec fn is_below(id: Id, used: SkillPoints, skills: Map<Id, Skill>) -> Bool {
  any path: Path { path.leads_to(id, used, skills) }
}

// Whether the skill has to be mastered before the exercise is given.
pub spec fn is_needed_for(skill: Id, exercise: Id, rules: Curriculum) -> Bool {
  rules.exercises.get(exercise) is some(found) and is_below(skill, found.skills, rules.skills)
}

// Whether every prerequisite of the exercise is mastered, however far down. Each claim that makes
// this promise says so by this function.
pub spec fn is_ready_for(exercise: Id, rules: Curriculum, has_mastered: fn(Id) -> Bool) -> Bool {
  every skill: Id {
    if is_needed_for(skill, exercise, rules) { has_mastered(skill) }
  }
}

// The skills that have to be mastered before an exercise with these, however far down.
pub fn prerequisites_of(used: SkillPoints, skills: Map<Id, Skill>) -> Set<Id> {
  claim every id: Id { result.has(id) == is_below(id, used, skills) }

  var found = Set<Id>(), waiting = used.keys()
  loop {
    invariant every one in found { is_below(one, used, skills) }
    invariant every one in waiting { used.has(one) or found.has(one) }
    invariant every one: Id {
      if used.has(one) or found.has(one) { waiting.has(one) or has_needs_in(one, found, skills) }
    }

    id = waiting.pop() else break
    for at, needed in skills[id].prerequisites {
      invariant every one in found { is_below(one, used, skills) }
      invariant every one in waiting { used.has(one) or found.has(one) }
      invariant every one in skills[id].prerequisites[..at] { found.has(one) }
      invariant every one: Id {
        if used.has(one) or found.has(one) {
          one == id or waiting.has(one) or has_needs_in(one, found, skills)
        }
      }

      if found.has(needed) { continue }
      proof one_step_down(id, needed, used, skills)
      found.add(needed)
      waiting.push(needed)
    }
  }

  proof holds_all_the_way_down(used, skills, id => found.has(id))
  found
}

// How advanced each skill is: the length of its longest chain of prerequisites.
pub type Levels = Map<Id, Int>

// The skills mustn't have a cycle.
pub fn levels_of(skills: Map<Id, Skill>) -> Levels {
  var levels = Map<Id, Int>()
  for id, _ in skills { _ = find_level(id, skills, edit levels) }
  levels
}

// allow(may-not-terminate): A saved curriculum has no cycle, and at most 1,000 skills.
fn find_level(id: Id, skills: Map<Id, Skill>, edit known: Levels) -> Int {
  if known.get(id) is some(level) { return level }
  var level = 0
  for needed in skills[id].prerequisites {
    level = max(level, find_level(needed, skills, edit known) + 1)
  }

  known[id] = level
  level
}
