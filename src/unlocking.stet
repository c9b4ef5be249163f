// Which skills a learner may work on, given those that they've mastered.
part proofs/unlocking

import ./curriculum { Curriculum, Id, Skill }
import ./prerequisites {
  has_every_prerequisite, has_prerequisites_in, is_below, is_cycle, is_prerequisite_path,
}

// Each unlocked skill exists, and its prerequisites are both mastered and unlocked.
pub spec fn rests_on_mastery(unlocked: Set<Id>, skills: Map<Id, Skill>, mastered: Set<Id>) -> Bool {
  every id in unlocked {
    skills.get(id) is some(skill)
      and has_prerequisites_in(skill, mastered)
      and has_prerequisites_in(skill, unlocked)
  }
}

spec fn avoids_cycles(ids: Set<Id>, skills: Map<Id, Skill>) -> Bool {
  every path: [Id] {
    if is_cycle(path, skills) { not ids.has(path[0]) }
  }
}

// Returns the skills that a learner may work on: those whose prerequisites are all mastered, and
// their prerequisites in turn.
pub fn unlocked_skills(skills: Map<Id, Skill>, mastered: Set<Id>) -> Set<Id> {
  claim rests_on_mastery(result, skills, mastered)

  // No skill is held back without a reason.
  claim every id, skill in skills {
    if has_prerequisites_in(skill, mastered) and has_prerequisites_in(skill, result) {
      result.has(id)
    }
  }

  claim avoids_cycles(result, skills)

  var search = Search {}
  for id, _ in skills {
    invariant every done, _ in skills { _rest.has(done) or search.entered.has(done) }
    invariant every one in search.entered { search.has_settled(one, skills, mastered) }

    _ = search.unlock(id, skills, mastered)
  }

  search.unlocked
}

// Each skill is entered once, so the work doesn't depend on the order of the skills.
data Search { entered: Set<Id> = Set(), unlocked: Set<Id> = Set() }

// Returns whether the skill is unlocked. One that leads back to itself isn't.
// allow(may-not-terminate): It enters each skill once, and there are at most 1,000.
fn Search.unlock(edit self, id: Id, skills: Map<Id, Skill>, mastered: Set<Id>) -> Bool {
  proved require @is_sound(skills, mastered)
  claim @is_sound(skills, mastered) and @follows(old self)
  claim @entered.has(id) and result == @unlocked.has(id)
  claim every one in @entered {
    (old @entered).has(one)
      or if result { @unlocked.has(one) } else { @has_settled(one, skills, mastered) }
  }

  if @unlocked.has(id) { return true }
  if @entered.has(id) { return false }
  @entered.add(id)
  skill = skills.get(id) else return false
  for at, needed in skill.prerequisites {
    invariant @is_sound(skills, mastered) and @follows(old self)
    invariant @entered.has(id) and not @unlocked.has(id)
    invariant every one in @entered { (old @entered).has(one) or one == id or @unlocked.has(one) }
    invariant every one in skill.prerequisites[..at] { mastered.has(one) and @unlocked.has(one) }

    if not (mastered.has(needed) and @unlock(needed, skills, mastered)) { return false }
  }

  // A cycle through this skill would lead from unlocked skills back to it, but it's locked.
  prove every path: [Id] {
    if is_cycle(path, skills) { path[0] != id }
  } by {
    if path[0] == id { paths_are_mastered(path[1..], @unlocked, skills, mastered) }
  }

  @unlocked.add(id)
  true
}

pub fn can_all_be_learned(skills: Map<Id, Skill>) -> Bool {
  claim result
    == (has_every_prerequisite(skills) and every path: [Id] { not is_cycle(path, skills) })

  unlocked = unlocked_skills(skills, Set.of(skills.keys()))
  prove every id, _ in skills {
    if has_every_prerequisite(skills) and not unlocked.has(id) {
      any path: [Id] { is_cycle(path, skills) }
    }
  } by {
    locked_skills_form_a_cycle([id], skills, other => not unlocked.has(other))
  }

  skills.all((id, _) => unlocked.has(id))
}
