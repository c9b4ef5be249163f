// The teachers' rules: the skills, what it takes to master each, and the exercises that use them.
part proofs/curriculum

import json { Json }

const id_bytes = ascii_set("abcdefghijklmnopqrstuvwxyz0123456789-_")

// The name of a skill, an exercise or a learner.
pub type Id = Text where 1 <= it.size <= 64 and it.bytes.all(byte => id_bytes.has(byte))

pub type Title = Text where 1 <= it.size <= 200 and not it.is_blank()
pub type Points = Int where 1 <= it <= 100
pub type Percent = Int where 0 <= it <= 100
pub type HalfLife = Int where 1 <= it <= 36_500

// It starts at two, so that teachers can't let one exercise establish mastery.
pub type ExerciseCount = Int where 2 <= it <= 100

pub type Prerequisites = List<Id> where it.size <= 20 and Set.of(it).size == it.size

pub data Skill is Json {
  title: Title,
  prerequisites: Prerequisites = [],
  mastery_score: Points = 70,
  mastery_exercises: ExerciseCount = 2,  // how many different exercises have to give credit
  half_life_days: HalfLife = 60,
  hint_cost_percent: Percent = 25,  // how much of a pass's credit each hint takes away
}

// The points that a pass without hints earns for each skill that an exercise uses.
pub type SkillPoints = Map<Id, Points> where 1 <= it.size <= 10

// A retired exercise is no longer recommended, and only its passes still count.
pub data Exercise is Json { title: Title, skills: SkillPoints, is_retired: Bool = false }

pub data Curriculum { skills: Map<Id, Skill> = Map(), exercises: Map<Id, Exercise> = Map() }

// A curriculum is the result of a series of these.
pub type Edit = put_skill(Id, Skill) | delete_skill(Id) | put_exercise(Id, Exercise)

pub fn Curriculum.apply(edit self, change: Edit) {
  match change {
    :put_skill(id, skill) => @skills[id] = skill
    :delete_skill(id) => _ = @skills.swap_remove(id)
    :put_exercise(id, exercise) => @exercises[id] = exercise
  }
}

// Whether the two have the same values under the same ids, in any order.
pub spec fn have_same_entries<V: Copy>(a: Map<Id, V>, b: Map<Id, V>) -> Bool {
  every id: Id { identical(a.get(id), b.get(id)) }
}

pub spec fn is_by_id<V: Copy>(map: Map<Id, V>) -> Bool {
  map.keys().strictly_sorted((a, b) => a < b)
}

pub fn sorted_by_id<V: Copy>(take map: Map<Id, V>) -> Map<Id, V> {
  claim have_same_entries(result, old map) and is_by_id(result)

  ids = map.keys().sorted()
  var sorted = Map<Id, V>()
  for at, id in ids {
    invariant sorted.keys() == ids[..at]
    invariant every key: Id {
      identical((old map).get(key), if sorted.has(key) { sorted.get(key) } else { map.get(key) })
    }

    sorted[id] = map.swap_remove(id) else panic("it's one of the keys")
  }

  sorted
}

pub proof fn only_one_is_by_id<V: Copy>(a: Map<Id, V>, b: Map<Id, V>) {
  require have_same_entries(a, b), is_by_id(a), is_by_id(b)
  claim identical(a, b)

  maps_go_by_entries()
  same_members_sorted(a.keys(), b.keys(), (x, y) => x < y)
  prove identical(a.entry_list(), b.entry_list())
}

// How advanced each skill is: the length of its longest chain of prerequisites.
pub type Levels = Map<Id, Int>

// The skills mustn't have a cycle.
pub fn levels_of(skills: Map<Id, Skill>) -> Levels {
  var levels = Map<Id, Int>()
  for id, _ in skills { _ = find_level(id, skills, edit levels) }
  levels
}

// allow(may-not-terminate): A saved curriculum has no cycle, and at most 1,000 skills.
fn find_level(id: Id, skills: Map<Id, Skill>, edit known: Levels) -> Int {
  if known.get(id) is some(level) { return level }
  var level = 0
  for needed in skills[id].prerequisites {
    level = max(level, find_level(needed, skills, edit known) + 1)
  }

  known[id] = level
  level
}

pub spec fn has_prerequisites_in(skill: Skill, ids: Set<Id>) -> Bool {
  every needed in skill.prerequisites { ids.has(needed) }
}

// Each unlocked skill exists, and its prerequisites are both mastered and unlocked.
pub spec fn rests_on_mastery(unlocked: Set<Id>, skills: Map<Id, Skill>, mastered: Set<Id>) -> Bool {
  every id in unlocked {
    skills.get(id) is some(skill)
      and has_prerequisites_in(skill, mastered)
      and has_prerequisites_in(skill, unlocked)
  }
}

// Returns the skills that a learner may work on: those whose prerequisites are all mastered, and
// their prerequisites in turn.
pub fn unlocked_skills(skills: Map<Id, Skill>, mastered: Set<Id>) -> Set<Id> {
  claim rests_on_mastery(result, skills, mastered)

  // No skill is held back without a reason.
  claim every id, skill in skills {
    if has_prerequisites_in(skill, mastered) and has_prerequisites_in(skill, result) {
      result.has(id)
    }
  }

  claim avoids_cycles(result, skills)

  var search = Search {}
  for id, _ in skills {
    invariant every done, _ in skills { _rest.has(done) or search.entered.has(done) }
    invariant every one in search.entered { search.has_settled(one, skills, mastered) }

    _ = search.unlock(id, skills, mastered)
  }

  search.unlocked
}

// Each skill is entered once, so the work doesn't depend on the order of the skills.
data Search { entered: Set<Id> = Set(), unlocked: Set<Id> = Set() }

// Returns whether the skill is unlocked. One that leads back to itself isn't.
// allow(may-not-terminate): It enters each skill once, and there are at most 1,000.
fn Search.unlock(edit self, id: Id, skills: Map<Id, Skill>, mastered: Set<Id>) -> Bool {
  proved require @is_sound(skills, mastered)
  claim @is_sound(skills, mastered) and @follows(old self)
  claim @entered.has(id) and result == @unlocked.has(id)
  claim every one in @entered {
    (old @entered).has(one)
      or if result { @unlocked.has(one) } else { @has_settled(one, skills, mastered) }
  }

  if @unlocked.has(id) { return true }
  if @entered.has(id) { return false }
  @entered.add(id)
  skill = skills.get(id) else return false
  for at, needed in skill.prerequisites {
    invariant @is_sound(skills, mastered) and @follows(old self)
    invariant @entered.has(id) and not @unlocked.has(id)
    invariant every one in @entered { (old @entered).has(one) or one == id or @unlocked.has(one) }
    invariant every one in skill.prerequisites[..at] { mastered.has(one) and @unlocked.has(one) }

    if not (mastered.has(needed) and @unlock(needed, skills, mastered)) { return false }
  }

  // A cycle through this skill would lead from unlocked skills back to it, but it's locked.
  prove every path: [Id] {
    if is_cycle(path, skills) { path[0] != id }
  } by {
    if path[0] == id { paths_are_mastered(path[1..], @unlocked, skills, mastered) }
  }

  @unlocked.add(id)
  true
}

// Whether each skill in the path is a prerequisite of the one before it.
pub spec fn is_prerequisite_path(path: [Id], skills: Map<Id, Skill>) -> Bool {
  every i in 1..path.size {
    skills.get(path[i - 1]) is some(skill) and skill.prerequisites.has(path[i])
  }
}

pub spec fn is_cycle(path: [Id], skills: Map<Id, Skill>) -> Bool {
  path.size > 1 and path[0] == path[path.size - 1] and is_prerequisite_path(path, skills)
}

spec fn avoids_cycles(ids: Set<Id>, skills: Map<Id, Skill>) -> Bool {
  every path: [Id] {
    if is_cycle(path, skills) { not ids.has(path[0]) }
  }
}

// Everything below an unlocked skill is mastered.
pub proof fn paths_are_mastered(
  path: [Id],
  unlocked: Set<Id>,
  skills: Map<Id, Skill>,
  mastered: Set<Id>,
) {
  require rests_on_mastery(unlocked, skills, mastered), is_prerequisite_path(path, skills)
  require path.size > 0, unlocked.has(path[0])
  claim every i in 1..path.size { mastered.has(path[i]) and unlocked.has(path[i]) }

  if path.size > 1 {
    paths_are_mastered(path[..path.size - 1], unlocked, skills, mastered)
  }
}

// A plain list would limit the length of a path.
spec data Path { ids: List<Id> }

spec fn Path.leads_to(self, id: Id, used: SkillPoints, skills: Map<Id, Skill>) -> Bool {
  @ids.size > 1
    and used.has(@ids[0])
    and @ids[@ids.size - 1] == id
    and is_prerequisite_path(@ids, skills)
}

// Whether this is a prerequisite of one of the used skills, however far down.
pub spec fn is_below(id: Id, used: SkillPoints, skills: Map<Id, Skill>) -> Bool {
  any path: Path { path.leads_to(id, used, skills) }
}

// The skills that have to be mastered before an exercise with these, however far down.
pub fn prerequisites_of(used: SkillPoints, skills: Map<Id, Skill>) -> Set<Id> {
  claim every id: Id { result.has(id) == is_below(id, used, skills) }

  var found = Set<Id>(), waiting = used.keys()
  loop {
    invariant every one in found { is_below(one, used, skills) }
    invariant every one in waiting { used.has(one) or found.has(one) }
    invariant every one: Id {
      if used.has(one) or found.has(one) { waiting.has(one) or has_needs_in(one, found, skills) }
    }

    id = waiting.pop() else break
    for at, needed in skills[id].prerequisites {
      invariant every one in found { is_below(one, used, skills) }
      invariant every one in waiting { used.has(one) or found.has(one) }
      invariant every one in skills[id].prerequisites[..at] { found.has(one) }
      invariant every one: Id {
        if used.has(one) or found.has(one) {
          one == id or waiting.has(one) or has_needs_in(one, found, skills)
        }
      }

      if found.has(needed) { continue }
      proof one_step_down(id, needed, used, skills)
      found.add(needed)
      waiting.push(needed)
    }
  }

  proof all_below_are_covered(found, used, skills)
  found
}

pub spec fn has_every_prerequisite(skills: Map<Id, Skill>) -> Bool {
  every _, skill in skills {
    every needed in skill.prerequisites { skills.has(needed) }
  }
}

// Whether it has no cycle, and refers to no skill that's missing. `State.revise` refuses any other.
pub spec fn Curriculum.is_sound(self) -> Bool {
  has_every_prerequisite(@skills)
    and (every path: [Id] { not is_cycle(path, @skills) })
    and every _, exercise in @exercises {
      every id, _ in exercise.skills { @skills.has(id) }
    }
}

pub fn can_all_be_learned(skills: Map<Id, Skill>) -> Bool {
  claim result
    == (has_every_prerequisite(skills) and every path: [Id] { not is_cycle(path, skills) })

  unlocked = unlocked_skills(skills, Set.of(skills.keys()))
  prove every id, _ in skills {
    if has_every_prerequisite(skills) and not unlocked.has(id) {
      any path: [Id] { is_cycle(path, skills) }
    }
  } by {
    locked_skills_form_a_cycle([id], skills, other => not unlocked.has(other))
  }

  skills.all((id, _) => unlocked.has(id))
}
