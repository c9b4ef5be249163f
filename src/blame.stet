// A failure doesn't say which skill was lacking, so its blame is spread over all that could be.
part proofs/blame

import decimal
import ./clean_passes { CleanPasses }
import ./credit { Amount, Credits }
import ./curriculum { HalfLife, Id, Skill, SkillPoints }
import ./evidence { Hints, Trial }
import ./prerequisites

// Even a skill with full credit can be the one that slipped.
const least_doubt = 10

// Whether an exercise uses this skill, or uses one that has it as a prerequisite.
pub spec fn is_suspect(id: Id, used: SkillPoints, skills: Map<Id, Skill>) -> Bool {
  used.has(id) or any user in used.keys() {
    skills.get(user) is some(skill) and skill.prerequisites.has(id)
  }
}

pub fn could_blame(id: Id, used: SkillPoints, skills: Map<Id, Skill>) -> Bool {
  claim result == is_suspect(id, used, skills)

  used.has(id) or used.any((user, _) => skills[user].prerequisites.has(id))
}

// The less credit a skill has, the likelier it is to be the gap.
fn doubt(credit: Int) -> Int { least_doubt + max(100 - credit, 0) }

// What's known of one skill and one learner. `needs` has the places of its prerequisites.
data Suspect { needs: List<Size>, level: Int, half_life: HalfLife, doubt: Int, clean_age: Size? }

// Every skill, in the order of their ids, since rounding goes by that. Blame goes by a skill's
// place here, as a class's report can have 20 million portions, which is too many to look up by id.
pub type Lineup { pub readonly ids: List<Id>, places: Map<Id, Size>, suspects: List<Suspect> }

pub spec fn Lineup.is_of(self, skills: Map<Id, Skill>) -> Bool {
  @suspects.size == @ids.size
    and (every id, place in @places { @ids.get(place) == id })
    and every place in 0..@ids.size {
      skills.get(@ids[place]) is some(skill) and every needed in @suspects[place].needs {
        needed < @ids.size and skill.prerequisites.has(@ids[needed])
      }
    }
}

pub fn Lineup.new(skills: Map<Id, Skill>, by_skill: Map<Id, Credits>, trials: [Trial]) -> Lineup {
  claim result.is_of(skills)

  (clean_passes, levels) = (CleanPasses(trials), prerequisites.levels_of(skills))
  ids = skills.keys().sorted()
  var places = Map<Id, Size>()
  for place, id in ids { places[id] = place }
  suspects = ids.map(id => Suspect {
    needs: skills[id].prerequisites.map(needed => places[needed]),
    level: levels[id],
    half_life: skills[id].half_life_days,
    doubt: doubt(credit.total(by_skill[id])),
    clean_age: clean_passes.age_for(id),
  })

  Lineup { ids, places, suspects }
}

// This is `is_suspect` for the skill at a place.
pub spec fn Lineup.has_suspect_at(self, place: Int, used: SkillPoints) -> Bool {
  any id in used.keys() {
    @places.get(id) is some(user)
      and (user == place or (@suspects.get(user) is some(it) and it.needs.any(at => at == place)))
  }
}

// How heavily an exercise leans on each skill, which is 0 unless it could make someone fail. A
// prerequisite counts half as much as the skill that needs it. A gap further down comes to light
// when an exercise on that prerequisite is failed in turn.
fn Lineup.weights(self, used: SkillPoints) -> List<Int> {
  claim every place in 0..result.size { result[place] == 0 or @has_suspect_at(place, used) }

  var weights = List.filled(@ids.size, 0)
  for id, points in used {
    place = @places[id]
    weights[place] = max(weights[place], 2 * points)
    for needed in @suspects[place].needs { weights[needed] = max(weights[needed], points) }
  }

  weights
}

// What a suspected skill is to the exercise.
type Part = main | minor | prerequisite

// A main skill stays blamed until the exercise is passed, so it mustn't be what locks the exercise.
// It's the most advanced of its skills, and among those, the one with the most points.
fn Lineup.parts(self, used: SkillPoints) -> List<Part> {
  ranked = used.map((id, points) => (@places[id], (@suspects[@places[id]].level, points)))
  var parts = List.filled(@ids.size, Part.prerequisite)
  for (place, rank) in ranked {
    parts[place] = if ranked.all(other => other.1 <= rank) { :main } else { :minor }
  }

  parts
}

// A pass without hints clears a skill of earlier failures at exercises that are mainly about
// something else. Otherwise their blame could lock those exercises, and so never be lifted.
fn Suspect.is_cleared(self, part: Part, failure: Trial) -> Bool {
  part is not :main and @clean_age is some(age) and age <= failure.outcome.age
}

// One skill's part of a failure's blame on the day, and how much of that hasn't faded.
pub data Portion { place: Size, part: Part, given: Amount, remaining: Amount }

// A failure costs as many points as a pass would earn. It's spread by all that's known now, so
// later passes move the blame off the skills that they use.
pub fn Lineup.spread(self, failure: Trial) -> List<Portion> {
  claim result.sum(portion => portion.given) == failure.skills.values().sum()
  claim every portion in result { @has_suspect_at(portion.place, failure.skills) }
  claim every portion in result { portion.remaining <= portion.given }

  (weights, parts) = (@weights(failure.skills), @parts(failure.skills))
  var places = List<Size>()
  for place, weight in weights {
    invariant every found in places { @has_suspect_at(found, failure.skills) }

    if weight > 0 and not @suspects[place].is_cleared(parts[place], failure) { places.push(place) }
  }

  suspicions = places.map(place => weights[place] * @suspects[place].doubt)
  amounts = decimal.split_by_weights(failure.skills.values().sum(), suspicions)
    else panic("the main skill is a suspect, and every skill has some doubt")

  var portions = List<Portion>()
  for i, place in places {
    invariant portions.sum(portion => portion.given) == amounts[..i].sum()

    remaining = credit.faded(amounts[i], failure.outcome.age, @suspects[place].half_life)
    portions.push(Portion { place, part: parts[place], given: amounts[i], remaining })
  }

  portions
}

// A portion that's kept, under its skill's id.
pub data Share { skill: Id, given: Amount, remaining: Amount }

// The portions of one failure that are at least a tenth of its blame.
pub fn Lineup.large_shares(self, portions: [Portion]) -> List<Share> {
  whole = portions.sum(portion => Int(portion.given))
  portions.filter(portion => portion.given * 10 >= whole).map(portion => {
    Share { skill: @ids[portion.place], given: portion.given, remaining: portion.remaining }
  })
}

// Which passes would take blame off a skill that they use. Skills are given by their places.
pub data Remedies {
  places: Map<Id, Size>,
  by_repeating: Map<Id, List<Size>>,  // each failed exercise, and those of its own that it blames
  by_clean_pass: List<Bool>,          // whether any pass without hints would relieve the skill
}

pub fn Remedies.new(lineup: Lineup) -> Remedies {
  Remedies {
    places: lineup.places,
    by_repeating: Map(),
    by_clean_pass: List.filled(lineup.ids.size, false),
  }
}

pub fn Remedies.add(edit self, failure: Trial, portions: [Portion]) {
  var own = List<Size>()
  for portion in portions {
    if portion.remaining == 0 { continue }
    if portion.part is not :prerequisite { own.push(portion.place) }
    if portion.part is not :main { @by_clean_pass[portion.place] = true }
  }

  @by_repeating[failure.exercise] = own
}

// Whether passing the exercise with so many hints would take some failure's blame off the skill.
pub fn Remedies.would_lift_blame(self, exercise: Id, skill: Id, hints: Hints) -> Bool {
  place = @places.get(skill) else return false
  (@by_repeating.get(exercise) is some(own) and own.has(place))
    or (hints == 0 and @by_clean_pass.get(place) == true)
}
