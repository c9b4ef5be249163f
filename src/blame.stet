// A failure doesn't say which skill was lacking, so its blame is spread over all that could be.
import decimal
import ./credit { Amount }
import ./curriculum { Id, Levels, Skill, SkillPoints }
import ./evidence { CleanPasses, Hints, Trial }

// Even a skill with full credit can be the one that slipped.
const least_doubt = 10

// Whether an exercise uses this skill, or uses one that has it as a prerequisite.
pub spec fn is_suspect(id: Id, used: SkillPoints, skills: Map<Id, Skill>) -> Bool {
  used.has(id) or any user in used.keys() {
    skills.get(user) is some(skill) and skill.prerequisites.has(id)
  }
}

pub fn could_blame(id: Id, used: SkillPoints, skills: Map<Id, Skill>) -> Bool {
  claim result == is_suspect(id, used, skills)

  used.has(id) or used.any((user, _) => skills[user].prerequisites.has(id))
}

// The skills that could make someone fail an exercise, and how heavily it leans on each. A
// prerequisite counts half as much as the skill that needs it. A gap further down comes to light
// when an exercise on that prerequisite is failed in turn.
pub fn suspects(used: SkillPoints, skills: Map<Id, Skill>) -> Map<Id, Int> {
  claim every id, _ in result { is_suspect(id, used, skills) }

  var weights = Map<Id, Int>()
  for id, points in used {
    weights[id] = max(weights.get(id) else 0, 2 * points)
    for needed in skills[id].prerequisites {
      weights[needed] = max(weights.get(needed) else 0, points)
    }
  }

  weights
}

// The less credit a skill has, the likelier it is to be the gap.
fn doubt(credit: Int) -> Int { least_doubt + max(100 - credit, 0) }

// One skill's part of a failure's blame on the day, and how much of that hasn't faded.
pub data Share { skill: Id, given: Amount, remaining: Amount }

// A pass without hints clears a skill of earlier failures at exercises that are mainly about
// something else. Otherwise their blame could lock those exercises, and so never be lifted.
fn is_cleared(id: Id, failure: Trial, clean_passes: CleanPasses, levels: Levels) -> Bool {
  clean_passes.has_since(id, failure.outcome.age) and not is_main_skill(id, failure, levels)
}

// A main skill stays blamed until the exercise is passed, so it mustn't be what locks the exercise.
// It's the most advanced of its skills, and among those, the one with the most points.
fn is_main_skill(id: Id, failure: Trial, levels: Levels) -> Bool {
  points = failure.skills.get(id) else return false
  failure.skills.all((other, its_points) => (levels[other], its_points) <= (levels[id], points))
}

// A failure costs as many points as a pass would earn. It's spread by all that's known now, so
// later passes move the blame off the skills that they use.
pub fn spread(
  failure: Trial,
  skills: Map<Id, Skill>,
  levels: Levels,
  credit_totals: Map<Id, Int>,
  clean_passes: CleanPasses,
) -> List<Share> {
  claim result.sum(share => share.given) == failure.skills.values().sum()
  claim every share in result { is_suspect(share.skill, failure.skills, skills) }
  claim every share in result { share.remaining <= share.given }

  weights = suspects(failure.skills, skills)

  // They're sorted because rounding goes by their order.
  ids = weights.keys().filter(id => not is_cleared(id, failure, clean_passes, levels)).sorted()
  suspicions = ids.map(id => weights[id] * doubt(credit_totals[id]))
  amounts = decimal.split_by_weights(failure.skills.values().sum(), suspicions)
    else panic("the main skill is a suspect, and every skill has some doubt")

  var shares = List<Share>()
  for i, id in ids {
    remaining = credit.faded(amounts[i], failure.outcome.age, skills[id].half_life_days)
    shares.push(Share { skill: id, given: amounts[i], remaining })
  }

  shares
}

// The shares of one failure that are at least a tenth of its blame.
pub fn large(shares: [Share]) -> List<Share> {
  whole = shares.sum(share => Int(share.given))
  shares.filter(share => share.given * 10 >= whole)
}

// Which passes would take blame off a skill that they use.
pub data Remedies {
  by_repeating: Set<(Id, Id)> = Set(),  // a failed exercise, and a skill of its own that it blames
  by_clean_pass: Set<Id> = Set(),       // the skills that any pass without hints would relieve
}

pub fn Remedies.add(edit self, failure: Trial, shares: [Share], levels: Levels) {
  for share in shares {
    if share.remaining == 0 { continue }
    if failure.skills.has(share.skill) { @by_repeating.add((failure.exercise, share.skill)) }
    if not is_main_skill(share.skill, failure, levels) { @by_clean_pass.add(share.skill) }
  }
}

pub fn Remedies.has(self, exercise: Id, skill: Id, hints: Hints) -> Bool {
  @by_repeating.has((exercise, skill)) or (hints == 0 and @by_clean_pass.has(skill))
}
