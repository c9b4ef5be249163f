// A failure doesn't say which skill was lacking, so its blame is spread over all that could be.
import decimal
import ./credit { Amount }
import ./curriculum { Id, Skill, SkillPoints }
import ./evidence { Trial }

// Even a skill with full credit can be the one that slipped.
const least_doubt = 10

// Whether an exercise uses this skill, or uses one that has it as a prerequisite.
pub spec fn is_suspect(id: Id, used: SkillPoints, skills: Map<Id, Skill>) -> Bool {
  used.has(id) or any user in used.keys() {
    skills.get(user) is some(skill) and skill.prerequisites.has(id)
  }
}

// The skills that could make someone fail an exercise, and how heavily it leans on each. A
// prerequisite counts half as much as the skill that needs it. A gap further down comes to light
// when an exercise on that prerequisite is failed in turn.
pub fn suspects(used: SkillPoints, skills: Map<Id, Skill>) -> Map<Id, Int> {
  claim every id, _ in result { is_suspect(id, used, skills) }

  var weights = Map<Id, Int>()
  for id, points in used {
    weights[id] = max(weights.get(id) else 0, 2 * points)
    for needed in skills[id].prerequisites {
      weights[needed] = max(weights.get(needed) else 0, points)
    }
  }

  weights
}

// The less credit a skill has, the likelier it is to be the gap.
fn doubt(credit: Int) -> Int { least_doubt + max(100 - credit, 0) }

// One skill's part of a failure's blame on the day, and how much of that hasn't faded.
pub data Share { skill: Id, given: Amount, remaining: Amount }

// A failure costs as many points as a pass would earn. It's spread by the credit that skills have
// now, so passing a later exercise moves the blame off the skills that it uses.
pub fn spread(failure: Trial, skills: Map<Id, Skill>, credit_totals: Map<Id, Int>) -> List<Share> {
  claim result.sum(share => share.given) == failure.skills.values().sum()
  claim every share in result { is_suspect(share.skill, failure.skills, skills) }
  claim every share in result { share.remaining <= share.given }

  weights = suspects(failure.skills, skills)
  ids = weights.keys().sorted()  // Rounding goes by this order.
  suspicions = ids.map(id => weights[id] * doubt(credit_totals[id]))
  amounts = decimal.split_by_weights(failure.skills.values().sum(), suspicions)
    else panic("an exercise uses a skill, and every skill has some doubt")

  var shares = List<Share>()
  for i, id in ids {
    remaining = credit.faded(amounts[i], failure.outcome.age, skills[id].half_life_days)
    shares.push(Share { skill: id, given: amounts[i], remaining })
  }

  shares
}
