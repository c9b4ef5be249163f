// The credit that passes give to skills, less what hints and time take away.
import ./curriculum { HalfLife, Id, Percent, Points, Skill }
import ./evidence { Hints, Outcome, Trial }

// A pass earns at most 100 points, and a failure costs at most those of ten skills.
pub type Amount = Int where 0 <= it <= 1_000

// After this many, even the largest amount rounds to nothing.
const max_halvings = 11

// Halves the amount in each half-life, along a straight line from one halving to the next, and
// rounds to the nearest point. There are no floats, so every machine gives the same answer.
pub fn faded(amount: Amount, age: Size, half_life: HalfLife) -> Amount {
  claim result <= amount
  claim if age == 0 { result == amount }
  claim if age == half_life { result == (amount + 1) / 2 }

  halvings = age / half_life
  if halvings >= max_halvings { return 0 }
  numerator = amount * (2 * half_life - age % half_life)
  denominator = (2 * half_life) << halvings
  (numerator + denominator / 2) / denominator
}

fn after_hints(points: Points, hints: Hints, cost: Percent) -> Amount {
  claim result <= points
  claim if hints == 0 { result == points }

  points * max(100 - hints * cost, 0) / 100
}

// Whether it's a pass whose hints cost less than all of the skill's points, before any rounding.
pub fn is_earned_pass(skill: Skill, outcome: Outcome) -> Bool {
  outcome.passed and outcome.hints * skill.hint_cost_percent < 100
}

// What one exercise gave one skill on the day, and how much of that hasn't faded.
pub data Credit { earned: Amount, remaining: Amount }

pub fn credit_for(skill: Skill, points: Points, outcome: Outcome) -> Credit {
  claim result.remaining <= result.earned <= points
  claim outcome.passed or result.earned == 0

  if not outcome.passed { return Credit { earned: 0, remaining: 0 } }
  earned = after_hints(points, outcome.hints, skill.hint_cost_percent)
  Credit { earned, remaining: faded(earned, outcome.age, skill.half_life_days) }
}

// One skill's credit, from each exercise that uses it and has been tried.
pub type Credits = Map<Id, Credit>

pub fn total(credits: Credits) -> Int { credits.values().sum(credit => Int(credit.remaining)) }

// How many different exercises still give credit.
pub fn exercise_count(credits: Credits) -> Int {
  credits.count((_, credit) => credit.remaining > 0)
}

// Whether these trials have a pass of the exercise, and it uses the skill.
pub spec fn has_pass(trials: [Trial], exercise: Id, skill: Id) -> Bool {
  any trial in trials {
    trial.exercise == exercise and trial.outcome.passed and trial.skills.has(skill)
  }
}

// Every skill has an entry in the result.
pub fn credits_by_skill(skills: Map<Id, Skill>, trials: [Trial]) -> Map<Id, Credits> {
  claim every id, credits in result {
    every exercise, credit in credits { credit.remaining == 0 or has_pass(trials, exercise, id) }
  }

  claim every id, _ in skills { result.has(id) }

  var by_skill = Map<Id, Credits>()
  for id, _ in skills { by_skill[id] = Map() }
  for trial in trials {
    for id, points in trial.skills {
      by_skill[id][trial.exercise] = credit_for(skills[id], points, trial.outcome)
    }
  }

  by_skill
}
