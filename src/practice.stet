// Chooses the exercise that does the most for a skill that isn't mastered.
import ./assessment { Assessment, Status }
import ./candidates { Candidate }
import ./credit
import ./curriculum { Id, Points, Skill, SkillPoints }
import ./evidence { Hints, Outcome }

// The most urgent comes first.
pub type Purpose = close_gap | refresh | carry_on | begin | repeat

table purpose_for(status: Status, was_tried: Bool) -> Purpose? {
  :mastered    | _     => none
  :struggling  | _     => :close_gap
  :faded       | _     => :refresh
  :learning    | false => :carry_on
  :not_started | _     => :begin
  :learning    | true  => :repeat
}

// `gain` is the credit that `skill` would gain from a pass with no more hints. It's 0 if the pass
// would only lift blame.
pub data Practice { exercise: Id, skill: Id, purpose: Purpose, gain: Int, is_new: Bool }

// The hints that were already used today count toward any pass today.
fn hints_today(last: Outcome?) -> Hints {
  if last is some(tried) and tried.age == 0 { tried.hints } else { 0 }
}

fn gain(skill: Skill, points: Points, last: Outcome?) -> Int {
  tried = last else return points
  at_best = Outcome { age: 0, passed: true, hints: hints_today(last) }
  credit.credit_for(skill, points, at_best).remaining
    - credit.credit_for(skill, points, tried).remaining
}

// Whether an exercise with these skills gives credit or lifts blame for one that isn't mastered,
// and is only called a review if the learner has begun them all.
pub spec fn Practice.suits(self, used: SkillPoints, learner: Assessment) -> Bool {
  used.has(@skill)
    and not learner.has_mastered(@skill)
    and 0 <= @gain <= used[@skill]
    and (@gain > 0 or learner.remedies.would_lift_blame(@exercise, @skill, hints: 0))
    and (@is_new or every id, _ in used { learner.standings.get(id)?.status != :not_started })
}

// What an exercise asks of the learner, whichever of its skills it's chosen for.
data Demands { begins_a_skill: Bool, unmastered_skills: Int }

fn demands_of(used: SkillPoints, learner: Assessment) -> Demands {
  Demands {
    begins_a_skill: used.any((id, _) => learner.standings[id].status is :not_started),
    unmastered_skills: used.count((id, _) => not learner.has_mastered(id)),
  }
}

// Returns none if the exercise can do nothing for this skill today.
fn practice_for(
  candidate: Candidate,
  demands: Demands,
  id: Id,
  skill: Skill,
  learner: Assessment,
) -> Practice? {
  proved require demands.begins_a_skill or every used, _ in candidate.exercise.skills {
    learner.standings.get(used)?.status != :not_started
  }

  claim if result is some(found) {
    found.exercise == candidate.id and found.suits(candidate.exercise.skills, learner)
  }

  claim if candidate.last is none and not learner.has_mastered(id) { result is not none }

  purpose = try purpose_for(learner.standings[id].status, candidate.last is not none)
  points = gain(skill, candidate.exercise.skills[id], candidate.last)
  if points == 0
      and not learner.remedies.would_lift_blame(candidate.id, id, hints_today(candidate.last)) {
    return none
  }

  Practice {
    exercise: candidate.id,
    skill: id,
    purpose,
    gain: points,
    is_new: demands.begins_a_skill or purpose is :carry_on,
  }
}

// Whether it repeats a pass for a gap, only to lift no blame and add under a quarter of its points.
fn does_little(practice: Practice, candidate: Candidate, learner: Assessment) -> Bool {
  hints = hints_today(candidate.last)
  practice.purpose is :close_gap
    and candidate.last?.passed == true
    and 4 * practice.gain < candidate.exercise.skills[practice.skill]
    and not learner.remedies.would_lift_blame(candidate.id, practice.skill, hints)
}

// The lowest is chosen, and the fields are compared in this order.
data Rank {
  does_little: Bool,
  only_lifts_blame: Bool,
  was_tried_today: Bool,
  purpose: Int,
  negated_blame: Int,
  unmastered_skills: Int,
  was_tried: Bool,
  negated_gain: Int,
  exercise: Id,
  skill: Id,
}

Rank is Ordered

fn rank(practice: Practice, candidate: Candidate, demands: Demands, learner: Assessment) -> Rank {
  Rank {
    does_little: does_little(practice, candidate, learner),
    only_lifts_blame: practice.gain == 0,
    was_tried_today: candidate.was_tried_since(0),
    purpose: Int(practice.purpose),
    negated_blame: -learner.standings[practice.skill].blame,
    unmastered_skills: demands.unmastered_skills,
    was_tried: candidate.last is not none,
    negated_gain: -practice.gain,
    exercise: practice.exercise,
    skill: practice.skill,
  }
}

pub fn choose(options: [Candidate], skills: Map<Id, Skill>, learner: Assessment) -> Practice? {
  claim if result is some(chosen) {
    any option in options {
      option.id == chosen.exercise and chosen.suits(option.exercise.skills, learner)
    }
  }

  claim if result is none {
    every option in options {
      option.last is not none or every id, _ in option.exercise.skills { learner.has_mastered(id) }
    }
  }

  var ranked = List<(Rank, Practice)>()
  for candidate in options {
    demands = demands_of(candidate.exercise.skills, learner)
    for id, _ in candidate.exercise.skills {
      practice = practice_for(candidate, demands, id, skills[id], learner) else continue
      ranked.push((rank(practice, candidate, demands, learner), practice))
    }
  }

  ranked.min_by(pair => pair.0)?.1
}
