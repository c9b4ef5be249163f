// When a failure could have several causes, finds the exercise that best tells them apart.
import ./assessment { Assessment, Failure }
import ./blame { Share }
import ./candidates { Candidate }
import ./curriculum { Id, Skill, SkillPoints }
import ./evidence { CleanPasses }

// Older failures still count toward scores, and are left to review.
const max_failures_followed_up = 10

// The failure's likely gaps are `tested`, which the exercise uses, and `untested`.
pub data Diagnosis { exercise: Id, failed_exercise: Id, tested: List<Id>, untested: List<Id> }

// A skill that takes a large share of the blame is a likely gap, unless its score is still full.
fn likely_gaps(failure: Failure, learner: Assessment, clean_passes: CleanPasses) -> List<Share> {
  failure.large_shares.filter(share => {
    share.remaining > 0
      and learner.standings[share.skill].score < 100
      and not clean_passes.has_since(share.skill, failure.age)
  })
}

// Either result of such an exercise narrows the gaps down: a pass clears those that it uses, and a
// failure can't be blamed on all of them.
fn separates(used: SkillPoints, gaps: [Share], skills: Map<Id, Skill>) -> Bool {
  gaps.any(gap => used.has(gap.skill))
    and gaps.any(gap => not blame.could_blame(gap.skill, used, skills))
}

// A narrower exercise has been failed since, and that failure is the one to follow up.
fn is_narrowed_down(
  failure: Failure,
  gaps: [Share],
  skills: Map<Id, Skill>,
  learner: Assessment,
) -> Bool {
  learner.trials.any(trial => {
    not trial.outcome.passed
      and trial.outcome.age <= failure.age
      and separates(trial.skills, gaps, skills)
  })
}

// A failure that leaves all of its likely gaps mastered is taken for a slip.
fn is_open(failure: Failure, gaps: [Share], skills: Map<Id, Skill>, learner: Assessment) -> Bool {
  gaps.size >= 2
    and gaps.any(gap => not learner.has_mastered(gap.skill))
    and not is_narrowed_down(failure, gaps, skills, learner)
}

// The lowest is chosen, and the fields are compared in this order.
data Rank {
  other_unmastered_skills: Int,  // These would muddy the result.
  imbalance: Int,                // It's best to test half of the blame.
  was_tried: Bool,
  exercise: Id,
}

Rank is Ordered

fn rank(candidate: Candidate, gaps: [Share], learner: Assessment) -> Rank {
  used = candidate.exercise.skills
  Rank {
    other_unmastered_skills: used.count(
      (id, _) => not learner.has_mastered(id) and not gaps.any(gap => gap.skill == id)
    ),
    imbalance: gaps
      .sum(gap => if used.has(gap.skill) { Int(gap.given) } else { -Int(gap.given) })
      .abs(),
    was_tried: candidate.last is not none,
    exercise: candidate.id,
  }
}

fn diagnose(
  failure: Failure,
  gaps: [Share],
  options: [Candidate],
  skills: Map<Id, Skill>,
  learner: Assessment,
) -> Diagnosis? {
  useful = options.filter(candidate => {
    not candidate.was_tried_since(failure.age)
      and separates(candidate.exercise.skills, gaps, skills)
  })

  best = try useful.min_by(candidate => rank(candidate, gaps, learner))
  ids = gaps.map(gap => gap.skill)
  Diagnosis {
    exercise: best.id,
    failed_exercise: failure.exercise,
    tested: ids.filter(id => best.exercise.skills.has(id)),
    untested: ids.filter(id => not best.exercise.skills.has(id)),
  }
}

// Follows up the latest failure whose cause is still open, and that some exercise can narrow down.
pub fn choose(options: [Candidate], skills: Map<Id, Skill>, learner: Assessment) -> Diagnosis? {
  claim if result is some(chosen) {
    any option in options { option.id == chosen.exercise }
  }

  clean_passes = CleanPasses(learner.trials)
  latest_first = learner.failures.sorted_by(failure => (failure.age, failure.exercise))
  for failure in latest_first.first_items(max_failures_followed_up) {
    gaps = likely_gaps(failure, learner, clean_passes)
    if not is_open(failure, gaps, skills, learner) { continue }
    if diagnose(failure, gaps, options, skills, learner) is some(found) { return found }
  }

  none
}
