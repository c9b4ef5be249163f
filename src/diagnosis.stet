// When a failure could have several causes, finds the exercise that best tells them apart.
import ./assessment { Assessment, Failure }
import ./blame { Share }
import ./candidates { Candidate }
import ./clean_passes { CleanPasses, has_clean_pass }
import ./curriculum { Id, Skill, SkillPoints }

// Older failures still count toward scores, and are left to review.
const max_failures_followed_up = 10

// The failure's likely gaps are `tested`, which the exercise uses, and `untested`.
pub data Diagnosis { exercise: Id, failed_exercise: Id, tested: List<Id>, untested: List<Id> }

pub spec fn is_likely_gap(id: Id, failure: Failure, learner: Assessment) -> Bool {
  (any share in failure.large_shares { share.skill == id and share.remaining > 0 })
    and learner.standings.get(id) is some(standing)
    and standing.score < 100
    and not has_clean_pass(learner.trials, id, failure.age)
}

// Whether it's about one of the learner's failures, and names just that failure's likely gaps.
pub spec fn Diagnosis.names_likely_gaps(self, learner: Assessment) -> Bool {
  any failure in learner.failures {
    failure.exercise == @failed_exercise and every id: Id {
      (@tested.has(id) or @untested.has(id)) == is_likely_gap(id, failure, learner)
    }
  }
}

// Whether an exercise with these skills tests some of the gaps and not the others, as the
// explanation says, and failing it couldn't be blamed on all of them.
pub spec fn Diagnosis.is_separated_by(self, used: SkillPoints, skills: Map<Id, Skill>) -> Bool {
  @tested.size > 0
    and (every id in @tested { used.has(id) })
    and (every id in @untested { not used.has(id) })
    and any id in @untested { not blame.is_suspect(id, used, skills) }
}

// A skill that takes a large share of the blame is a likely gap, unless its score is still full.
fn likely_gaps(failure: Failure, learner: Assessment, clean_passes: CleanPasses) -> List<Share> {
  proved require clean_passes.are_from(learner.trials)
  claim every id: Id {
    (any gap in result { gap.skill == id }) == is_likely_gap(id, failure, learner)
  }

  failure.large_shares.filter(share => {
    share.remaining > 0
      and learner.standings[share.skill].score < 100
      and not clean_passes.has_since(share.skill, failure.age)
  })
}

// Either result of such an exercise narrows the gaps down: a pass clears those that it uses, and a
// failure can't be blamed on all of them.
fn separates(used: SkillPoints, gaps: [Share], skills: Map<Id, Skill>) -> Bool {
  claim result
    == ((any gap in gaps { used.has(gap.skill) })
      and any gap in gaps { not blame.is_suspect(gap.skill, used, skills) })

  gaps.any(gap => used.has(gap.skill))
    and gaps.any(gap => not blame.could_blame(gap.skill, used, skills))
}

// A narrower exercise has been failed since, and that failure is the one to follow up.
fn is_narrowed_down(
  failure: Failure,
  gaps: [Share],
  skills: Map<Id, Skill>,
  learner: Assessment,
) -> Bool {
  learner.trials.any(trial => {
    not trial.outcome.passed
      and trial.outcome.age <= failure.age
      and separates(trial.skills, gaps, skills)
  })
}

// A failure that leaves all of its likely gaps mastered is taken for a slip.
fn is_open(failure: Failure, gaps: [Share], skills: Map<Id, Skill>, learner: Assessment) -> Bool {
  gaps.size >= 2
    and gaps.any(gap => not learner.has_mastered(gap.skill))
    and not is_narrowed_down(failure, gaps, skills, learner)
}

// The lowest is chosen, and the fields are compared in this order.
data Rank {
  other_unmastered_skills: Int,  // These would muddy the result.
  imbalance: Int,                // It's best to test half of the blame.
  was_tried: Bool,
  exercise: Id,
}

Rank is Ordered

fn rank(candidate: Candidate, gaps: [Share], learner: Assessment) -> Rank {
  used = candidate.exercise.skills
  Rank {
    other_unmastered_skills: used.count(
      (id, _) => not learner.has_mastered(id) and not gaps.any(gap => gap.skill == id)
    ),
    imbalance: gaps
      .sum(gap => if used.has(gap.skill) { Int(gap.given) } else { -Int(gap.given) })
      .abs(),
    was_tried: candidate.last is not none,
    exercise: candidate.id,
  }
}

fn diagnose(
  failure: Failure,
  gaps: [Share],
  options: [Candidate],
  skills: Map<Id, Skill>,
  learner: Assessment,
) -> Diagnosis? {
  claim if result is some(chosen) {
    chosen.failed_exercise == failure.exercise and every id: Id {
      (chosen.tested.has(id) or chosen.untested.has(id)) == any gap in gaps { gap.skill == id }
    }
  }

  claim if result is some(chosen) {
    any option in options {
      option.id == chosen.exercise and chosen.is_separated_by(option.exercise.skills, skills)
    }
  }

  useful = options.filter(candidate => {
    not candidate.was_tried_since(failure.age)
      and separates(candidate.exercise.skills, gaps, skills)
  })

  best = try useful.min_by(candidate => rank(candidate, gaps, learner))
  ids = gaps.map(gap => gap.skill)
  chosen = Diagnosis {
    exercise: best.id,
    failed_exercise: failure.exercise,
    tested: ids.filter(id => best.exercise.skills.has(id)),
    untested: ids.filter(id => not best.exercise.skills.has(id)),
  }

  prove any option in options { identical(option, best) }
  prove any id in ids { not blame.is_suspect(id, best.exercise.skills, skills) }
  prove chosen.tested.size > 0
  prove chosen.is_separated_by(best.exercise.skills, skills)
  chosen
}

// Follows up the latest failure whose cause is still open, and that some exercise can narrow down.
pub fn choose(options: [Candidate], skills: Map<Id, Skill>, learner: Assessment) -> Diagnosis? {
  claim if result is some(chosen) { chosen.names_likely_gaps(learner) }
  claim if result is some(chosen) {
    any option in options {
      option.id == chosen.exercise and chosen.is_separated_by(option.exercise.skills, skills)
    }
  }

  clean_passes = CleanPasses(learner.trials)
  latest_first = learner.failures.sorted_by(failure => (failure.age, failure.exercise))
  for failure in latest_first.first_items(max_failures_followed_up) {
    gaps = likely_gaps(failure, learner, clean_passes)
    if not is_open(failure, gaps, skills, learner) { continue }
    if diagnose(failure, gaps, options, skills, learner) is some(found) { return found }
  }

  none
}
