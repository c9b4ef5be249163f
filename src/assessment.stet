// Where a learner stands in each skill on a date.
part proofs/assessment

import json { Json }
import time { Date }
import ./blame { Lineup, Remedies, Share }
import ./credit { Credits }
import ./curriculum { Curriculum, Id, Skill }
import ./evidence { Attempt, Trial }

pub type Score = Int where 0 <= it <= 100

pub type Status =
  | mastered
  | struggling  // It isn't mastered, and failures count against it.
  | faded       // It would be mastered if its credit hadn't faded.
  | learning
  | not_started  // No exercise that uses it has been tried.

pub Status is Json

pub data Standing { status: Status, score: Score, credits: Credits, blame: Int }

// `credit` has what each exercise gives.
fn is_enough(skill: Skill, credit: [Int], blame: Int) -> Bool {
  credit.sum() - blame >= skill.mastery_score
    and credit.count(points => points > 0) >= skill.mastery_exercises
}

fn standing_for(skill: Skill, credits: Credits, blame: Int) -> Standing {
  claim identical(result.credits, credits) and result.blame == blame
  claim result.score == (credit.total(credits) - blame).clamp(0, 100)
  claim (result.status is :mastered)
    == (result.score >= skill.mastery_score
      and credit.exercise_count(credits) >= skill.mastery_exercises)
  claim result.status is not :mastered or any a in credits.keys() {
    any b in credits.keys() {
      a != b and credits[a].remaining > 0 and credits[b].remaining > 0
    }
  }

  remaining = credits.values().map(given => Int(given.remaining))
  earned = credits.values().map(given => Int(given.earned))
  status: Status = if credits.is_empty() {
    :not_started
  } else if is_enough(skill, remaining, blame) {
    :mastered
  } else if blame > 0 {
    :struggling
  } else if is_enough(skill, earned, 0) {
    :faded
  } else {
    :learning
  }

  Standing { status, score: (remaining.sum() - blame).clamp(0, 100), credits, blame }
}

// A failure can have over 200 shares, which is too many to keep for thousands of failures.
pub data Failure { exercise: Id, age: Size, large_shares: List<Share> }

pub data Assessment {
  trials: List<Trial>,
  failures: List<Failure>,
  remedies: Remedies,
  standings: Map<Id, Standing>,
}

pub fn Assessment.has_mastered(self, skill: Id) -> Bool {
  @standings.get(skill)?.status is some(:mastered)
}

pub fn Assessment.mastered(self) -> Set<Id> {
  claim every id: Id { result.has(id) == @has_mastered(id) }

  Set.of(@standings.keys().filter(id => @has_mastered(id)))
}

// Whether this attempt is a pass, by the date, of an exercise that uses the skill.
pub spec fn shows_skill(attempt: Attempt, skill: Id, curriculum: Curriculum, date: Date) -> Bool {
  attempt.passed
    and evidence.age_of(attempt, date) >= 0
    and curriculum.exercises.get(attempt.exercise) is some(exercise)
    and exercise.skills.has(skill)
}

// Whether this attempt is a failure, by the date, of an exercise that uses or builds on the skill.
pub spec fn casts_doubt(attempt: Attempt, skill: Id, curriculum: Curriculum, date: Date) -> Bool {
  not attempt.passed
    and evidence.age_of(attempt, date) >= 0
    and curriculum.exercises.get(attempt.exercise) is some(exercise)
    and blame.is_suspect(skill, exercise.skills, curriculum.skills)
}

pub fn assess(curriculum: Curriculum, attempts: [Attempt], date: Date) -> Assessment {
  // Repeating one exercise never establishes mastery.
  claim every id, standing in result.standings {
    standing.status is not :mastered or any a in attempts {
      any b in attempts {
        a.exercise != b.exercise
          and shows_skill(a, id, curriculum, date)
          and shows_skill(b, id, curriculum, date)
      }
    }
  }

  // A skill is only blamed, or called a gap, if the learner failed an exercise that needs it.
  claim every id, standing in result.standings {
    standing.blame == 0 or any a in attempts { casts_doubt(a, id, curriculum, date) }
  }

  claim every failure in result.failures {
    every share in failure.large_shares {
      any a in attempts {
        a.exercise == failure.exercise and casts_doubt(a, share.skill, curriculum, date)
      }
    }
  }

  claim every id, _ in curriculum.skills { result.standings.has(id) }
  claim every trial in result.trials {
    evidence.is_backed(trial.outcome, trial.exercise, attempts, date)
  }

  weigh(curriculum.skills, evidence.trials(curriculum, attempts, date))
}

spec fn is_blamed_by(trial: Trial, id: Id, skills: Map<Id, Skill>) -> Bool {
  not trial.outcome.passed and blame.is_suspect(id, trial.skills, skills)
}

spec fn is_blamed(id: Id, trials: [Trial], skills: Map<Id, Skill>) -> Bool {
  any trial in trials { is_blamed_by(trial, id, skills) }
}

spec fn is_from(failure: Failure, trials: [Trial], skills: Map<Id, Skill>) -> Bool {
  any trial in trials {
    trial.exercise == failure.exercise
      and every share in failure.large_shares { is_blamed_by(trial, share.skill, skills) }
  }
}

fn weigh(skills: Map<Id, Skill>, trials: [Trial]) -> Assessment {
  claim every id, standing in result.standings {
    standing.status is not :mastered or any a in standing.credits.keys() {
      any b in standing.credits.keys() {
        a != b and credit.has_pass(trials, a, id) and credit.has_pass(trials, b, id)
      }
    }
  }

  claim every failure in result.failures { is_from(failure, trials, skills) }
  claim every id, standing in result.standings {
    standing.blame == 0 or any trial in trials { is_blamed_by(trial, id, skills) }
  }

  claim identical(result.trials, trials) and every id, _ in skills { result.standings.has(id) }

  by_skill = credit.credits_by_skill(skills, trials)
  (failures, blames, remedies) = spread_failures(trials, skills, by_skill)

  var standings = Map<Id, Standing>()
  for id, credits in by_skill {
    standings[id] = standing_for(skills[id], credits, blames.get(id) else 0)
  }

  Assessment { trials, failures, remedies, standings }
}

// Returns the failures, the blame on each skill that has any, and what would lift it.
fn spread_failures(
  trials: [Trial],
  skills: Map<Id, Skill>,
  by_skill: Map<Id, Credits>,
) -> (List<Failure>, Map<Id, Int>, Remedies) {
  claim every failure in result.0 { is_from(failure, trials, skills) }
  claim every id, _ in result.1 {
    any trial in trials { is_blamed_by(trial, id, skills) }
  }

  lineup = Lineup(skills, by_skill, trials)
  var failures = List<Failure>(), remedies = Remedies(lineup)
  var totals = List.filled(lineup.ids.size, 0)
  for trial in trials {
    invariant every place in 0..totals.size {
      totals[place] == 0 or (lineup.ids.get(place) is some(id) and is_blamed(id, trials, skills))
    }

    if trial.outcome.passed { continue }
    portions = lineup.spread(trial)
    prove every portion in portions {
      lineup.ids.get(portion.place) is some(id) and is_blamed_by(trial, id, skills)
    } by {
      blame.suspects_agree(lineup, portion.place, trial.skills, skills)
    }

    for portion in portions { totals[portion.place] += portion.remaining }
    remedies.add(trial, portions)
    failures.push(Failure {
      exercise: trial.exercise,
      age: trial.outcome.age,
      large_shares: lineup.large_shares(portions),
    })
  }

  var blames = Map<Id, Int>()
  for place, total in totals {
    if total != 0 { blames[lineup.ids[place]] = total }
  }

  (failures, blames, remedies)
}
