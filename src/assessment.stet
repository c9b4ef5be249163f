// Where a learner stands in each skill on a date.
import json { Json }
import time { Date }
import ./credit { Credits }
import ./curriculum { Curriculum, Id, Skill }
import ./evidence { Attempt, Trial }

pub type Score = Int where 0 <= it <= 100

pub type Status =
  | mastered
  | faded  // It would be mastered if its credit hadn't faded.
  | learning
  | not_started  // No exercise that uses it has been tried.

pub Status is Json

pub data Standing { status: Status, score: Score, credits: Credits }

pub fn Standing.credit(self) -> Int { @credits.values().sum(each_one => each_one.remaining) }

// How many different exercises still give credit.
pub fn Standing.exercise_count(self) -> Int { @credits.count((_, given) => given.remaining > 0) }

// `credit` has what each exercise gives.
fn is_enough(skill: Skill, credit: [Int]) -> Bool {
  credit.sum() >= skill.mastery_score
    and credit.count(points => points > 0) >= skill.mastery_exercises
}

fn standing_for(skill: Skill, credits: Credits) -> Standing {
  remaining = credits.values().map(given => Int(given.remaining))
  earned = credits.values().map(given => Int(given.earned))
  status: Status = if credits.is_empty() {
    :not_started
  } else if is_enough(skill, remaining) {
    :mastered
  } else if is_enough(skill, earned) {
    :faded
  } else {
    :learning
  }

  Standing { status, score: min(remaining.sum(), 100), credits }
}

pub data Assessment { trials: List<Trial>, standings: Map<Id, Standing> }

pub fn assess(curriculum: Curriculum, attempts: [Attempt], date: Date) -> Assessment {
  weigh(curriculum.skills, evidence.trials(curriculum, attempts, date))
}

fn weigh(skills: Map<Id, Skill>, trials: [Trial]) -> Assessment {
  var standings = Map<Id, Standing>()
  for id, credits in credit.credits_by_skill(skills, trials) {
    standings[id] = standing_for(skills[id], credits)
  }

  Assessment { trials, standings }
}

// Replaying the same attempts gives the same assessment, in any order and with any duplicates.
pub proof fn replays_agree(curriculum: Curriculum, a: [Attempt], b: [Attempt], date: Date) {
  require evidence.are_among(a, b, date), evidence.are_among(b, a, date)
  claim if assess(curriculum, a, date) returns first {
    if assess(curriculum, b, date) returns second { identical(first, second) }
  }

  evidence.same_attempts_give_same_trials(curriculum, a, b, date)
}
