// A clean pass is one without hints. It can clear a skill of the blame for earlier failures.
import ./curriculum { Id }
import ./evidence { Outcome, Trial }

// Whether the skill was used in a pass without hints on the day that was `age` days ago, or since.
pub spec fn has_clean_pass(tried: [Trial], skill: Id, age: Int) -> Bool {
  any trial in tried {
    trial.outcome.passed
      and trial.outcome.hints == 0
      and trial.outcome.age <= age
      and trial.skills.has(skill)
  }
}

// How many days ago each skill was last used in a pass without hints.
pub type CleanPasses { ages: Map<Id, Size> }

pub spec fn CleanPasses.are_from(self, tried: [Trial]) -> Bool {
  every skill: Id {
    every age: Size { @has_since(skill, age) == has_clean_pass(tried, skill, age) }
  }
}

spec fn is_noted(trial: Trial, ages: Map<Id, Size>) -> Bool {
  not trial.outcome.passed
    or trial.outcome.hints > 0
    or every id, _ in trial.skills { ages.get(id) is some(latest) and latest <= trial.outcome.age }
}

pub fn CleanPasses.new(tried: [Trial]) -> CleanPasses {
  claim result.are_from(tried)

  var ages = Map<Id, Size>()
  for at, trial in tried {
    invariant every id, latest in ages { has_clean_pass(tried, id, latest) }
    invariant every done in tried[..at] { is_noted(done, ages) }

    Outcome { age, passed, hints } = trial.outcome
    if not passed or hints > 0 { continue }
    for id, _ in trial.skills {
      invariant every done in tried[..at] { is_noted(done, ages) }
      invariant every used, _ in trial.skills {
        _rest.has(used) or (ages.get(used) is some(latest) and latest <= age)
      }

      ages[id] = min(ages.get(id) else age, age)
    }
  }

  CleanPasses { ages }
}

pub fn CleanPasses.age_for(self, skill: Id) -> Size? { @ages.get(skill) }

// Whether the skill has had such a pass on the day that was `age` days ago, or since.
pub fn CleanPasses.has_since(self, skill: Id, age: Size) -> Bool {
  @ages.get(skill) is some(latest) and latest <= age
}
