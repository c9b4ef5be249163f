// A slow model of the recommendation. It's written from README.md and NOTES.md, on top of the model
// of the scores, and calls none of the recommending code.
import time { Date }
import ./assessment
import ./classes { Assigned }
import ./curriculum { Curriculum, Exercise, Id }
import ./evidence { Attempt }
import ./learning
import ./model { Model, Result, Standing }
import ./recommendation { Kind, Recommendation }
import ./samples { day }
import ./schools { Case, Day, Plan, Try, attempts_for, draw_case }

// `reason` is what the explanation rests on.
pub data Choice { kind: Kind, exercise: Id?, skills: List<Id>, reason: Reason }

pub type Reason =
  | assigned_to(class_title: Text)
  | failure(exercise: Id, untested: List<Id>)
  | need(Need, gain: Int)
  | no_exercise_helps
  | all_mastered

// The most urgent comes first.
pub type Need = close_gap | refresh | carry_on | begin | repeat

data Learner { model: Model, standings: Map<Id, Standing> }

fn Learner.has_mastered(self, skill: Id) -> Bool { @standings[skill].status is :mastered }

fn Learner.is_ready_for(self, skill: Id) -> Bool {
  @model.rules.skills[skill].prerequisites.all(
    needed => @has_mastered(needed) and @is_ready_for(needed)
  )
}

fn Learner.considered(self) -> List<(Id, Exercise)> {
  @model.rules.exercises.filter_map((id, exercise) => {
    is_ready = exercise.skills.keys().all(skill => @is_ready_for(skill))
    if is_ready and not exercise.is_retired { (id, exercise) } else { none }
  })
}

fn Learner.last_try(self, exercise: Id) -> Result? {
  @model.results.first_where(one => one.id == exercise)
}

// Each likely gap, with its share of the blame.
fn Learner.likely_gaps(self, failure: Result) -> Map<Id, Int> {
  var shares = @model.shares(failure)
  shares.retain((skill, share) => {
    10 * share >= failure.exercise.skills.values().sum()
      and model.fade(share, failure.age, @model.rules.skills[skill].half_life_days) > 0
      and @standings[skill].score < 100
      and not @model.has_clean_pass_since(skill, failure)
  })

  shares
}

fn Learner.separates(self, exercise: Exercise, gaps: [Id]) -> Bool {
  used = exercise.skills.keys()
  blamed = used + used.flat_map(skill => @model.rules.skills[skill].prerequisites)
  gaps.any(gap => used.has(gap)) and not gaps.all(gap => blamed.has(gap))
}

fn Learner.diagnostic_for(self, failure: Result) -> Choice? {
  shares = @likely_gaps(failure)
  gaps = shares.keys()
  failed_since = @model.results.filter(one => not one.passed and one.age <= failure.age)
  if gaps.all(gap => @has_mastered(gap)) { return none }
  if failed_since.any(one => @separates(one.exercise, gaps)) { return none }

  var ranked = List<((Int, Int, Bool, Id), Choice)>()
  for (id, exercise) in @considered() {
    last = @last_try(id)
    if (last is some(one) and one.age <= failure.age) or not @separates(exercise, gaps) { continue }
    tested = gaps.filter(gap => exercise.skills.has(gap))
    others = exercise.skills.keys().count(skill => not gaps.has(skill) and not @has_mastered(skill))
    from_half = (2 * tested.sum(gap => shares[gap]) - shares.values().sum()).abs()
    reason = Reason.failure(failure.id, gaps.filter(gap => not tested.has(gap)))
    choice = Choice { kind: :diagnostic, exercise: id, skills: tested, reason }
    ranked.push(((others, from_half, last is not none, id), choice))
  }

  ranked.min_by(pair => pair.0)?.1
}

// What a pass today would add to the skill's credit. Hints from earlier today still count.
fn Learner.gain(self, id: Id, name: Id) -> Int {
  (skill, points) = (@model.rules.skills[name], @model.rules.exercises[id].skills[name])
  last = @last_try(id) else return points
  earned = model.less_hints(points, last.hints, skill)
  held = if last.passed { model.fade(earned, last.age, skill.half_life_days) } else { 0 }
  (if last.age == 0 { earned } else { points }) - held
}

// Whether a pass today would take some failure's blame off the skill.
fn Learner.would_lift_blame(self, id: Id, name: Id) -> Bool {
  has_hints_today = @last_try(id) is some(last) and last.age == 0 and last.hints > 0
  @model.results.filter(one => not one.passed).any(failure => {
    half_life = @model.rules.skills[name].half_life_days
    (failure.id == id or not (has_hints_today or @model.is_main_skill(name, failure)))
      and model.fade(@model.shares(failure)[name], failure.age, half_life) > 0
  })
}

fn Learner.practice(self) -> Choice? {
  var ranked = List<(Int, (Bool, Int, Int, Int, Bool, Int, Id, Id), Choice)>()
  for (id, exercise) in @considered() {
    (used, last) = (exercise.skills.keys(), @last_try(id))
    for skill in used {
      need: Need = match @standings[skill].status {
        :mastered => continue
        :struggling => :close_gap
        :faded => :refresh
        :not_started => :begin
        :learning => if last is none { :carry_on } else { :repeat }
      }

      gain = @gain(id, skill)
      if gain == 0 and not @would_lift_blame(id, skill) { continue }
      is_review = need is :close_gap | :refresh | :repeat
        and used.all(other => @standings[other].status is not :not_started)
      kind: Kind = if is_review { :review } else { :new }
      unmastered = used.count(other => not @has_mastered(other))
      blame = @standings[skill].blame
      rank = (last?.age == 0, Int(need), -blame, unmastered, last is not none, -gain, id, skill)
      comes_last = need is :close_gap
        and last?.passed == true
        and not @would_lift_blame(id, skill)
        and gain * 100 < exercise.skills[skill] * 25
      tier = if comes_last { 3 } else if gain == 0 { 2 } else { 1 }
      ranked.push(
        (tier, rank, Choice { kind, exercise: id, skills: [skill], reason: :need(need, gain) })
      )
    }
  }

  ranked.min_by(((tier, rank, _)) => (tier, rank))?.2
}

fn Learner.assignment(self, assigned: Assigned) -> Choice? {
  (id, exercise) = try @considered().first_where(pair => pair.0 == assigned.exercise)
  if @last_try(id)?.age == 0 { return none }
  skills = @model.rules.skills.keys().sorted().filter(skill => exercise.skills.has(skill))
  Choice { kind: :assigned, exercise: id, skills, reason: :assigned_to(assigned.class_title) }
}

// `assigned` has the day's assignments, in the order of their classes' ids.
pub fn choose(model: Model, assigned: [Assigned] = []) -> Choice {
  names = model.rules.skills.keys().sorted()
  learner = Learner { model, standings: Map.of(names, name => (name, model.standing(name))) }
  for one in assigned {
    if learner.assignment(one) is some(choice) { return choice }
  }

  failures = model.results.filter(one => not one.passed).sorted_by(one => (one.age, one.id))
  for failure in failures.first_items(10) {
    if learner.diagnostic_for(failure) is some(choice) { return choice }
  }

  if learner.practice() is some(choice) { return choice }
  waiting = names.filter(name => learner.is_ready_for(name) and not learner.has_mastered(name))
  reason: Reason = if waiting.is_empty() { :all_mastered } else { :no_exercise_helps }
  Choice { kind: :nothing, exercise: none, skills: waiting, reason }
}

fn reason_for(found: Recommendation) -> Reason {
  match found {
    :assigned(chosen, _) => :assigned_to(chosen.class_title)
    :diagnostic(chosen) => :failure(chosen.failed_exercise, chosen.untested)
    :practice(chosen) =>
      :need(Need.from_name(chosen.purpose.name) else panic("they're named alike"), chosen.gain)
    :no_exercise_helps(_) => :no_exercise_helps
    :finished => :all_mastered
  }
}

fn real_choice(
  rules: Curriculum,
  attempts: [Attempt],
  today: Date,
  assigned: [Assigned] = [],
) -> Choice {
  found = recommendation.recommend(rules, assessment.assess(rules, attempts, today), assigned)
  Choice {
    kind: found.kind(),
    exercise: found.exercise(),
    skills: found.skills(),
    reason: reason_for(found),
  }
}

test "the recommendation agrees with the model" (plan: Plan, tries: List<Try>, today: Day) {
  (rules, attempts) = (plan.curriculum(), attempts_for(tries))
  expect real_choice(rules, attempts, day(today)) == choose(Model(rules, attempts, day(today)))
}

test "the recommendation agrees with the model in larger schools" (seed: u64) {
  Case { rules, attempts, today } = draw_case(seed)
  expect real_choice(rules, attempts, today) == choose(Model(rules, attempts, today))
}

// This reaches the exercises that come last.
test "the recommendation agrees with the model all through a day of passes" (seed: u64) {
  Case { rules, attempts, today } = draw_case(seed)
  whole_day = learning.after_passing_all(rules, attempts, today)
  for done in attempts.size..=whole_day.size {
    expect real_choice(rules, whole_day[..done], today)
      == choose(Model(rules, whole_day[..done], today))
  }
}

test "the recommendation agrees with the model when classes have assigned exercises" (seed: u64) {
  Case { rules, attempts, today } = draw_case(seed)
  assigned = schools.draw_assigned(seed, rules)
  expect real_choice(rules, attempts, today, assigned)
    == choose(Model(rules, attempts, today), assigned)
}

// Without this, a change to the drawing could leave the tests above comparing only dull cases.
test "the larger schools reach each reason for a choice" {
  var seen = Map<Text, Int>()
  for seed in 0..1_000 {
    Case { rules, attempts, today } = draw_case(u64(seed))
    assigned = schools.draw_assigned(u64(seed), rules)
    if real_choice(rules, attempts, today, assigned).reason is :assigned_to(title) {
      seen.increment(if title == assigned[0].class_title { "first class" } else { "later class" })
    }

    seen.increment(match real_choice(rules, attempts, today).reason {
      :assigned_to(_) => panic("nothing was assigned")
      :failure(_, _) => "failure"
      :need(need, _) => need.name
      :no_exercise_helps => "no_exercise_helps"
      :all_mastered => "all_mastered"
    })
  }

  expect seen.size == Need.all.size + 5 and seen.all((_, count) => count >= 20)
}
