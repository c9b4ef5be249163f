// Says why a recommendation was made, in words for a learner or a teacher.
import ./assessment { Assessment }
import ./credit
import ./curriculum { Curriculum, Id }
import ./diagnosis { Diagnosis }
import ./practice { Practice }
import ./recommendation { Recommendation }

pub fn explain(choice: Recommendation, rules: Curriculum, learner: Assessment) -> Text {
  match choice {
    :assigned(chosen, _) =>
      "A teacher assigned \"{rules.exercises[chosen.exercise].title}\" to {chosen.class_title}."
    :diagnostic(chosen) => explain_diagnosis(chosen, rules)
    :practice(chosen) => explain_practice(chosen, rules, learner)
    :no_exercise_helps(skills) => "No exercise can add to {titles(skills, "or", rules)} today. Try another day, or ask a teacher for more exercises."
    :finished => if rules.skills.is_empty() {
      "There are no skills yet."
    } else {
      "Every skill is mastered."
    }
  }
}

// Joins the skills' titles, as in "Loops, Lists or Sorting".
fn titles(skills: [Id], conjunction: Str, rules: Curriculum) -> Text {
  require not skills.is_empty()

  var names: List<Text> = skills.map(id => rules.skills[id].title)
  last = names.pop() else panic("there's a skill")
  if names.is_empty() { last } else { "{names.join(", ")} {conjunction} {last}" }
}

fn explain_diagnosis(chosen: Diagnosis, rules: Curriculum) -> Text {
  (failed, next) = (rules.exercises[chosen.failed_exercise], rules.exercises[chosen.exercise])
  gaps = titles(chosen.tested + chosen.untested, "or", rules)
  (tested, untested) = (titles(chosen.tested, "and", rules), titles(chosen.untested, "or", rules))
  [
    "Failing \"{failed.title}\" could come from a gap in {gaps}.",
    "\"{next.title}\" tests {tested} and not {untested}, so its result helps to tell them apart.",
  ].join(" ")
}

fn explain_practice(chosen: Practice, rules: Curriculum, learner: Assessment) -> Text {
  (skill, standing) = (rules.skills[chosen.skill], learner.standings[chosen.skill])
  reason = match chosen.purpose {
    :close_gap => "{skill.title} has lost {points(standing.blame)} to failed exercises."
    :refresh => "The evidence for {skill.title} has faded."
    :carry_on | :repeat => "{skill.title} isn't mastered yet."
    :begin => if skill.prerequisites.is_empty() {
      "{skill.title} is new, and has no prerequisites."
    } else {
      "{skill.title} is new, and builds on mastery of {titles(skill.prerequisites, "and", rules)}."
    }
  }

  exercises = credit.exercise_count(standing.credits).with_noun("exercise", "exercises")
  effect = if chosen.gain > 0 { "add {points(chosen.gain)}" } else { "win points back" }
  [
    reason,
    "It scores {standing.score} from {exercises}, and mastery takes {skill.mastery_score} from {skill.mastery_exercises}.",
    "Passing \"{rules.exercises[chosen.exercise].title}\" can {effect}.",
  ].join(" ")
}

fn points(count: Int) -> Text { count.with_noun("point", "points") }
