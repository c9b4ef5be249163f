// Limits the work for the longest chain of skills, whatever order it's in. A test's CPU time is a
// count of calls and loop passes, so this doesn't depend on the machine.
import random { Rng }
import tasks
import ./assessment
import ./curriculum { Curriculum, Id, Points, Skill }
import ./id_maps
import ./lesson
import ./report
import ./samples { day, exercise_using, passed }
import ./schools
import ./unlocking

type Order = rising | falling | shuffled

fn Order.arrange(self, take ids: List<Id>, edit rng: Rng) -> List<Id> {
  match self {
    :rising => {}
    :falling => ids.reverse()
    :shuffled => rng.shuffle(edit ids)
  }

  ids
}

// Each skill needs the one before it, and 19 that are either the first or the nearest. Each run of
// ten has two exercises, and the last skill has one of its own.
fn chain_of(ids: [Id], needs_first: Bool, order: Order, edit rng: Rng) -> Curriculum {
  var rules = Curriculum {}
  for at, id in ids {
    others = ids[..max(at - 1, 0)]
    needed = (if needs_first { others.first_items(19) } else { others.last_items(19) })
      + ids[..at].last_items(1)
    rules.skills[id] = Skill { title: "A skill", prerequisites: order.arrange(needed, edit rng) }
  }

  for drill in 0..200 {
    used = ids[drill / 2 * 10..ids.size - 1].first_items(10).map(id => (id, Points(40)))
    rules.exercises[schools.id("drill-{drill}")] = exercise_using("Drill", used)
  }

  rules.exercises["last"] = exercise_using("Last", [(ids[ids.size - 1], 40)])
  Curriculum { ..rules, skills: id_maps.sorted_by_id(rules.skills) }
}

test "a chain of 1,000 skills takes little work, in any order of its ids and prerequisites" (
  id_order: Order,
  order: Order,
  needs_first: Bool,
  seed: u64,
) {
  var rng = random.new(seed)
  ids = id_order.arrange(List.filled_by(1_000, i => schools.id(i.zero_pad(64))), edit rng)
  rules = chain_of(ids, needs_first, order, edit rng)
  attempts = rules.exercises.keys().filter(id => id != "last").map(id => passed(id))
  (is_accepted, progress, pupil) = tasks.isolated(
    limits: tasks.Limits { cpu: :total(200ms) },
    () => {
      learner = assessment.assess(rules, attempts, day(1))
      (
        unlocking.can_all_be_learned(rules.skills),
        report.progress(rules, attempts, [], day(1)),
        lesson.pupil("ann", rules, learner, []),
      )
    },
  )

  expect is_accepted and progress.row.mastered == 999 and pupil.recommended == "last"
}
