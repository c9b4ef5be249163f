# Notes
## Rules that must always hold
1. Repeating one exercise never gives me mastery of a skill.
2. I'm never recommended an exercise, or given one in a lesson, before I've mastered its prerequisites, and
   theirs in turn. That outranks a teacher's assignment.
3. The same attempts, date and rules always give me the same whole-number scores. Sending attempts again, or
   in another order, changes no score, recommendation, report or lesson.
4. A failure is only blamed on the skills that the exercise uses and their prerequisites, and never for
   more than the exercise is worth. It also ends the credit from my earlier pass of that exercise.
   But failing an exercise that's now retired makes no difference to my scores, or to what I'm recommended.
5. I'm never told that nothing can help while a pass would add credit or lift blame.
6. If each skill has enough exercises of its own that aren't retired, a new day of passing what's
   recommended masters them all, whatever I've failed before.
7. A class's report agrees with my own scores and recommendation, for the same date and revision. So does what
   it says that I lack. I'm never stuck on a skill that I've mastered, and whenever I'm stuck, I'm in that
   skill's gap.
8. A lesson has each learner of the class exactly once.
9. An assignment only changes what its own class's learners are recommended on its date, and never a score.
10. If I haven't tried my class's assignment on its date, I'm either recommended an assigned exercise or
    listed as not ready, unless it's retired or missing.
11. An attempt that was acknowledged is kept as it was sent, until a teacher removes it.
12. Only teachers change the rules, and no skill is ever its own prerequisite.
13. A removed admin can do nothing more, and the school is never left without an admin.

## Other rules
### The school and its settings
- It's one school, with one curriculum and no limit on the number of learners. Every account may see
  every learner, and learners have no accounts. Any teacher may see and change any class.
- Admins are only added and removed by the settings, and never by a route.
- `ADMIN_NAME` never resets a password, promotes an account or brings back a removed admin.
- `REMOVE_ADMIN` ignores capitals. A name that's no admin's changes nothing, apart from a line in the log.
- The name in `TIME_ZONE` has to have IANA's capitals.
- An empty `TIME_ZONE` or `REMOVE_ADMIN` is the same as none.

### The curriculum
- A title has at most 200 bytes and isn't blank, whether it's a skill's, an exercise's or a class's.
- A PUT of a skill or an exercise makes no revision if nothing changes.
- Every revision is kept, and lists its skills and exercises in the order of their ids.
- An exercise can't be deleted, only retired. Attempts at a retired one are accepted, kept and listed.
- A skill whose exercises are too few for its mastery rule is accepted. Learners then get `nothing`
  once there's no other work, with that skill's name.

### Attempts and scores
- A learner needn't be registered. One who has no attempts gets the first new material.
- An attempt may have any past date, but is refused until its date has begun somewhere in the world.
- Under an earlier revision, attempts at exercises that it didn't have are ignored.
- One day's attempts have no order. So a learner who passes loops without hints and fails sorting on the
  same day gets no diagnostic on loops.
- One point from a second exercise is enough for mastery, since teachers set the points.
- A pass without hints only clears a skill while it's that exercise's last result. If the exercise is
  later failed, or passed with a hint, the blame comes back.
- A skill with no exercise tried is `not_started` even if it has blame. The one with the most is begun first.

### Recommendations
- A likely gap takes at least a tenth of a failure's blame, which hasn't all faded. It scores under 100,
  and has had no pass without hints on that day or since.
- Only the ten latest failures get diagnostics, and one day's are taken in the order of their exercises'
  ids. One gets none if its likely gaps are all mastered, or if an exercise that separates them was
  failed on that day or since.
- A diagnostic is never an exercise that was tried on the failure's day or since. The best has no other
  unmastered skill, and tests nearest to half of the blame, as it was before it faded.
- An exercise that uses a skill that hasn't been started is never called a review.
- Among exercises that serve the same need, the one with the fewest unmastered skills is chosen, then
  one that wasn't tried, then the one that adds the most, and then the first by id.
- A repeat of a pass only lifts blame if it would clear the skill of a failure. Blame that merely shifts to
  other skills as this one's credit grows doesn't keep a small repeat from coming last.
- A repeat that does little for one skill can still be chosen earlier for another of its skills.

### Classes
- With 1,000 classes, each can still be replaced.
- A class stays when its last learner is deleted. A deleted learner's new attempts put them back in none.
- An assignment may have a past date, or name a retired exercise.
- An assignment starts to apply during its day if the learner masters its prerequisites then. Removing their
  attempts at it on that day brings it back.
- An assignment's explanation has the class's present title, and the exercise's title in the revision that's
  asked for. The classroom application sees it too.
- `not_ready` only goes by mastery, so it can list a learner who has tried the assignment, or who gets another
  class's. It can name one of the exercise's own skills, if another of them needs it.
- `last_attempt` goes by the attempts that scores count, so it passes over a failure at a retired exercise.
- Whether hints cost all of a pass's points goes by each skill's `hint_cost_percent`, before rounding. So one
  pass can count as a failure for one of its skills, and cancel failures for another.
