# Notes
## Open questions
- **Do old scores change when teachers change a rule?** SPEC.md says that a replay always gives the
  same scores, and also that teachers set the rules. Here a score uses today's rules, even for a past
  date, unless the request names an earlier revision of them. Every revision is kept.
- **In what order did one day's attempts happen?** They only have dates, so their order is ignored. An
  exercise that was passed and failed on one day counts as passed.
- **Is it one school, with one curriculum?** It's taken to be. Every account may see every learner,
  and learners have no accounts.

## Rules that must always hold
1. Repeating one exercise never gives me mastery of a skill.
2. I'm never recommended an exercise before I've mastered its prerequisites, and theirs in turn.
3. The same attempts, date and rules always give me the same whole-number scores, whatever order the
   attempts arrived in and however often they were sent.
4. A failure only counts against the skills that the exercise uses and their prerequisites, and never
   for more than the exercise is worth.
5. Only teachers change the rules, and no skill is ever its own prerequisite.
6. An attempt that was acknowledged is kept as it was sent, until a teacher removes it.

## Other rules
- A learner needn't be registered. One who has no attempts gets the first new material.
- An attempt may have any past date, but is refused until its date has begun somewhere in the world.
- An exercise can't be deleted, only retired. Attempts at a retired one are still accepted, and count.
- Under an earlier revision, attempts at exercises that it didn't have are ignored.
- Every revision lists its skills and exercises in the order of their ids.
- A PUT replaces the whole skill or exercise, and makes no revision if nothing changes.
- A likely gap takes at least a tenth of a failure's blame, which hasn't all faded. It scores under 100,
  and has had no pass without hints on that day or since.
- Only the ten latest failures get diagnostics, and one day's are taken in the order of their exercises'
  ids. One gets none if its likely gaps are all mastered, or if an exercise that separates them was
  failed on that day or since.
- A diagnostic is never an exercise that was tried on the failure's day or since. The best has no other
  unmastered skill, and tests nearest to half of the blame, as it was before it faded.
- An exercise that uses a skill that hasn't been started is never called a review.
- A skill with no exercise tried is `not_started` even if it has blame. The one with the most is begun first.
- Among exercises that serve the same need, the one with the fewest unmastered skills is chosen, then
  one that wasn't tried, then the one that adds the most, and then the first by id.
- A skill whose exercises are too few for its mastery rule is accepted. Learners then get `nothing`
  once there's no other work, with that skill's name.
- Admins come only from the settings, and can't be removed through the API by another admin.
