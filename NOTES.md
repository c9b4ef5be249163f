# Notes
## Open questions
- **Do old scores change when teachers change a rule?** SPEC.md says that a replay always gives the
  same scores, and also that teachers set the rules. Here a score uses today's rules, even for a past
  date, unless the request names an earlier revision of them. Every revision is kept.
- **In what order did one day's attempts happen?** They only have dates, so their order is ignored. An
  exercise that was passed and failed on one day counts as passed.
- **Is it one school, with one curriculum?** It's taken to be. Every account may see every learner,
  and learners have no accounts.

## Rules that must always hold
1. Repeating one exercise never gives me mastery of a skill.
2. I'm never recommended an exercise before I've mastered its prerequisites, and theirs in turn.
3. The same attempts, date and rules always give me the same whole-number scores, whatever order the
   attempts arrived in and however often they were sent.
4. A failure only counts against the skills that the exercise uses and their prerequisites, and never
   for more than the exercise is worth.
5. Only teachers change the rules, and no skill is ever its own prerequisite.
6. An attempt that was acknowledged is kept as it was sent, until a teacher removes it.
