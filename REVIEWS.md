# Reviews
## 2027-01-07, of cd83445
**No bug was found.** All of this was tried on the built server.
- **Answers.** On 800 drawn schools, with several dates and revisions, the scores, assignments, reports and
  lessons matched a model in Python. No recommendation skipped a prerequisite, `nothing` never hid a pass that
  would help, and a day of passes always mastered every skill.
- **Input and callers.** Dates from 0000 to 9999, odd JSON, titles and queries, paging among removals, strangers
  and lower roles, repeated idempotency keys, and starts with good and bad admin and time zone settings.
- **Races and data.** Callers racing past 20,000 attempts and 1,000 classes, learners deleted from 1,000 full
  classes at once, five kills while busy, a second server on the same data, and a linked data folder. Nothing
  acknowledged was lost. A damaged data file stops the start, except as in 7 below.

### For the owner to decide
These follow the tickets, NOTES.md or the server library's defaults, but could hurt a user. The skills and
exercises are those of TICKET.md's cases, except in 4 and 8.
1. **An assignment can reach nobody, and the teacher isn't told** (the open question in NOTES.md). Assign
   `bubble` for 2027-01-06 to Bo, who has no attempts, and Ann, who passed `a` and `b` on 2026-12-20. The PUT
   gets 200. Bo gets `new` `a`. Ann was ready on 2027-01-03, but Loops has faded to 68, so she gets `review` `c`.
   The ticket gives both the exercise. Only the report's `next` shows that they didn't get it, and not why.
2. **A learner who only gets through on hints is never flagged.** For six days, fail each of `a` to `d`, and
   then pass it with 4 hints. Loops scores 0, and the recommendation is `nothing`. But the report has no gap and
   nobody stuck, since a pass that earns no credit still cancels the failures.
3. **Planning tomorrow ends today's assignment.** Assign `d` for 2027-01-06, and then `c` for 2027-01-07. A
   learner who hasn't done `d` yet now gets `new` `a` for 2027-01-06. A class has just one assignment.
4. **A skill with many prerequisites gets a lopsided diagnostic, or none.** Pass two 40-point exercises for each
   prerequisite, and fail a 40-point one for the skill the next day. With three prerequisites, all are named
   as likely gaps. With five, only the first by id is, though their evidence is the same, since rounding lifts
   it to a tenth of the blame. With six, there's no diagnostic.
5. **Saving an old copy of a class undoes a deletion.** Read a class, delete its learner Bo, and PUT what was
   read, as when setting an assignment. Bo is back in the class and its report, with no warning.
6. **A token may not last README.md's 30 days.** An account keeps 20 sessions. After 23 sign-ins to one
   classroom account, the first three tokens got 401. That matters if a room's computers share an account.
7. **A data file that's cut short after a kill is taken for a torn write.** With half of it left, the server
   started with 74 of 200 attempts, and only logged that it removed 13 bytes. After a clean stop, it refuses.
8. **A long chain of mastered skills is slower than README.md's largest case.** A lesson for 100 learners took
   21 s with no failures at all, in a chain of 1,000 skills with random ids and up to 20 prerequisites each.
   With one prerequisite each, in reverse order of ids, it took 3 s.
