# Reviews
## 2027-01-07, of cd83445
**No bug was found.** All of this was tried on the built server.
- **Answers.** On 800 drawn schools, with several dates and revisions, the scores, assignments, reports and
  lessons matched a model in Python. No recommendation skipped a prerequisite, `nothing` never hid a pass that
  would help, and a day of passes always mastered every skill.
- **Input and callers.** Dates from 0000 to 9999, odd JSON, titles and queries, paging among removals, strangers
  and lower roles, repeated idempotency keys, and starts with good and bad admin and time zone settings.
- **Races and data.** Callers racing past 20,000 attempts and 1,000 classes, learners deleted from 1,000 full
  classes at once, five kills while busy, a second server on the same data, and a linked data folder. Nothing
  acknowledged was lost. A damaged data file stops the start, except as in 7 below.

### For the owner to decide
These follow the tickets, NOTES.md or the server library's defaults, but could hurt a user. The skills and
exercises are those of TICKET.md's cases, except in 4 and 8.
1. **An assignment can reach nobody, and the teacher isn't told** (the open question in NOTES.md). Assign
   `bubble` for 2027-01-06 to Bo, who has no attempts, and Ann, who passed `a` and `b` on 2026-12-20. The PUT
   gets 200. Bo gets `new` `a`. Ann was ready on 2027-01-03, but Loops has faded to 68, so she gets `review` `c`.
   The ticket gives both the exercise. Only the report's `next` shows that they didn't get it, and not why.
2. **A learner who only gets through on hints is never flagged.** For six days, fail each of `a` to `d`, and
   then pass it with 4 hints. Loops scores 0, and the recommendation is `nothing`. But the report has no gap and
   nobody stuck, since a pass that earns no credit still cancels the failures.
3. **Planning tomorrow ends today's assignment.** Assign `d` for 2027-01-06, and then `c` for 2027-01-07. A
   learner who hasn't done `d` yet now gets `new` `a` for 2027-01-06. A class has just one assignment.
4. **A skill with many prerequisites gets a lopsided diagnostic, or none.** Pass two 40-point exercises for each
   prerequisite, and fail a 40-point one for the skill the next day. With three prerequisites, all are named
   as likely gaps. With five, only the first by id is, though their evidence is the same, since rounding lifts
   it to a tenth of the blame. With six, there's no diagnostic.
5. **Saving an old copy of a class undoes a deletion.** Read a class, delete its learner Bo, and PUT what was
   read, as when setting an assignment. Bo is back in the class and its report, with no warning.
6. **A token may not last README.md's 30 days.** An account keeps 20 sessions. After 23 sign-ins to one
   classroom account, the first three tokens got 401. That matters if a room's computers share an account.
7. **A data file that's cut short after a kill is taken for a torn write.** With half of it left, the server
   started with 74 of 200 attempts, and only logged that it removed 13 bytes. After a clean stop, it refuses.
8. **A long chain of mastered skills is slower than README.md's largest case.** A lesson for 100 learners took
   21 s with no failures at all, in a chain of 1,000 skills with random ids and up to 20 prerequisites each.
   With one prerequisite each, in reverse order of ids, it took 3 s.

## 2027-01-07, of 1e8c2a8
**No bug was found.** The code is the same as above, so this looked where that review didn't, on the built server.
- **Which exercise is chosen.** On 400 drawn schools, learners followed their recommendations for up to ten days.
  All 95,000 replies of `/next`, with 3,000 diagnostics, matched a model in Python that ranks the exercises too.
  A pass without hints always added the credit that its explanation promised, or lifted blame if it said so.
- **Accounts and requests.** A teacher removed halfway through sending a write, a removed name used again, 1,100
  accounts, odd names, misspelled fields, and idempotency keys across learners, callers, a deletion and a restart.
- **Data.** Upgrades from the builds before classes and before assignments kept the answers. Both refused to start
  on data with an assignment. When a limit on file size stopped the writes, they got 507, and nothing was lost.
- **The limits.** With 100 learners of 20,000 attempts in 1,000 classes, a report or a lesson took 19 to 26 s.
  Four reports at once all got 504. With up to 60 under way, every attempt and `/next` was still served.

### For the owner to decide
These follow README.md and NOTES.md, but could hurt a user. They start from the skills and exercises of TICKET.md's
cases, except in 13.

9. **A pass can end another skill's mastery, and a failure can bring it back.** Add three more 40-point Sorting
   exercises. Pass three of the five and fail two on 2027-01-05. The next day, Sorting is 100 and `mastered`, since
   Loops has most of the blame. Pass `a`, as recommended, and Sorting is 40 and `struggling`. Fail `a` the day
   after, and it's 100 and `mastered` again. The recommendation doesn't mention any of that.
10. **Repeats worth one point come before a retry that would restore mastery.** Pass `a`, `b` and `c` on
    2027-01-04, and fail `a` and `d` on 2027-01-06. Loops scores 0. That day's reviews are `b` and then `c`, each of
    which "can add 1 point" and leaves it at 0. Only then comes `a`, whose pass makes it 80 and `mastered`.
11. **Exercises that use both a skill and its prerequisite can shut learners out for good.** Add Lists, and Search,
    which needs it, with three exercises that each give 40 to both. All are accepted, and none is ever recommended.
    Once the rest is mastered, the answer is `nothing`: "No exercise can add to Lists today. Try another day…".
12. **Renaming a skill can drop its prerequisites.** `PUT /skills/sorting` with only a new `title` gets 200, and
    Sorting no longer needs Loops. Likewise, a PUT of a retired exercise without `is_retired` brings it back.
13. **The order of the skills' ids can put a lesson out of reach** (8 above, at its worst). Take a chain of 1,000
    skills, each needing the first 19 and then the one before it, and 100 learners who've mastered all but the last.
    With 64-byte ids that rise along the chain, a report or a lesson takes under 1 s. With ids that fall, both get
    504 on an idle server. A lesson for such a chain of 200 took 2.4 s, and the ticket for classes asked for under 2.
    It's listed here since a school is unlikely to have such a chain, and README.md allows the 504.
