# Next Coding Exercise
An HTTP service for a coding school. Teachers store skills and exercises, and the classroom application
reports attempts. The service scores each learner's skills, and recommends new material, a review or a
diagnostic exercise, with its reason. For a class, it reports who needs help, and plans a lesson in groups.
A teacher can also assign a class the day's exercise.

## Running it
    stet build
    ADMIN_NAME=admin ADMIN_PASSWORD='a long password' tmp/main

It listens on `HOST` (127.0.0.1) and `PORT` (8080), and keeps its data in `DATA` (data/). `TIME_ZONE` (UTC)
says which day is today. It takes a name from the IANA list, such as `Australia/Sydney`, and the service
doesn't start with an unknown one. The list is built in, so rebuild with a newer Stet if your zone's rules
change. In another shell:

    TOKEN=$(curl -s 127.0.0.1:8080/login --json '{"name":"admin","password":"a long password"}' |
      sed 's/.*"token":"\([^"]*\)".*/\1/')
    api() { curl -s -w '\n' -H "Authorization: Bearer $TOKEN" "127.0.0.1:8080$@"; }

    api /skills/loops -X PUT --json '{"title":"Loops"}'
    api /skills/sorting -X PUT --json '{"title":"Sorting","prerequisites":["loops"]}'
    api /exercises/count -X PUT --json '{"title":"Count to ten","skills":{"loops":40}}'
    api /exercises/bubble -X PUT --json '{"title":"Bubble sort","skills":{"sorting":40}}'
    api /learners/ann/attempts --json '{"exercise":"bubble","date":"2027-01-05","passed":false,"hints":1}'
    api '/learners/ann/skills?date=2027-01-05'
    api '/learners/ann/next?date=2027-01-05'

The last one answers:

    {"date":"2027-01-05","revision":4,"kind":"diagnostic","exercise":"count","skills":["loops"],
     "explanation":"Failing \"Bubble sort\" could come from a gap in Loops or Sorting. \"Count to ten\"
     tests Loops and not Sorting, so its result helps to tell them apart."}

### Replacing an admin
If an admin has left, or their password is lost or stolen, restart with a name that no account has had:

    ADMIN_NAME=second ADMIN_PASSWORD='another long password' REMOVE_ADMIN=admin tmp/main

Before any request is answered, that adds `second` and then removes `admin`, whose password and tokens stop
working. The settings can be left in place. If `REMOVE_ADMIN` names the only admin, the service doesn't
start. The curriculum, the attempts and the accounts that the old admin made all stay, so after a theft,
look through `GET /accounts` and remove any that you don't know.

## Routes
The roles are `classroom`, `teacher` and `admin`, and each may do all that those before it may.

| Route | Role | Body or query |
|-|-|-|
| `POST /login` | anyone | `name`, `password`. It returns a bearer `token`, which lasts 30 days |
| `POST /logout`, `POST /password` | classroom | For the second, `password` and `new_password` |
| `POST /accounts` | admin | `name`, `password`, and a `role` of `teacher` or `classroom` |
| `GET /accounts`, `DELETE /accounts/:id` | admin | |
| `PUT /skills/:id` | teacher | `title`, `prerequisites` ([]), `mastery_score` (70), `mastery_exercises` (2), `half_life_days` (60), `hint_cost_percent` (25) |
| `DELETE /skills/:id` | teacher | Nothing may refer to it |
| `PUT /exercises/:id` | teacher | `title`, `skills` (1 to 100 points for each), `is_retired` (false) |
| `GET /curriculum` | classroom | `?revision=` |
| `POST /learners/:learner/attempts` | classroom | `exercise`, `date`, `passed`, `hints` (0) |
| `GET /learners/:learner/attempts` | classroom | `?limit=`, and `?from=` the last page's `next` |
| `DELETE /learners/:learner/attempts/:id`, `DELETE /learners/:learner` | teacher | |
| `GET /learners/:learner/skills`, `GET /learners/:learner/next` | classroom | `?date=` (today in `TIME_ZONE`), `?revision=` (the latest) |
| `PUT /classes/:id` | teacher | `title`, `learners` (0 to 100 different ids), `assignment` (none) with an `exercise` and a `date`. It replaces the whole class |
| `GET /classes`, `DELETE /classes/:id` | teacher | |
| `GET /classes/:id/report`, `GET /classes/:id/lesson` | teacher | `?date=` and `?revision=`, as above. For a lesson, `?groups=` from 1 to 10 (4) |
| `GET /healthz` | anyone | |

Defaults are in brackets. Each change to the curriculum returns its new `revision`. A write that repeats an
`idempotency-key` header is saved once. Attempts after `?date=` are left out of a reply. An id has up to 64
of a-z, 0-9, - and _. There can be 1,000 skills with 20 prerequisites each, 5,000 exercises with 10 skills
each, 20,000 attempts for each learner, and 1,000 classes.

An account holds up to 1,000 tokens at once, so a room's computers can share one. Past that, a sign-in still
works, and ends one other token, which then gets 401. That's the least recently used of the account's 32 oldest.

## Scores
1. **Each exercise counts once,** by the last day on which it was tried. It passed if any attempt that day
   did, with the most hints that any of them used. Under a revision in which an exercise is retired, every
   failed attempt at it is left out, as if it had never been sent. Its passes still count.
2. **A pass** gives each of its skills that skill's points, less `hint_cost_percent` for each hint, rounded down.
3. **A failure** costs the sum of its points. That's spread over its skills by their points, and over their
   direct prerequisites at half of that, each times its doubt: 110 less its credit, and at least 10. A skill
   that has had a pass without hints on that day or since takes none, unless it's the failed exercise's main
   skill. That's the one with the longest chain of prerequisites, and among those, with the most points.
4. **Credit and blame halve** every `half_life_days`, in straight lines, rounded to the nearest point.
5. **The score** is credit less blame, kept within 0 to 100. A skill is `mastered` if it reaches
   `mastery_score`, and at least `mastery_exercises` different exercises (two or more) still give credit.
   Otherwise it's `not_started`, `struggling` (it has blame), `faded` or `learning`.

## Recommendations
Only exercises whose prerequisites are all mastered are considered. One that's `assigned` to the learner's
class for the date goes before all others (Assignments, below). Without one:
1. A `diagnostic` comes first, if a failure has several likely gaps, and an exercise uses some of them and
   can't be blamed on them all.
2. Otherwise it's a `review` of the skill with the most blame, or of one that has faded.
3. Otherwise it's `new` material, for a skill that was begun before one that wasn't.
4. Otherwise it's a `review` that repeats an exercise for more credit.
5. Otherwise it's a `review` whose pass would only lift blame.
6. Otherwise it's a repeat that does little for a `struggling` skill, or `nothing`. A repeat does little, and
   waits until here, if the exercise's last result is a pass, and another would lift none of the skill's blame
   and add less than a quarter of the exercise's points for it.

An exercise that was already tried that day comes after all others that add credit, apart from those in 6.

## Classes
A learner may be in several classes, and needn't have attempts. Deleting a learner takes them out of every
class, and deleting a class keeps its learners' attempts. Classes make no revision and change no score. Once
one has been saved, a build from before classes won't start on the data.

The report and the lesson cover the class's present learners, whatever the date. They leave out the attempts
that scores leave out, and save nothing. Lists are in the order of their ids, apart from gaps and groups.

**The report** gives each learner's count of `mastered` skills, the date of their `last_attempt`, their `next`
recommendation, and the skills that they're `stuck` on.
- They're stuck on a `struggling` skill after three failures at exercises that use it, in the 14 days that end
  with the date. A failure is one day's result at one exercise, as scores take it, and a later pass of that
  exercise cancels it. Retired exercises don't count.
- A pass whose hints cost 100% or more of the skill's points counts as a failure, and cancels none. With one
  of those among the failures, the skill needn't be `struggling`, so long as it isn't mastered.
- `gaps` has each skill that anyone is `struggling` with or `stuck` on. The one with the most stuck comes first,
  then the most struggling, then the first by id.

**The lesson** has `groups`, each with an `exercise` and its `learners`, and lists the rest as `unplaced`.
1. A learner's recommended exercise suits them. If it's `new` or a `review`, so does any other that uses the
   skill that it names, isn't retired, has its prerequisites mastered, and was either never tried or last
   failed before the date.
2. Each group in turn takes the exercise that suits the most of those who aren't yet placed, and all whom it
   suits. A tie goes to the one that's recommended to the most of them, and then to the first by id.

**How long they take** depends mostly on how many exercises were failed, and how many skills each could be
blamed on. These times are from `stet build`, and vary with the machine's load. Each exercise has ten skills,
and each skill up to 20 prerequisites. Except in the chain, everyone has failed every exercise. A usual
curriculum takes a fraction of them.

| 100 learners, with | A report or a lesson takes |
|-|-|
| 2,000 attempts each, 200 skills and 1,000 exercises | 0.8 to 3 s |
| 200 passes each, which master a chain of 1,000 skills, in any order of ids or prerequisites | Under 1 s |
| The limits: 20,000 attempts each, 1,000 skills and 5,000 exercises | 15 to 28 s. It needs about 160 MB, and the report is up to 27 MB |

Other requests are served meanwhile. One that hasn't finished in 30 s gets 504, as happens when many of the
largest are asked for at once. If too many long ones are under way, the next gets 429. Ask again later.

### Assignments
A class can have one `assignment`, such as `{"exercise":"count","date":"2027-01-06"}`, whose date may be in the
future. An unknown exercise gets 400. A PUT without it, or with null, removes it, and replies only show it for
a class that has one. It makes no revision. Once one has been saved, a build from before assignments won't
start on the data.

On that date, the class's learners are recommended that exercise, even if they've passed it before. The `kind`
is `assigned`, `skills` has the exercise's skills in the order of their ids, and the explanation is as in
`A teacher assigned "Count to ten" to Red.` It doesn't apply:
- to a learner who has an attempt at it on that date, passed or failed
- to a learner who hasn't mastered all of its prerequisites, however far down
- under a revision in which it's retired or missing.

If several classes' assignments apply to a learner, the first class by id wins. If none does, they get their
usual recommendation. Reports and lessons follow each learner's recommendation, whichever class assigned it,
so a report shows who is getting the assignment. In a lesson, it's the only exercise that suits its learner.

**A class's report for the date of its own assignment has `not_ready`,** as in `{"ann":["loops"],"di":["loops"]}`.
For each learner who hasn't mastered all of the exercise's prerequisites, however far down, it lists the ones
that they lack. It's `{}` if everyone is ready. It's left out for any other date, and under a revision in which
the exercise is retired or missing.

**Like its class, an assignment has no history.** Changing or deleting either can change what's recommended
for the assignment's date, even a past one, and even with `?revision=`.

## What's proved and what's tested
**Proved of the replies** of `/skills` and `/next`, for any saved data:
- A skill is only shown as mastered if that learner has saved passes of two different exercises that use
  it, on or before the date.
- An exercise is only recommended if `/skills`, for the same learner, date and revision, shows every
  prerequisite of its skills as mastered, however far down. That goes for an assigned one too.
- Asking again for the same date and revision gives the same reply, so long as the learner's attempts up to
  that date are the same. Their order, duplicates, later attempts, other learners and later changes to the
  rules make no difference. Nor do failures at exercises that are retired in that revision. `/next` also
  needs the learner's assignments for that date to be the same, from the same classes with the same titles.
- A class and its assignment make no difference to anyone's `/skills`. They only affect `/next` for the
  class's own learners, on the assignment's date.
- An exercise is only called `assigned` if one of the learner's classes has it for that date. When an
  assignment stops, and which class wins, are only tested.
- Both give the date and revision that were asked for, and refuse only a revision that doesn't exist.

**Proved of a class's report and lesson,** for any saved data:
- A lesson has each learner of the class exactly once, and nobody else. It has no empty group, and no more
  groups than were wanted. Nobody is given an exercise unless their `/skills`, for the same date and
  revision, shows every prerequisite as mastered, however far down. Who is placed where is only tested, and
  that includes keeping retired exercises out of a lesson.
- A report has just the class's learners. Each one's `next` is what their `/next` gives, and `mastered` counts
  the skills that their `/skills` shows as mastered.
- A gap lists as `struggling` exactly the learners whose `/skills` says so, and as `stuck` exactly those whose
  own `stuck` has it. Nobody is stuck on a skill that their `/skills` shows as mastered. Which of the other
  skills they're stuck on is only tested.
- A report has `not_ready` just if the class's assignment is for its date, and isn't retired or missing. It
  gives each learner exactly the prerequisites, however far down, that their `/skills` shows as unmastered, and
  leaves out those who lack none. Anyone else who hasn't tried the assignment that day is recommended an assigned
  exercise. That last part rests on the curriculum having no cycle or missing skill, as is proved below.
- For the same date, revision, class and assignments, the order of the attempts and any duplicates change
  neither reply. Nor do later attempts, or failures at exercises that are retired in that revision.
- Both give the date and revision that were asked for, and refuse only a class or a revision that doesn't exist.

**Proved of the scoring and recommending code,** for every curriculum and history. That a reply shows the same
blame, and names the same skills, is only tested.
- A failure's shares of blame add up to the exercise's points, go only to its skills and their direct
  prerequisites, and are never more after fading. A skill only has blame if the learner failed an exercise
  that uses it or directly builds on it. Adding up a skill's shares is only tested.
- A diagnostic names just the likely gaps of one failed exercise. It uses those that it's said to test, at
  least one, and none of the rest, and at least one of the rest couldn't be blamed for failing it. Which
  shares of blame are large enough to count is only tested.
- New material or a review uses the skill that it names, which isn't mastered. It's never called a review
  if it uses a skill that hasn't been started. No retired exercise is recommended, even if it's assigned.
- The answer is never `nothing` while an exercise that's unlocked, untried and not retired uses a skill
  that isn't mastered.

**Proved of the saved data,** for every route:
- Only a teacher or an admin changes the curriculum or a class, or removes an attempt. No revision or
  attempt is rewritten. These are checked on every write too. Which accounts count as teachers is only tested.
- The curriculum never has a cycle, or refers to a missing skill. Each edit is checked for those, and the
  check is proved to refuse exactly the edits that would cause one.
- The latest curriculum is what its edits replay to, and a revision always reads back as it first did.

It's also proved that `POST /learners/:learner/attempts` saves an attempt as it was sent, and that its own
checks refuse only an unknown exercise or a future date. Which dates count as future is only tested.

**Where the proofs stop.** They take the store's word for its tables, and cover the calls that return, so
they don't rule out a panic or a request that runs out of time. Those about replies and saving an attempt
are of the function that each route calls, so reading the request and writing the JSON are only tested.
The proofs about the curriculum and about asking again start from an empty server. Nothing checks for data
that was changed by other means.

**Checked on every write, and not proved:** the limits on the numbers of skills, exercises, attempts and classes.
Each removal of an admin checks that another is left.

**Only tested:**
- The scores' values, the statuses, and which exercise is chosen and its kind, against slow models on
  generated schools. That includes whether a mastered skill meets the teachers' `mastery_score` and
  `mastery_exercises`, and that passes of retired exercises and failures at the others do count.
- That `nothing` is only the answer when no pass would add credit or lift blame, apart from rounding.
- That a repeat which does little for a struggling skill waits for other work, and still comes before `nothing`.
- That a learner can recover from any failures in a day, if each skill has enough exercises of its own that
  aren't retired, with or without assignments.
- Who is stuck, `last_attempt`, the order of the gaps and of `not_ready`, and a lesson's groups, against slow
  models on generated classes.
- That a class is saved as it was sent, and that saving or deleting one leaves attempts and other classes alone.
- That classes survive a restart, and that a deleted learner leaves them all, even among crashes and disk faults.
- That an assignment survives a restart, and that learners get the one that their class shows, among crashes
  and disk faults.
- The server's replies against those models, for several learners, dates and revisions, between edits,
  removals and crashes.
- The explanations' words, and that a diagnostic's result does narrow the gaps down.
- Which date is today in the school's time zone, and that an unknown zone stops the start.
- Signing in, who may call each route, and requests that race.
- That a token works for its 30 days while others sign in, and which one ends past the limit.
- That the work for a chain of 1,000 skills is small in any order, by a count of steps. test/long_chain.stet
  runs a class of 100 on one, and prints its times.
- That a removed admin can do nothing more, after drawn series of starts, and among crashes and disk faults.
- That an acknowledged attempt survives crashes and disk faults, with all of its fields.
- The largest sizes, in test/largest.stet, at which a recommendation takes about 0.1 s. Its classes have two
  learners with attempts, and test/busy_class.stet has 100 with 2,000 each. Both print their times, and don't
  check them. The first also gives each learner 1,000 assignments for one day. A class of 100 at the limits
  was run by hand, with one assignment.
