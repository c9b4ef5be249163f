# Next Coding Exercise
This is an HTTP service that helps a coding school to choose each learner's next exercise. A learner who fails
an exercise about sorting may really be struggling with loops, and the service tries to find out which it is.

Teachers store the skills, their prerequisites and the exercises that use them. The classroom application
reports each attempt. From those, the service scores a learner's skills, and recommends new material, a review
or a diagnostic exercise, with its reason. For a class, it reports who needs help, and plans a lesson in groups.
A teacher can also assign a class the day's exercise.

## Running it
Build the service, and start it with a name and a password for its first admin:

    stet build
    ADMIN_NAME=admin ADMIN_PASSWORD='a long password' tmp/main

In another shell, sign in, and define a command that sends your token with each request:

    TOKEN=$(curl -s 127.0.0.1:8080/login --json '{"name":"admin","password":"a long password"}' |
      sed 's/.*"token":"\([^"]*\)".*/\1/')
    api() { curl -s -w '\n' -H "Authorization: Bearer $TOKEN" "127.0.0.1:8080$@"; }

Store two skills, with an exercise for each. Then report that Ann failed at sorting, and ask what she should do:

    api /skills/loops -X PUT --json '{"title":"Loops"}'
    api /skills/sorting -X PUT --json '{"title":"Sorting","prerequisites":["loops"]}'
    api /exercises/count -X PUT --json '{"title":"Count to ten","skills":{"loops":40}}'
    api /exercises/bubble -X PUT --json '{"title":"Bubble sort","skills":{"sorting":40}}'
    api /learners/ann/attempts --json '{"exercise":"bubble","date":"2027-01-05","passed":false,"hints":1}'
    api '/learners/ann/next?date=2027-01-05'

The last reply recommends a diagnostic. It's one line, which is wrapped here:

    {"date":"2027-01-05","revision":4,"kind":"diagnostic","exercise":"count","skills":["loops"],
     "explanation":"Failing \"Bubble sort\" could come from a gap in Loops or Sorting.
     \"Count to ten\" tests Loops and not Sorting, so its result helps to tell them apart."}

Now put Ann in a class with Bo, who fails the exercise on loops three days running, and ask for its report:

    api /classes/red -X PUT --json '{"title":"Red","learners":["ann","bo"]}'
    for day in 03 04 05; do
      api /learners/bo/attempts --json '{"exercise":"count","date":"2027-01-'$day'","passed":false}'
    done
    api '/classes/red/report?date=2027-01-05'

The report shows what each of them should do next, and that Bo is stuck on loops:

    {"date":"2027-01-05","revision":4,"learners":{
      "ann":{"mastered":0,"last_attempt":"2027-01-05",
        "next":{"kind":"diagnostic","exercise":"count","skills":["loops"]},"stuck":[]},
      "bo":{"mastered":0,"last_attempt":"2027-01-05",
        "next":{"kind":"review","exercise":"count","skills":["loops"]},"stuck":["loops"]}},
     "gaps":[{"skill":"loops","struggling":["bo"],"stuck":["bo"]},
      {"skill":"sorting","struggling":["ann"],"stuck":[]}]}

In a real school, each skill needs at least two exercises, since one alone never gives mastery.

### Settings
The service listens on `HOST` (127.0.0.1) and `PORT` (8080), and keeps its data in `DATA` (data/). `TIME_ZONE`
(UTC) says which day is today. It takes a name from the IANA list, such as `Australia/Sydney`, and the service
doesn't start with an unknown one. The list is built in, so rebuild with a newer Stet if your zone's rules
change.

### Replacing an admin
If an admin has left, or their password is lost or stolen, restart with a name that no account has had:

    ADMIN_NAME=second ADMIN_PASSWORD='another long password' REMOVE_ADMIN=admin tmp/main

Before any request is answered, that adds `second` and then removes `admin`, whose password and tokens stop
working. The settings can be left in place. If `REMOVE_ADMIN` names the only admin, the service doesn't
start. The curriculum, the attempts and the accounts that the old admin made all stay, so after a theft,
look through `GET /accounts` and remove any that you don't know.

## Routes
The roles are `classroom`, `teacher` and `admin`, and each may do all that those before it may.

| Route | Role | Body or query |
|-|-|-|
| `POST /login` | anyone | `name`, `password`. It returns a bearer `token`, which lasts 30 days |
| `POST /logout`, `POST /password` | classroom | For the second, `password` and `new_password` |
| `POST /accounts` | admin | `name`, `password`, and a `role` of `teacher` or `classroom` |
| `GET /accounts`, `DELETE /accounts/:id` | admin | |
| `PUT /skills/:id` | teacher | `title`, `prerequisites` ([]), `mastery_score` (70), `mastery_exercises` (2), `half_life_days` (60), `hint_cost_percent` (25) |
| `DELETE /skills/:id` | teacher | Nothing may refer to it |
| `PUT /exercises/:id` | teacher | `title`, `skills` (1 to 100 points for each), `is_retired` (false) |
| `GET /curriculum` | classroom | `?revision=` |
| `POST /learners/:learner/attempts` | classroom | `exercise`, `date`, `passed`, `hints` (0) |
| `GET /learners/:learner/attempts` | classroom | `?limit=`, and `?from=` the last page's `next` |
| `DELETE /learners/:learner/attempts/:id`, `DELETE /learners/:learner` | teacher | |
| `GET /learners/:learner/skills`, `GET /learners/:learner/next` | classroom | `?date=` (today in `TIME_ZONE`), `?revision=` (the latest) |
| `PUT /classes/:id` | teacher | `title`, `learners` (0 to 100 different ids), `assignment` (none) with an `exercise` and a `date`. It replaces the whole class |
| `GET /classes`, `DELETE /classes/:id` | teacher | |
| `GET /classes/:id/report`, `GET /classes/:id/lesson` | teacher | `?date=` and `?revision=`, as above. For a lesson, `?groups=` from 1 to 10 (4) |
| `GET /healthz` | anyone | |

Defaults are in brackets. Each change to the curriculum returns its new `revision`. A write that repeats an
`idempotency-key` header is saved once. Attempts after `?date=` are left out of a reply. An id has up to 64
of a-z, 0-9, - and _. There can be 1,000 skills with 20 prerequisites each, 5,000 exercises with 10 skills
each, 20,000 attempts for each learner, and 1,000 classes.

An account holds up to 1,000 tokens at once, so a room's computers can share one. Past that, a sign-in still
works, and ends one other token, which then gets 401. That's the least recently used of the account's 32 oldest.

## Scores
1. **Each exercise counts once,** by the last day on which it was tried. It passed if any attempt that day
   did, with the most hints that any of them used. Under a revision in which an exercise is retired, every
   failed attempt at it is left out, as if it had never been sent. Its passes still count.
2. **A pass** gives each of its skills that skill's points, less `hint_cost_percent` for each hint, rounded down.
3. **A failure** costs the sum of its points. That's spread over its skills by their points, and over their
   direct prerequisites at half of that, each times its doubt: 110 less its credit, and at least 10. A skill
   that has had a pass without hints on that day or since takes none, unless it's the failed exercise's main
   skill. That's the one with the longest chain of prerequisites, and among those, with the most points.
4. **Credit and blame halve** every `half_life_days`, in straight lines, rounded to the nearest point.
5. **The score** is credit less blame, kept within 0 to 100. A skill is `mastered` if it reaches
   `mastery_score`, and at least `mastery_exercises` different exercises (two or more) still give credit.
   Otherwise it's `not_started`, `struggling` (it has blame), `faded` or `learning`.

## Recommendations
Only exercises whose prerequisites are all mastered, and that aren't retired, are considered. One that's
`assigned` to the learner's class for the date goes before all others (see Assignments, below). Without one,
the service chooses in this order:
1. A `diagnostic` comes first, if a failure has several likely gaps, and an exercise uses some of them and
   can't be blamed on them all.
2. Otherwise it's a `review` of the skill with the most blame, or of one that has faded.
3. Otherwise it's `new` material, for a skill that was begun before one that wasn't.
4. Otherwise it's a `review` that repeats an exercise for more credit.
5. Otherwise it's a `review` whose pass would only lift blame.
6. Otherwise it's a repeat that does little for a `struggling` skill, or `nothing`. A repeat does little, and
   waits until here, if the exercise's last result is a pass, and another would lift none of the skill's blame
   and add less than a quarter of the exercise's points for it.

An exercise that was already tried that day comes after all others that add credit, apart from those in 6.

## Classes
A learner may be in several classes, and needn't have attempts. Deleting a learner takes them out of every
class, and deleting a class keeps its learners' attempts. Classes make no revision and change no score. Once
one has been saved, a build from before classes won't start on the data.

The report and the lesson cover the class's present learners, whatever the date. They leave out the attempts
that scores leave out, and save nothing. Lists are in the order of their ids, apart from gaps and groups.

**The report** gives each learner's count of `mastered` skills, the date of their `last_attempt`, their `next`
recommendation, and the skills that they're `stuck` on.
- They're stuck on a `struggling` skill after three failures at exercises that use it, in the 14 days that end
  with the date. A failure is one day's result at one exercise, as scores take it, and a later pass of that
  exercise cancels it. Retired exercises don't count.
- A pass whose hints cost 100% or more of the skill's points counts as a failure, and cancels none. With one
  of those among the failures, the skill needn't be `struggling`, so long as it isn't mastered.
- `gaps` has each skill that anyone is `struggling` with or `stuck` on. The one with the most stuck comes first,
  then the most struggling, then the first by id.

**The lesson** has `groups`, each with an `exercise` and its `learners`, and lists the rest as `unplaced`.
1. A learner's recommended exercise suits them. If it's `new` or a `review`, so does any other that uses the
   skill that it names, isn't retired, has its prerequisites mastered, and was either never tried or last
   failed before the date.
2. Each group in turn takes the exercise that suits the most of those who aren't yet placed, and all whom it
   suits. A tie goes to the one that's recommended to the most of them, and then to the first by id.

**How long they take** depends mostly on how many exercises were failed, and how many skills each could be
blamed on. These times are from `stet build`, and vary with the machine's load. Each exercise has ten skills,
and each skill up to 20 prerequisites. Except in the chain, everyone has failed every exercise. A usual
curriculum takes a fraction of them.

| 100 learners, with | A report or a lesson takes |
|-|-|
| 2,000 attempts each, 200 skills and 1,000 exercises | 0.7 to 3 s |
| 200 passes each, which master a chain of 1,000 skills, in any order of ids or prerequisites | Under 1 s |
| The limits: 20,000 attempts each, 1,000 skills and 5,000 exercises | 7 to 28 s. It needs about 160 MB, and the report is up to 27 MB |

Other requests are served meanwhile. One that hasn't finished in 30 s gets 504, as happens when many of the
largest are asked for at once. If too many long ones are under way, the next gets 429. Ask again later.

### Assignments
A class can have one `assignment`, such as `{"exercise":"count","date":"2027-01-06"}`, whose date may be in the
future. An unknown exercise gets 400. A PUT without it, or with null, removes it, and replies only show it for
a class that has one. It makes no revision. Once one has been saved, a build from before assignments won't
start on the data.

On that date, the class's learners are recommended that exercise, even if they've passed it before. The `kind`
is `assigned`, `skills` has the exercise's skills in the order of their ids, and the explanation is as in
`A teacher assigned "Count to ten" to Red.` It doesn't apply:
- to a learner who has an attempt at it on that date, passed or failed
- to a learner who hasn't mastered all of its prerequisites, however far down
- under a revision in which it's retired or missing.

If several classes' assignments apply to a learner, the first class by id wins. If none does, they get their
usual recommendation. Reports and lessons follow each learner's recommendation, whichever class assigned it,
so a report shows who is getting the assignment. In a lesson, it's the only exercise that suits its learner.

**A class's report for the date of its own assignment has `not_ready`,** as in `{"ann":["loops"],"di":["loops"]}`.
For each learner who hasn't mastered all of the exercise's prerequisites, however far down, it lists the ones
that they lack. It's `{}` if everyone is ready. It's left out for any other date, and under a revision in which
the exercise is retired or missing.

**Like its class, an assignment has no history.** Changing or deleting either can change what's recommended
for the assignment's date, even a past one, and even with `?revision=`.

## Limits to know about
- **A PUT replaces the whole skill, exercise or class,** so what's left out goes back to its default. Sending a
  skill with only a new title drops its prerequisites, and sending a retired exercise without `is_retired` brings
  it back. Saving an old copy of a class brings back a learner who was deleted since. A class has one assignment,
  so assigning tomorrow's exercise ends today's.
- **Blame moves as results arrive,** so a pass for one skill can end another's mastery. If loops took most of the
  blame for failures at sorting, a pass at loops moves it all to sorting. The recommendation doesn't warn of that.
- **A skill needs exercises that don't also use a skill that builds on it.** An exercise that uses both loops and
  sorting is locked until loops is mastered. If loops has no others, they're still accepted, but the learner is
  recommended none of them, and ends up with `nothing`.
- **Among many equal prerequisites, rounding by id can decide which are likely gaps.** After a failure at a skill
  with three equally mastered prerequisites, a diagnostic names all three. With five it may name only the first
  by id, and with six there may be no diagnostic.
- **A data file that's cut short after a kill is taken for a torn write.** The service starts with what's left,
  and only logs that it removed the unfinished end. After a clean stop, it refuses to start on such a file.

## What's proved and what's tested
What's proved holds for every input, and `stet prove --thorough` checks it. What's only tested has been tried on
chosen and generated cases, by `stet test --thorough --scripts`. Many of those tests compare the service with
slow models, which are written from this page. NOTES.md lists the rules that must always hold.

### The three main rules
These are proved of the replies, for any saved data.
1. **Repeating one exercise never establishes mastery.** `/skills` only shows a skill as mastered if that learner
   has saved passes of two different exercises that use it, on or before the date.
2. **Nothing is recommended before its prerequisites are mastered.** An exercise is only recommended, or given in
   a lesson, if `/skills` shows every prerequisite of its skills as mastered, however far down, for the same
   learner, date and revision. That goes for an assigned one too.
3. **Replaying the same attempts gives the same scores.** Asking `/skills` or `/next` again for the same date and
   revision gives the same reply, so long as the learner's attempts up to that date are the same. Their order,
   duplicates, later attempts, other learners and later changes to the rules make no difference. Nor do failures
   at exercises that are retired in that revision. `/next` also needs the learner's assignments for that date to
   be the same, from the same classes with the same titles. The same goes for a report and a lesson, if the class
   is the same too.

It's also proved that those four routes give the date and the revision that were asked for, and refuse only a
revision or a class that doesn't exist.

### Scores
It's proved that a failure's shares of blame add up to the exercise's points, go only to its skills and their
direct prerequisites, and are never more after fading. A skill only has blame if the learner failed an exercise
that uses it or directly builds on it.

Adding up a skill's shares is only tested, and so is showing that sum in a reply. So are the scores' values and
the statuses. That includes whether a mastered skill meets the teachers' `mastery_score` and `mastery_exercises`,
and that passes of retired exercises and failures at the others do count.

### Recommendations
These are proved of the code that chooses, for every curriculum and history:
- A diagnostic names just the likely gaps of one failed exercise. It uses those that it's said to test, at least
  one, and none of the rest. At least one of the rest couldn't be blamed for failing it.
- New material or a review uses the skill that it names, which isn't mastered. It's never called a review if it
  uses a skill that hasn't been started.
- No retired exercise is recommended, even if it's assigned.
- The answer is never `nothing` while an exercise that's unlocked, untried and not retired uses a skill that
  isn't mastered.

These are only tested:
- The exercise that's chosen, its kind and the skills that the reply names agree with the model. So do the shares
  of blame that are large enough to make a likely gap.
- The explanations have the right words, and a diagnostic's result does narrow the gaps down.
- The answer is only `nothing` when no pass would add credit or lift blame, apart from rounding.
- A repeat that does little for a struggling skill waits for other work, and still comes before `nothing`.
- A learner can recover from any failures in a day, with or without assignments, if each skill has enough
  exercises of its own that aren't retired.

### Reports, lessons and assignments
These are proved, for any saved data:
- A report has just the class's learners. Each one's `next` is what their `/next` gives, and `mastered` counts
  the skills that their `/skills` shows as mastered.
- A gap lists as `struggling` exactly the learners whose `/skills` says so, and as `stuck` exactly those whose
  own `stuck` has it. Nobody is stuck on a skill that their `/skills` shows as mastered.
- The daily results that are gathered for `stuck` come from just the 14 days that end with the date, without the
  attempts at retired exercises. All the rest of those days' attempts count toward them.
- A lesson has each learner of the class exactly once, and nobody else. It has no empty group, and no more groups
  than were wanted.
- A class and its assignment make no difference to anyone's `/skills`. They only affect `/next` for the class's
  own learners, on the assignment's date. An exercise is only called `assigned` if one of the learner's classes
  has it for that date.
- A report has `not_ready` just if the class's assignment is for its date, and isn't retired or missing. It gives
  each learner exactly the prerequisites, however far down, that their `/skills` shows as unmastered, and leaves
  out those who lack none. Anyone else who hasn't tried the assignment that day is recommended an assigned
  exercise. That last part rests on the curriculum having no cycle or missing skill, as is proved below.

Working out who is stuck from the daily results is only tested. So are `last_attempt`, and the order of the gaps
and of `not_ready`. Who is placed where in a lesson is only tested, and that includes keeping retired exercises
out of it. So are when an assignment stops, and which class's wins.

### Saved data
These are proved for every route:
- Only a teacher or an admin changes the curriculum or a class, or removes an attempt. No revision or attempt is
  rewritten. These rules are checked on every write too.
- The curriculum never has a cycle, or refers to a missing skill. Each edit is checked for those, and the check
  is proved to refuse exactly the edits that would cause one.
- The latest curriculum is what its edits replay to, and a revision always reads back as it first did.

It's also proved that `POST /learners/:learner/attempts` saves an attempt as it was sent, and that its own checks
refuse only an unknown exercise or a future date. The limits on the numbers of skills, exercises, attempts and
classes aren't proved, but are checked on every write.

These are only tested:
- An acknowledged attempt survives crashes and disk faults, with all of its fields. Its date is refused only if
  it hasn't begun anywhere.
- A class is saved as it was sent, and saving or deleting one leaves attempts and other classes alone.
- Classes and assignments survive a restart. Even among crashes and disk faults, a deleted learner leaves all of
  their classes, and learners get the assignment that their class shows.
- Requests that race keep the rules. The server's replies agree with the models for several learners, dates and
  revisions, between edits, removals and crashes.

### Accounts and settings
Each removal of an admin checks that another is left. All of the following is only tested:
- Signing in works, each route admits just its roles, and the right accounts count as teachers.
- A token works for its 30 days while others sign in, and the right one ends past the limit.
- A removed admin can do nothing more, after generated series of starts, and among crashes and disk faults.
- Today is the date in the school's time zone, and an unknown zone stops the start.

### Size and speed
Nothing is proved about speed. One test counts the steps for a chain of 1,000 skills in any order, and limits them.
Three scripts run the built service and check its answers. They print their times, and don't check those.
- test/largest.stet has the largest curriculum and history, at which a recommendation takes about 0.1 s. It has
  1,000 classes, each with an assignment for the same day, but only two learners with attempts.
- test/busy_class.stet has a class of 100 with 2,000 attempts each.
- test/long_chain.stet has a class of 100 on a chain of 1,000 skills.

A class of 100 at the limits was run by hand, with one assignment.

### Where the proofs stop
The proofs take the store's word for its tables, and cover the calls that return, so they don't rule out a panic
or a request that runs out of time. Those about replies and saving an attempt are of the function that each route
calls, so reading the request and writing the JSON are only tested. Those about the curriculum and about asking
again start from an empty server. Nothing checks for data that was changed by other means.
