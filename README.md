# Next Coding Exercise
An HTTP service for a coding school. Teachers store skills and exercises, and the classroom application
reports attempts. The service scores each learner's skills, and recommends new material, a review or a
diagnostic exercise, with its reason.

## Running it
    stet build
    ADMIN_NAME=admin ADMIN_PASSWORD='a long password' tmp/main

It listens on `HOST` (127.0.0.1) and `PORT` (8080), and keeps its data in `DATA` (data/). `TIME_ZONE` (UTC)
says which day is today. It takes a name from the IANA list, such as `Australia/Sydney`, and the service
doesn't start with an unknown one. The list is built in, so rebuild with a newer Stet if your zone's rules
change. In another shell:

    TOKEN=$(curl -s 127.0.0.1:8080/login --json '{"name":"admin","password":"a long password"}' |
      sed 's/.*"token":"\([^"]*\)".*/\1/')
    api() { curl -s -w '\n' -H "Authorization: Bearer $TOKEN" "127.0.0.1:8080$@"; }

    api /skills/loops -X PUT --json '{"title":"Loops"}'
    api /skills/sorting -X PUT --json '{"title":"Sorting","prerequisites":["loops"]}'
    api /exercises/count -X PUT --json '{"title":"Count to ten","skills":{"loops":40}}'
    api /exercises/bubble -X PUT --json '{"title":"Bubble sort","skills":{"sorting":40}}'
    api /learners/ann/attempts --json '{"exercise":"bubble","date":"2027-01-05","passed":false,"hints":1}'
    api '/learners/ann/skills?date=2027-01-05'
    api '/learners/ann/next?date=2027-01-05'

The last one answers:

    {"date":"2027-01-05","revision":4,"kind":"diagnostic","exercise":"count","skills":["loops"],
     "explanation":"Failing \"Bubble sort\" could come from a gap in Loops or Sorting. \"Count to ten\"
     tests Loops and not Sorting, so its result helps to tell them apart."}

### Replacing an admin
If an admin has left, or their password is lost or stolen, restart with a name that no account has had:

    ADMIN_NAME=second ADMIN_PASSWORD='another long password' REMOVE_ADMIN=admin tmp/main

Before any request is answered, that adds `second` and then removes `admin`, whose password and tokens stop
working. The settings can be left in place. If `REMOVE_ADMIN` names the only admin, the service doesn't
start. The curriculum, the attempts and the accounts that the old admin made all stay, so after a theft,
look through `GET /accounts` and remove any that you don't know.

## Routes
The roles are `classroom`, `teacher` and `admin`, and each may do all that those before it may.

| Route | Role | Body or query |
|-|-|-|
| `POST /login` | anyone | `name`, `password`. It returns a bearer `token`, which lasts 30 days |
| `POST /logout`, `POST /password` | classroom | For the second, `password` and `new_password` |
| `POST /accounts` | admin | `name`, `password`, and a `role` of `teacher` or `classroom` |
| `GET /accounts`, `DELETE /accounts/:id` | admin | |
| `PUT /skills/:id` | teacher | `title`, `prerequisites` ([]), `mastery_score` (70), `mastery_exercises` (2), `half_life_days` (60), `hint_cost_percent` (25) |
| `DELETE /skills/:id` | teacher | Nothing may refer to it |
| `PUT /exercises/:id` | teacher | `title`, `skills` (1 to 100 points for each), `is_retired` (false) |
| `GET /curriculum` | classroom | `?revision=` |
| `POST /learners/:learner/attempts` | classroom | `exercise`, `date`, `passed`, `hints` (0) |
| `GET /learners/:learner/attempts` | classroom | `?limit=`, and `?from=` the last page's `next` |
| `DELETE /learners/:learner/attempts/:id`, `DELETE /learners/:learner` | teacher | |
| `GET /learners/:learner/skills`, `GET /learners/:learner/next` | classroom | `?date=` (today in `TIME_ZONE`), `?revision=` (the latest) |
| `GET /healthz` | anyone | |

Defaults are in brackets. Each change to the curriculum returns its new `revision`. A write that repeats an
`idempotency-key` header is saved once. Attempts after `?date=` are left out of a reply. An id has up to 64
of a-z, 0-9, - and _. There can be 1,000 skills with 20 prerequisites each, 5,000 exercises with 10 skills
each, and 20,000 attempts for each learner.

## Scores
1. **Each exercise counts once,** by the last day on which it was tried. It passed if any attempt that day
   did, with the most hints that any of them used. Under a revision in which an exercise is retired, every
   failed attempt at it is left out, as if it had never been sent. Its passes still count.
2. **A pass** gives each of its skills that skill's points, less `hint_cost_percent` for each hint, rounded down.
3. **A failure** costs the sum of its points. That's spread over its skills by their points, and over their
   direct prerequisites at half of that, each times its doubt: 110 less its credit, and at least 10. A skill
   that has had a pass without hints on that day or since takes none, unless it's the failed exercise's main
   skill. That's the one with the longest chain of prerequisites, and among those, with the most points.
4. **Credit and blame halve** every `half_life_days`, in straight lines, rounded to the nearest point.
5. **The score** is credit less blame, kept within 0 to 100. A skill is `mastered` if it reaches
   `mastery_score`, and at least `mastery_exercises` different exercises (two or more) still give credit.
   Otherwise it's `not_started`, `struggling` (it has blame), `faded` or `learning`.

## Recommendations
Only exercises whose prerequisites are all mastered are considered.
1. A `diagnostic` comes first, if a failure has several likely gaps, and an exercise uses some of them and
   can't be blamed on them all.
2. Otherwise it's a `review` of the skill with the most blame, or of one that has faded.
3. Otherwise it's `new` material, for a skill that was begun before one that wasn't.
4. Otherwise it's a `review` that repeats an exercise for more credit.
5. Otherwise it's a `review` whose pass would only lift blame, or `nothing`.

An exercise that was already tried that day comes after all others that add credit.

## What's proved and what's tested
**Proved of the replies** of `/skills` and `/next`, for any saved data:
- A skill is only shown as mastered if that learner has saved passes of two different exercises that use
  it, on or before the date.
- An exercise is only recommended if `/skills`, for the same learner, date and revision, shows every
  prerequisite of its skills as mastered, however far down.
- Asking either again for the same date and revision gives the same reply, so long as the learner's
  attempts up to that date are the same. Their order, duplicates, later attempts, other learners and later
  changes to the rules make no difference. Nor do failures at exercises that are retired in that revision.
- Both give the date and revision that were asked for, and refuse only a revision that doesn't exist.

**Proved of the scoring and recommending code,** for every curriculum and history:
- A failure's shares of blame add up to the exercise's points, go only to its skills and their direct
  prerequisites, and are never more after fading. A skill only has blame if the learner failed an exercise
  that uses it or directly builds on it. Adding up a skill's shares is only tested.
- A diagnostic names just the likely gaps of one failed exercise. It uses those that it's said to test, at
  least one, and none of the rest, and at least one of the rest couldn't be blamed for failing it. Which
  shares of blame are large enough to count is only tested.
- Any other recommended exercise uses the skill that it names, which isn't mastered. It's never called a
  review if it uses a skill that hasn't been started. No retired exercise is recommended.
- The answer is never `nothing` while an exercise that's unlocked, untried and not retired uses a skill
  that isn't mastered.

**Proved of the saved data,** for every route:
- Only a teacher or an admin changes the curriculum or removes an attempt. No revision or attempt is
  rewritten. These are checked on every write too.
- The curriculum never has a cycle, or refers to a missing skill. Each edit is checked for those, and the
  check is proved to refuse exactly the edits that would cause one.
- The latest curriculum is what its edits replay to, and a revision always reads back as it first did.

It's also proved that `POST /learners/:learner/attempts` saves an attempt as it was sent, and that its own
checks refuse only an unknown exercise or a future date.

**Where the proofs stop.** They take the store's word for its tables, and cover the calls that return, so
they don't rule out a panic or a request that runs out of time. Those about replies and saving an attempt
are of the function that each route calls, so reading the request and writing the JSON are only tested.
The proofs about the curriculum and about asking again start from an empty server. Nothing checks for data
that was changed by other means.

**Checked on every write, and not proved:** the limits on the numbers of skills, exercises and attempts.
Each removal of an admin checks that another is left.

**Only tested:**
- The scores' values, the statuses, and which exercise is chosen and its kind, against slow models on
  generated schools. That includes whether a mastered skill meets the teachers' `mastery_score` and
  `mastery_exercises`, and that passes of retired exercises and failures at the others do count.
- That `nothing` is only the answer when no pass would add credit or lift blame, apart from rounding.
- That a learner can recover from any failures in a day, if each skill has enough exercises of its own that
  aren't retired.
- The server's replies against those models, for several learners, dates and revisions, between edits,
  removals and crashes.
- The explanations' words, and that a diagnostic's result does narrow the gaps down.
- Which date is today in the school's time zone, and that an unknown zone stops the start.
- Signing in, who may call each route, and requests that race.
- That a removed admin can do nothing more, after drawn series of starts, and among crashes and disk faults.
- That an acknowledged attempt survives crashes and disk faults, with all of its fields.
- The largest sizes, in test/largest.stet, at which a recommendation takes about a second.
