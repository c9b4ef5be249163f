// What a learner's attempts say about each exercise.
import time { Date }
import ./curriculum { Id }

pub type Hints = Int where 0 <= it <= 1_000

pub data Attempt { exercise: Id, date: Date, passed: Bool, hints: Hints }
