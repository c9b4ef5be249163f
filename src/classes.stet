// A class is a list of learners that a teacher keeps, and may assign an exercise to. It has no part
// in anyone's scores.
import json { Json }
import time { Date }
import ./curriculum { Id, Title }

pub type Learners = List<Id> where it.size <= 100 and Set.of(it).size == it.size

// The exercise that a teacher has chosen for a class, for one day.
pub data Assignment is Json { exercise: Id, date: Date }

// The learners are saved in the order of their ids.
pub data Class { title: Title, learners: Learners, assignment: Assignment? = none }

// An assignment as one of the class's learners gets it, on its date.
pub data Assigned { exercise: Id, class_title: Title }

pub fn Class.assigned_to(self, learner: Id, date: Date) -> Assigned? {
  assignment = try @assignment
  if assignment.date != date or not @learners.has(learner) { return none }
  Assigned { exercise: assignment.exercise, class_title: @title }
}

pub fn Class.without(self, learner: Id) -> Class {
  Class { ..self, learners: all_but(@learners, learner) }
}

// The claim spares the caller from checking again that the learners are all different.
fn all_but(learners: Learners, learner: Id) -> List<Id> {
  claim result.size <= 100 and Set.of(result).size == result.size

  learners.filter(other => other != learner)
}
