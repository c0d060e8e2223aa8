// A paper that's ready to sit. It has its own copy of each question, so a change to the bank can't
// alter a paper that's under way or a report that's been written.
import json { Json }
import ./question { Question }
import ./timer { Millis }

// What happened at this point of her last paper, with how late she was.
pub type Cause = halfway | slowed | fell_behind(Millis) | furthest_behind(Millis)

// At an even pace, taking them in order, she would begin this `question` at `due`.
pub data Checkpoint { key question: Int, due: Millis, cause: Cause }

// How many questions she should have done by then, in whatever order.
pub fn Checkpoint.count(self) -> Int { @question - 1 }

pub data Paper { questions: List<Question>, limit: Millis, checkpoints: List<Checkpoint> = [] }
  where questions.size >= 1 and limit > 0

pub Paper is Json

// The time that so many questions take, if every question gets the same.
pub fn Paper.time_for(self, questions: Int) -> Millis { @limit * questions / @questions.size }
