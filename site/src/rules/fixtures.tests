// Small values for the tests to share.
import ./bank { Bank, Share }
import ./paper { Paper }
import ./question { Question }
import ./sitting { Act, Sitting }

// Its right answer is A, and its id is its prompt.
pub fn question_on(topic: Str, prompt: Str) -> Question {
  Question { id: prompt, topic, prompt, options: ["yes", "no", "maybe"], answer: 0 }
}

// Each topic comes with its share and its number of questions, which are named "Law 1" and so on.
pub fn bank_of(topics: [(Str, Share, Int)]) -> Bank {
  var made = Bank()
  for (topic, share, count) in topics {
    made.set_share(topic, share)
    for number in 1..=count { made.add(question_on(topic, "{topic} {number}")) }
  }

  made
}

// A paper on Law that allows a minute for each question.
pub fn paper_of(length: Int) -> Paper {
  questions = List.filled_by(length, i => question_on("Law", "Law {i + 1}"))
  Paper { questions, limit: length * 60_000 }
}

// Each step gives its second, its question's position and what she did.
pub fn sat(paper: Paper, steps: [(Int, Int, Act)], end_second: Int) -> Sitting {
  var made = Sitting(1, paper, Moment.epoch())
  for (second, position, act) in steps { made.record(position, act, second * 1000) }
  made.finish(end_second * 1000)
  made
}
