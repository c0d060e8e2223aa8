// Small values for the tests to share.
import ./bank { Bank, Share }
import ./question { Question }

// Its right answer is A, and its id is its prompt.
pub fn question_on(topic: Str, prompt: Str) -> Question {
  Question { id: prompt, topic, prompt, options: ["yes", "no", "maybe"], answer: 0 }
}

// Each topic comes with its share and its number of questions, which are named "Law 1" and so on.
pub fn bank_of(topics: [(Str, Share, Int)]) -> Bank {
  var made = Bank()
  for (topic, share, count) in topics {
    made.set_share(topic, share)
    for number in 1..=count { made.add(question_on(topic, "{topic} {number}")) }
  }

  made
}
