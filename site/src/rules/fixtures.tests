// Small values for the tests to share.
import ./bank { Bank, Share }
import ./option_set { OptionSet }
import ./paper { Paper }
import ./question { Question, id_for }
import ./sitting { Act, Sitting }

// The options that have these letters, as in "AC".
pub fn set_of(letters: Str) -> OptionSet {
  OptionSet.of(letters.bytes.map(byte => Int(byte - 'A'))) else panic("each letter is there once")
}

// Its right answer is A, and its id is its prompt.
pub fn question_on(topic: Str, prompt: Str) -> Question {
  Question { id: prompt, topic, prompt, options: ["yes", "no", "maybe"], answer: set_of("A") }
}

// Each topic comes with its share and its number of questions, which are named "Law 1" and so on.
pub fn bank_of(topics: [(Str, Share, Int)]) -> Bank {
  var made = Bank()
  for (topic, share, count) in topics {
    made.set_share(topic, share)
    for number in 1..=count { made.add(question_on(topic, "{topic} {number}")) }
  }

  made
}

// A paper on Law that allows a minute for each question.
pub fn paper_of(length: Int) -> Paper {
  questions = List.filled_by(length, i => question_on("Law", "Law {i + 1}"))
  Paper { questions, limit: length * 60_000 }
}

// Each step gives its second, its question's position and what she did.
pub fn sat(paper: Paper, steps: [(Int, Int, Act)], end_second: Int) -> Sitting {
  var made = Sitting(1, paper, Moment.epoch())
  for (second, position, act) in steps { made.record(position, act, second * 1000) }
  made.finish(end_second * 1000)
  made
}

// On ten questions, she flags each odd one after ten seconds and moves on, and gets each even one
// right after `seconds`. The steps end with her still on question 10.
pub fn skipping_steps(seconds: Int) -> List<(Int, Int, Act)> {
  var steps = List<(Int, Int, Act)>()
  for pair in 0..5 {
    (start, odd, even) = (pair * (10 + seconds), 2 * pair, 2 * pair + 1)
    steps.extend([(start, odd, :open), (start + 10, odd, :flag)])
    steps.extend([(start + 10, even, :open), (start + 10 + seconds, even, :choose(0))])
  }

  steps
}

// She gives each even question 1:48, and is back on question 1 from 9:50 until the bell.
pub fn skipped_until_bell() -> Sitting {
  sat(paper_of(10), skipping_steps(108) + [(590, 0, Act.open)], 600)
}

// Its right options are A and C, and less than 12.45 seconds on it is hurried.
pub fn ports(number: Int) -> Question {
  prompt = "Which ports are encrypted{number} (Choose two.)"
  Question {
    id: prompt,
    topic: "Web",
    prompt,
    options: ["22", "25", "443", "80"],
    answer: set_of("AC"),
  }
}

pub fn ports_paper() -> Paper {
  Paper { questions: List.filled_by(10, ports), limit: 600_000 }
}

// A question as an earlier version may have saved it, whose right option is the second.
pub fn as_saved(topic: Text, prompt: Text, last_option: Text, explanation: Text) -> Question {
  options: List<Text> = ["80", last_option]
  Question { id: id_for(prompt, options), topic, prompt, options, answer: set_of("B"), explanation }
}
