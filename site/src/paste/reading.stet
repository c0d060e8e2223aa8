// All that was found in some pasted text.
import ../rules/bank { Bank }
import ../rules/question { Question }
import ./draft { Draft, Problem }
import ./shares { TopicShare }

pub data Reading {
  questions: List<Question> = [],
  shares: List<TopicShare> = [],
  problems: List<Problem> = [],
}

pub fn Reading.take_in(edit self, draft: Draft) {
  // A draft is never dropped in silence.
  claim @questions.size + @problems.size == old @questions.size + old @problems.size + 1

  question = draft.question() catch fault {
    @problems.push(Problem {
      line: draft.line,
      excerpt: draft.prompt.trim().first_chars(60),
      fault,
    })

    return
  }

  @questions.push(question)
}

pub fn Reading.add_to(self, edit bank: Bank) {
  // A paste takes no question out of the bank, and all of its own go in.
  claim every id, _ in old bank.questions { bank.questions.has(id) }
  claim every question in @questions { bank.questions.has(question.id) }

  for entry in @shares { bank.set_share(entry.topic, entry.share) }
  for question in @questions { bank.add(question) }
  bank.drop_unused_topics()
}
