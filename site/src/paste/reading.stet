// All that was found in some pasted text.
import ../rules/bank { Bank, HeadingMatches }
import ../rules/question { Question }
import ./draft { Draft, Fault, Problem }
import ./earlier
import ./shares { TopicShare }

// `questions` has every copy of one that was pasted more than once.
pub data Reading {
  questions: List<Question> = [],
  shares: List<TopicShare> = [],
  problems: List<Problem> = [],
  matches: HeadingMatches = HeadingMatches(),
}

pub fn Reading.take_in(edit self, draft: Draft) {
  // A draft is never dropped in silence.
  claim @questions.size + @problems.size == old @questions.size + old @problems.size + 1

  question = draft.question() catch fault { return @report(draft.line, draft.prompt, fault) }
  @questions.push(question)
}

pub fn Reading.report(edit self, line: Size, text: Str, fault: Fault) {
  @problems.push(Problem { line, excerpt: text.trim().first_chars(60), fault })
}

// Puts the bank's topics in place of the headings that stand for them.
pub fn Reading.use_topics_of(edit self, bank: Bank) {
  named = Set.of(@questions.map(question => question.topic)).keys()
  @matches = bank.match_headings(@shares.map(entry => entry.topic), named)
  for edit entry in @shares { entry.topic = @matches.topic_for(entry.topic) else continue }
  for edit it in @questions { it.topic = @matches.topic_for(it.topic) else continue }
}

// Each question once, as the bank will get it: its last copy, in the last topic that it was given.
pub fn Reading.distinct(self) -> List<Question> {
  claim result.all_distinct(question => question.id)
  claim every id: Text {
    result.any(it => it.id == id) == @questions.any(it => it.id == id)
  }

  var kept = Map<Text, Question>()
  for at, question in @questions {
    invariant every id, it in kept { it.id == id }
    invariant every id: Text { kept.has(id) == @questions[..at].any(it => it.id == id) }

    earlier_topic = kept.get(question.id)?.topic else ""
    topic = if question.topic.is_empty() { earlier_topic } else { question.topic }
    kept[question.id] = Question { ..question, topic }
  }

  kept.values()
}

// Those whose copies have different right answers.
pub fn Reading.disputed(self) -> List<Question> {
  copies = @questions.group_by(question => question.id)
  @distinct().filter(kept => copies[kept.id].any(other => not kept.agrees_with(other)))
}

pub fn Reading.add_to(self, edit bank: Bank) {
  // A paste takes no question out of the bank, and all of its own go in.
  claim every id, _ in old bank.questions { bank.questions.has(id) }
  claim every question in @questions {
    bank.questions.has(earlier.stale_ids(old bank).get(question.id) else question.id)
  }

  claim identical(bank.pins, old bank.pins)

  stale = earlier.stale_ids(bank)
  bank.remember(@matches)
  for entry in @shares { bank.set_share(entry.topic, entry.share) }
  for question in @questions {
    bank.add(Question { ..copy question, id: stale.get(question.id) else question.id })
  }

  bank.drop_unused_topics()
}
