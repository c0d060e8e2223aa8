// The question bank: every question that has been pasted in, which of them she has pinned, and the
// exam's share for each topic.
import json { Json }
import unicode
import ./question { Question }

part topic_names

const default_topic = "General"

// A percentage of the exam.
pub type Percent = Decimal(2)
pub type Share = Percent where 0 <= it <= 100, "A share is from 0 to 100."

// For a topic with no number, `headings` has the key of the numbered heading that found it, so that
// a heading with another number doesn't find it too.
pub type Bank {
  pub readonly shares: Map<Text, Share> = Map(),
  pub readonly questions: Map<Text, Question> = Map(),
  pub readonly pins: Set<Text> = Set(),
  pub readonly headings: Map<Text, Text> = Map(),
}
  // Each question is kept under its own id, so none is here twice.
  claim every id, question in @questions { question.id == id }
  // A pin goes with its question, so one that's removed and pasted back isn't pinned.
  claim every id in @pins { @questions.has(id) }

pub Bank is Json { is_saved = true }

pub fn Bank.new() -> Bank { Bank {} }

// A question that's already here is replaced, which is how its answer or its topic is corrected.
pub fn Bank.add(edit self, question: Question) {
  claim @questions.get(question.id)
    == Question { ..question, topic: (old self).topic_for(question) }
  claim every id: Text {
    id == question.id or @questions.get(id) == (old @questions).get(id)
  }

  claim every name, share in old @shares { @shares.get(name) == share }
  claim identical(@pins, old @pins)

  // A correction that names no topic never moves a question, which could take it off the exam.
  claim if question.topic.is_empty() and (old @questions).get(question.id) is some(known) {
    @questions[question.id].topic == known.topic
  }

  topic = @topic_for(question)
  if not @shares.has(topic) { @shares[topic] = 0 }
  @questions[question.id] = Question { ..question, topic }
}

// Where a pasted question goes. Its topic is empty if the paste gave it none.
pub fn Bank.topic_for(self, question: Question) -> Text {
  claim question.topic.is_empty() or result == @spelling_of(question.topic)

  if not question.topic.is_empty() { return @spelling_of(question.topic) }
  @questions.get(question.id)?.topic else @spelling_of(default_topic)
}

pub fn Bank.remove(edit self, ids: Set<Text>) {
  claim every id: Text {
    @questions.get(id) == if ids.has(id) { none } else { (old @questions).get(id) }
  }

  claim identical(@shares, old @shares)
  claim every id: Text { @pins.has(id) == ((old @pins).has(id) and not ids.has(id)) }

  @questions.retain((id, _) => not ids.has(id))
  @pins.retain(id => not ids.has(id))
}

// Does nothing if there's no such question, which another tab may just have removed.
pub fn Bank.pin(edit self, id: Text) {
  claim identical(self, Bank { ..old self, pins: @pins })
  claim every other: Text {
    @pins.has(other) == ((old @pins).has(other) or (other == id and @questions.has(id)))
  }

  if @questions.has(id) { @pins.add(id) }
}

pub fn Bank.unpin(edit self, ids: Set<Text>) {
  claim identical(self, Bank { ..old self, pins: @pins })
  claim every id: Text { @pins.has(id) == ((old @pins).has(id) and not ids.has(id)) }

  @pins.retain(id => not ids.has(id))
}

pub fn Bank.set_share(edit self, topic: Str, share: Share) {
  spec name = (old self).spelling_of(topic)
  claim @shares.get(name) == share and identical(@questions, old @questions)
  claim identical(@pins, old @pins)
  claim every other: Text {
    other == name or @shares.get(other) == (old @shares).get(other)
  }

  @shares[@spelling_of(topic)] = share
}

// Forgets the topics that have neither a share nor a question.
pub fn Bank.drop_unused_topics(edit self) {
  claim identical(@questions, old @questions) and identical(@pins, old @pins)
  claim every topic, share in old @shares { share == 0 or @shares.get(topic) == share }

  used = Set.of(@questions.map((_, question) => question.topic))
  @shares.retain((topic, share) => share > 0 or used.has(topic))
  @headings.retain((topic, _) => @shares.has(topic))
}

pub fn Bank.examined_topics(self) -> List<Text> {
  claim result.all_distinct(topic => topic)
  claim every topic in result { @shares.has(topic) and @shares[topic] > 0 }
  claim every topic, share in @shares { share == 0 or result.has(topic) }

  @shares.keys().filter(topic => @shares[topic] > 0)
}

pub fn Bank.questions_in(self, topic: Str) -> List<Question> {
  claim result.all_distinct(question => question.id)
  claim every question in result {
    question.topic == topic and @questions.get(question.id) == question
  }

  claim every _, question in @questions { question.topic != topic or result.has(question) }

  @questions.values().filter(question => question.topic == topic)
}

pub fn Bank.count_in(self, topic: Str) -> Int {
  claim result == @questions.values().count(question => question.topic == topic)

  @questions_in(topic).size
}

pub fn Bank.pinned_in(self, topic: Str) -> Int {
  claim result == @questions.values().count(it => it.topic == topic and @pins.has(it.id))

  @questions.values().count(question => question.topic == topic and @pins.has(question.id))
}

pub fn Bank.total_share(self) -> Percent {
  Percent.units(@shares.values().sum(share => share.units))
}
