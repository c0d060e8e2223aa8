// Puts the next paper together.
import random { Rng }
import ./bank { Bank }
import ./knowledge { Knowledge, Need }
import ./plan { Allotment, allot }
import ./question { Question }

part proofs/assemble

// The order in which a topic is filled, written out so that reordering `Need` can't change it.
spec fn turn_of(need: Need) -> Int {
  match need {
    :unknown => 1
    :second_guessed => 2
    :rushed => 3
    :untried => 4
    :known => 5
  }
}

// A pinned question goes before any that isn't. Otherwise it goes by her need, and of two that she
// needs equally, the one that she met longer ago goes first.
spec fn may_go_before(
  pins: Set<Text>,
  knowledge: Knowledge,
  first: Question,
  second: Question,
) -> Bool {
  if pins.has(first.id) != pins.has(second.id) { return pins.has(first.id) }
  (one, other) = (turn_of(knowledge.need(first)), turn_of(knowledge.need(second)))
  one < other or (one == other and knowledge.recency(first) <= knowledge.recency(second))
}

// Whether every question that was left out of a topic may go after all that were drawn from it.
spec fn takes_in_turn(drawn: [Question], bank: Bank, knowledge: Knowledge) -> Bool {
  every chosen in drawn {
    every _, other in bank.questions {
      other.topic != chosen.topic
        or drawn.has(other)
        or may_go_before(bank.pins, knowledge, chosen, other)
    }
  }
}

// Fails as `allot` does. The seed settles ties, and the order of the questions.
pub fn draw_questions(bank: Bank, knowledge: Knowledge, length: Size, seed: Int) -> List<Question> {
  claim if succeeds { result.size == length }
  claim if succeeds { result.all_distinct(question => question.id) }
  claim if succeeds {
    every question in result { bank.questions.get(question.id) == question }
  }

  claim if succeeds { takes_in_turn(result, bank, knowledge) }

  // A question that she missed never loses its place to one that she knows or hasn't tried, unless
  // she has pinned that one and not it.
  claim if succeeds {
    every _, missed in bank.questions {
      if knowledge.need(missed) is not :known | :untried and not result.has(missed) {
        every chosen in result {
          chosen.topic != missed.topic
            or knowledge.need(chosen) is not :known | :untried
            or (bank.pins.has(chosen.id) and not bank.pins.has(missed.id))
        }
      }
    }
  }

  // A pinned question is left out only if pins have every place in its topic.
  claim if succeeds {
    every id, wanted in bank.questions {
      if bank.pins.has(id) and not result.has(wanted) {
        every chosen in result { chosen.topic != wanted.topic or bank.pins.has(chosen.id) }
      }
    }
  }

  // The paper has just the counts that the plan showed her.
  claim if allot(bank, knowledge, length) returns planned {
    succeeds and every row in planned {
      result.count(question => question.topic == row.topic) == row.count
    }
  }

  rows = allot(bank, knowledge, length)
  prove rows.all_distinct(row => row.topic)
  var rng = random.new(seed), drawn = List<Question>()
  for at, row in rows {
    invariant drawn.all_distinct(question => question.id)
    invariant every question in drawn { bank.questions.get(question.id) == question }
    invariant every question in drawn {
      every i in at..rows.size { question.topic != rows[i].topic }
    }

    invariant every i in 0..at {
      drawn.count(question => question.topic == rows[i].topic) == rows[i].count
    }

    invariant takes_in_turn(drawn, bank, knowledge)

    chosen = most_needed(bank.questions_in(row.topic), bank.pins, knowledge, row.count, edit rng)
    prove every question in chosen {
      question.topic == row.topic and bank.questions.get(question.id) == question
    }

    // These add to this topic's count alone, and are all that it has.
    prove every i in 0..at {
      chosen.count(question => question.topic == rows[i].topic) == 0
    }

    prove chosen.count(question => question.topic == row.topic) == row.count
    prove drawn.count(question => question.topic == row.topic) == 0

    drawn.extend(chosen)
  }

  spec by_topic = drawn
  rng.shuffle(edit drawn)

  // Shuffling changes no topic's count.
  prove every row in rows {
    drawn.count(question => question.topic == row.topic) == row.count
  } by {
    prove by_topic.count(question => question.topic == row.topic) == row.count
  }

  drawn
}

// Her pins come first, then her weak spots, then what she hasn't tried, then what she got right
// longest ago.
fn most_needed(
  questions: [Question],
  pins: Set<Text>,
  knowledge: Knowledge,
  count: Int,
  edit rng: Rng,
) -> List<Question> {
  proved require 0 <= count <= questions.size and questions.all_distinct(question => question.id)
  claim result.size == count and result.all_distinct(question => question.id)
  claim every chosen in result { questions.has(chosen) }

  // No question is left out in favor of one whose turn comes later.
  claim every other in questions {
    result.has(other) or every chosen in result { may_go_before(pins, knowledge, chosen, other) }
  }

  var ranked = questions.list()
  rng.shuffle(edit ranked)
  ranked.sort_by(
    question => (
      not pins.has(question.id),
      Int(knowledge.need(question)),
      knowledge.recency(question),
    )
  )
  prove every i in 0..count {
    every j in count..ranked.size { may_go_before(pins, knowledge, ranked[i], ranked[j]) }
  }

  ranked[..count].list()
}

// What a topic's places will hold, whatever the seed. A question can count as both.
pub data Makeup { pinned: Int, weak_spots: Int }

pub fn makeup_of(row: Allotment, bank: Bank, knowledge: Knowledge) -> Makeup {
  questions = bank.questions_in(row.topic)
  pinned = min(bank.pinned_in(row.topic), row.count)
  pinned_weak = questions.count(it => bank.pins.has(it.id) and knowledge.need(it).is_weak_spot())
  other_weak = questions.count(it => not bank.pins.has(it.id) and knowledge.need(it).is_weak_spot())
  Makeup { pinned, weak_spots: min(pinned_weak, pinned) + min(other_weak, row.count - pinned) }
}

// The paper holds just as many pins and weak spots in each topic as the plan showed her.
pub proof fn the_plan_counts_the_paper(bank: Bank, knowledge: Knowledge, length: Size, seed: Int) {
  claim if allot(bank, knowledge, length) returns rows
      and draw_questions(bank, knowledge, length, seed) returns paper {
    every row in rows { holds(paper, row, bank, knowledge) }
  }

  if allot(bank, knowledge, length) returns rows
      and draw_questions(bank, knowledge, length, seed) returns paper {
    prove every row in rows { holds(paper, row, bank, knowledge) } by {
      topic_holds(paper, row, bank, knowledge)
    }
  }
}

spec fn holds(paper: [Question], row: Allotment, bank: Bank, knowledge: Knowledge) -> Bool {
  (drawn, shown) = (paper.filter(it => it.topic == row.topic), makeup_of(row, bank, knowledge))
  drawn.count(it => bank.pins.has(it.id)) == shown.pinned
    and drawn.count(it => knowledge.need(it) is not :known | :untried) == shown.weak_spots
}
