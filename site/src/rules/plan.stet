// Decides how many questions the next paper takes from each topic.
import ./apportion { Demand, cover_shortages, covering_weight, quotas, unfilled }
import ./bank { Bank, Share }
import ./knowledge { Knowledge }

part proofs/plan

// `due` is what the topic's share calls for, and `count` is what the paper gets.
pub data Allotment { key topic: Text, share: Share, available: Int, due: Int, count: Int }

pub fn Allotment.is_short(self) -> Bool { @available < @due }

// The bank has nothing on it, but it isn't short, because its share was rounded down to none.
pub fn Allotment.is_missing(self) -> Bool { @available == 0 and @due == 0 }

// `too_few` has the number of questions in the topics that have a share.
pub type Refusal = no_shares | too_few(Int)

// A topic that has no score yet is weaker than any that has one.
spec fn strength_in(topic: Text, bank: Bank, knowledge: Knowledge) -> Int {
  knowledge.score(bank.questions_in(topic)) else -1
}

// Unless one of them runs out, each topic that isn't short takes its proportion of the places that
// the short ones can't fill, rounded up or down.
spec fn covers_in_proportion(rows: [Allotment]) -> Bool {
  places = rows.sum(row => max(row.due - row.available, 0))
  whole = rows.sum(row => if row.is_short() { 0 } else { row.share.units })
  runs_out = any row in rows {
    not row.is_short() and (row.available - row.due) * whole < places * row.share.units
  }

  runs_out or every row in rows {
    row.is_short() or -whole < (row.count - row.due) * whole - places * row.share.units < whole
  }
}

pub fn allot(bank: Bank, knowledge: Knowledge, length: Size) -> List<Allotment> {
  spec examined = bank.examined_topics()
  spec whole = examined.sum(topic => bank.shares[topic].units)
  claim succeeds == (examined.size > 0 and examined.sum(topic => bank.count_in(topic)) >= length)
  claim if succeeds { result.map(row => row.topic) == examined }
  claim if succeeds { result.sum(row => row.count) == length }
  claim if succeeds {
    every row in result {
      row.available == bank.count_in(row.topic)
        and 0 <= min(row.due, row.available) <= row.count <= row.available
    }
  }

  // What's due is less than one question away from the official share.
  claim if succeeds {
    every row in result {
      -whole < row.due * whole - length * bank.shares[row.topic].units < whole
    }
  }

  // The paper never departs from what's due unless some topic is reported short.
  claim if succeeds and not result.any(row => row.is_short()) {
    every row in result { row.count == row.due }
  }

  // A topic is reported short just when it gets less than it's due, and then it gives all it has.
  claim if succeeds {
    every row in result {
      row.share == bank.shares[row.topic]
        and row.is_short() == (row.count < row.due)
        and if row.is_short() { row.count == bank.count_in(row.topic) }
    }
  }

  claim if succeeds { covers_in_proportion(result) }

  // Whichever run out, only rounding makes a topic cover more for its share than one that has
  // questions left.
  claim if succeeds {
    every row in result {
      every other in result {
        if other.count < other.available {
          (row.count - row.due - 1) * other.share.units
            < (other.count - other.due + 1) * row.share.units
        }
      }
    }
  }

  // A topic that the bank has nothing on never goes unreported, however small its share.
  claim if succeeds {
    every row in result {
      if bank.count_in(row.topic) == 0 {
        row.is_short() or row.is_missing()
      } else {
        not row.is_missing()
      }
    }
  }

  // While a topic that's rounded down has a question to spare, none that's rounded up is short.
  // Where just one of the two has a pin for the odd place, that one gets it, and otherwise it never
  // goes to the stronger.
  claim if succeeds {
    every up in result {
      every down in result {
        if up.due * whole > length * up.share.units
            and down.due * whole < length * down.share.units
            and down.due < down.available {
          not up.is_short()
            and if (up.due <= bank.pinned_in(up.topic)) == (down.due < bank.pinned_in(down.topic)) {
              strength_in(up.topic, bank, knowledge) <= strength_in(down.topic, bank, knowledge)
            } else {
              up.due <= bank.pinned_in(up.topic)
            }
        }
      }
    }
  }

  topics = bank.examined_topics()
  if topics.is_empty() { fail Refusal.no_shares }

  // A topic that has no score yet counts as the weakest, so that it gets one.
  demands = topics.map(topic => Demand {
    weight: bank.shares[topic].units,
    available: bank.count_in(topic),
    strength: knowledge.score(bank.questions_in(topic)) else -1,
    pinned: bank.pinned_in(topic),
  })

  usable = demands.sum(demand => demand.available)
  if usable < length { fail Refusal.too_few(usable) }

  prove demands.sum(demand => demand.weight) == whole
  due = quotas(demands, length)
  counts = cover_shortages(demands, due)
  rows = List.filled_by(topics.size, i => Allotment {
    topic: topics[i],
    share: bank.shares[topics[i]],
    available: demands[i].available,
    due: due[i],
    count: counts[i],
  })

  proof rows_add_up(rows, demands, due)
  rows
}

// A topic that has more pins than the paper has places for it. One that has no share has none.
pub data Crowding { key topic: Text, pinned: Int, places: Int }

pub fn crowded_topics(rows: [Allotment], bank: Bank) -> List<Crowding> {
  bank.shares.keys()
    .map(topic => Crowding {
      topic,
      pinned: bank.pinned_in(topic),
      places: rows.first_where(row => row.topic == topic)?.count else 0,
    })
    .filter(it => it.pinned > it.places)
}
