// Turns the exam's shares into a whole number of questions for each topic.

// `weight` is the topic's share, in any unit. `strength` is how well she knows it, and only decides
// who gets a place that the shares leave open.
pub data Demand { weight: Size, available: Size, strength: Int }

// Of two topics, the one with the lower rank is served first.
data Rank { lacks_questions: Bool = false, strength: Int, tie_break: Int }
Rank is Ordered

// What each topic is due. Each gets its exact share rounded down. The places that are left go to
// the weakest topics that have a question for them, or among equals to the largest fractions.
pub fn quotas(topics: [Demand], length: Size) -> List<Int> {
  require topics.sum(topic => topic.weight) > 0
  spec whole = topics.sum(topic => topic.weight)
  claim result.size == topics.size and result.sum() == length
  claim every quota in result { quota >= 0 }

  // Each quota is less than one question away from the exact share.
  claim every i, topic in topics { -whole < result[i] * whole - length * topic.weight < whole }

  // A spare place never passes over a topic that could use it, for a stronger one or one that
  // can't.
  claim every i, up in topics {
    every j, down in topics {
      if result[i] * whole > length * up.weight
          and result[j] * whole < length * down.weight
          and result[j] < down.available {
        up.strength <= down.strength and result[i] <= up.available
      }
    }
  }

  total = topics.sum(topic => topic.weight)
  var floors = List<Int>(), ceilings = List<Int>(), ranks = List<Rank>()
  for at, topic in topics {
    invariant floors.sum() * total <= length * topics[..at].sum(it => it.weight)
    invariant ceilings.sum() * total >= length * topics[..at].sum(it => it.weight)

    invariant every i in 0..at { floors[i] * total > length * topics[i].weight - total }
    invariant every i in 0..at { ceilings[i] * total < length * topics[i].weight + total }
    invariant every i in 0..at {
      floors[i] * total <= length * topics[i].weight <= ceilings[i] * total
    }

    invariant every i in 0..at { floors[i] <= ceilings[i] <= floors[i] + 1 }
    invariant every i in 0..at {
      ranks[i].strength == topics[i].strength
        and ranks[i].lacks_questions == (topics[i].available <= floors[i])
    }

    exact = length * topic.weight
    floors.push(exact / total)
    ceilings.push(exact.ceil_div(total))
    ranks.push(Rank {
      lacks_questions: topic.available <= exact / total,
      strength: topic.strength,
      tie_break: -(exact % total),
    })
  }

  top_up(floors, ceilings, length, ranks)
}

// A topic that can't fill its quota gives all that it has, and the others take turns to stand in.
pub fn cover_shortages(topics: [Demand], due: [Int]) -> List<Int> {
  require due.size == topics.size and due.sum() <= topics.sum(topic => topic.available)
  claim result.size == topics.size and result.sum() == due.sum()
  claim every i, topic in topics { min(due[i], topic.available) <= result[i] <= topic.available }
  claim if (every i, topic in topics { due[i] <= topic.available }) { result == due }

  var filled = List<Int>()
  for at, topic in topics {
    invariant filled.sum() <= due[..at].sum()

    filled.push(min(due[at], topic.available))
  }

  limits = topics.map(topic => Int(topic.available))
  ranks = topics.map(topic => Rank { strength: topic.strength, tie_break: -topic.weight })
  top_up(filled, limits, due.sum(), ranks)
}

// Raises the counts until they add up to `length`. Those below their limits take turns, by rank.
fn top_up(start: [Int], limits: [Int], length: Int, ranks: [Rank]) -> List<Int> {
  proved require start.size == limits.size and start.sum() <= length <= limits.sum()
  proved require ranks.size == start.size
  proved require every i in 0..start.size { start[i] <= limits[i] }
  claim result.size == start.size and result.sum() == length
  claim every i in 0..start.size { start[i] <= result[i] <= limits[i] }
  claim if start.sum() == length { result == start }

  // None is passed over for one of a later rank.
  claim every i in 0..start.size {
    every j in 0..start.size {
      if result[i] > start[i] and result[j] == start[j] and start[j] < limits[j] {
        ranks[i] <= ranks[j]
      }
    }
  }

  var counts = start.list()
  while counts.sum() < length {
    invariant every i in 0..start.size {
      every j in 0..start.size {
        if counts[i] > start[i] and counts[j] == start[j] and start[j] < limits[j] {
          ranks[i] <= ranks[j]
        }
      }
    }

    turns = List.filled_by(counts.size, i => (counts[i] - start[i], ranks[i]))
    var next: Int? = none
    for i, turn in reverse turns {
      invariant every j in i..turns.size {
        counts[j] >= limits[j] or (next is some(best) and turns[best] <= turns[j])
      }

      if counts[i] < limits[i] and turn <= turns[next else i] { next = i }
    }

    counts[next else panic("the limits leave room")] += 1
  }

  counts
}
