// Turns the exam's shares into a whole number of questions for each topic.
part proofs/apportion

// `weight` is the topic's share, in any unit. `strength` is how well she knows it, and `pinned` is
// how many of its questions she has pinned. Those two only decide who gets a place that the shares
// leave open.
pub data Demand { weight: Size, available: Size, strength: Int, pinned: Size = 0 }

// Of two topics, the one with the lower rank is served first.
data Rank { lacks_questions: Bool = false, lacks_pins: Bool, strength: Int, tie_break: Int }
Rank is Ordered

// What each topic is due. Each gets its exact share rounded down. The places that are left go to
// topics that have a question for them: first those that have a pin for them, then the weakest, and
// among equals the largest fractions.
pub fn quotas(topics: [Demand], length: Size) -> List<Int> {
  require topics.sum(topic => topic.weight) > 0
  spec whole = topics.sum(topic => topic.weight)
  claim result.size == topics.size and result.sum() == length
  claim every quota in result { quota >= 0 }

  // Each quota is less than one question away from the exact share.
  claim every i, topic in topics { -whole < result[i] * whole - length * topic.weight < whole }

  // A spare place never passes over a topic that could use it, for one that can't. Where just
  // one of them has a pin for it, that one gets it, and otherwise it never goes to the stronger.
  claim every i, up in topics {
    every j, down in topics {
      if result[i] * whole > length * up.weight
          and result[j] * whole < length * down.weight
          and result[j] < down.available {
        result[i] <= up.available
          and if (result[i] <= up.pinned) == (result[j] < down.pinned) {
            up.strength <= down.strength
          } else {
            result[i] <= up.pinned
          }
      }
    }
  }

  total = topics.sum(topic => topic.weight)
  var floors = List<Int>(), ceilings = List<Int>(), ranks = List<Rank>()
  for at, topic in topics {
    invariant floors.sum() * total <= length * topics[..at].sum(it => it.weight)
    invariant ceilings.sum() * total >= length * topics[..at].sum(it => it.weight)

    invariant every i in 0..at { floors[i] * total > length * topics[i].weight - total }
    invariant every i in 0..at { ceilings[i] * total < length * topics[i].weight + total }
    invariant every i in 0..at {
      floors[i] * total <= length * topics[i].weight <= ceilings[i] * total
    }

    invariant every i in 0..at { floors[i] <= ceilings[i] <= floors[i] + 1 }
    invariant every i in 0..at {
      ranks[i].strength == topics[i].strength
        and ranks[i].lacks_questions == (topics[i].available <= floors[i])
        and ranks[i].lacks_pins == (topics[i].pinned <= floors[i])
    }

    exact = length * topic.weight
    floors.push(exact / total)
    ceilings.push(exact.ceil_div(total))
    ranks.push(Rank {
      lacks_questions: topic.available <= exact / total,
      lacks_pins: topic.pinned <= exact / total,
      strength: topic.strength,
      tie_break: -(exact % total),
    })
  }

  top_up(floors, ceilings, length, ranks)
}

// The places that short topics can't fill.
pub spec fn unfilled(topics: [Demand], due: [Int]) -> Int {
  require due.size == topics.size

  last = topics.size - 1
  if last < 0 { return 0 }
  unfilled(topics[..last], due[..last]) + max(due[last] - topics[last].available, 0)
}

// The weight of the topics that aren't short.
pub spec fn covering_weight(topics: [Demand], due: [Int]) -> Int {
  require due.size == topics.size

  last = topics.size - 1
  if last < 0 { return 0 }
  covering_weight(topics[..last], due[..last])
    + if topics[last].available < due[last] { 0 } else { topics[last].weight }
}

// A topic that can't fill its quota gives all that it has, and the others divide its places as they
// did the paper's. One that runs out while covering gives all that it has too.
pub fn cover_shortages(topics: [Demand], due: [Int]) -> List<Int> {
  require due.size == topics.size and due.sum() <= topics.sum(topic => topic.available)
  require topics.size > 0 and every topic in topics { topic.weight > 0 }
  claim result.size == topics.size and result.sum() == due.sum()
  claim every i, topic in topics { min(due[i], topic.available) <= result[i] <= topic.available }
  claim if (every i, topic in topics { due[i] <= topic.available }) { result == due }

  spec places = unfilled(topics, due)
  spec whole = covering_weight(topics, due)
  spec runs_out = any i, topic in topics {
    topic.available >= due[i] and (topic.available - due[i]) * whole < places * topic.weight
  }

  claim runs_out or every i, topic in topics {
    topic.available < due[i]
      or -whole < (result[i] - due[i]) * whole - places * topic.weight < whole
  }

  claim every i, topic in topics {
    every j, other in topics {
      if result[j] < other.available {
        (result[i] - due[i] - 1) * other.weight < (result[j] - due[j] + 1) * topic.weight
      }
    }
  }

  filled = List.filled_by(topics.size, i => min(due[i], topics[i].available))
  spare = List.filled_by(topics.size, i => Demand {
    weight: if topics[i].available < due[i] { 0 } else { topics[i].weight },
    available: topics[i].available - filled[i],
    strength: topics[i].strength,
    pinned: max(topics[i].pinned - filled[i], 0),
  })

  proof spares_add_up(topics, due, filled, spare)
  extras = capped_quotas(spare, due.sum() - filled.sum())
  counts = List.filled_by(topics.size, i => filled[i] + extras[i])
  proof sums_add(filled, extras, counts)
  prove runs_out or every topic in spare { topic.available * whole >= places * topic.weight }
  prove every i, topic in topics {
    if topic.available < due[i] {
      counts[i] == topic.available
    } else {
      counts[i] - due[i] == extras[i] and spare[i].weight == topic.weight
    }
  }

  counts
}

// Like `quotas`, but a topic that has less than its exact share gives all that it has, and the
// others divide what's left.
fn capped_quotas(topics: [Demand], length: Size) -> List<Int> {
  proved require topics.sum(topic => topic.weight) > 0
  proved require length <= topics.sum(topic => topic.available)
  proved require every topic in topics { topic.weight > 0 or topic.available == 0 }
  claim result.size == topics.size and result.sum() == length
  claim every i, topic in topics { 0 <= result[i] <= topic.available }

  spec whole = topics.sum(topic => topic.weight)
  spec runs_out = any topic in topics { topic.available * whole < length * topic.weight }
  claim runs_out
    or every i, topic in topics { -whole < result[i] * whole - length * topic.weight < whole }
  claim every i, topic in topics {
    every j, other in topics {
      if topic.weight > 0 and result[j] < other.available {
        (result[i] - 1) * other.weight < (result[j] + 1) * topic.weight
      }
    }
  }

  var open = topics.list(), given = List.filled(topics.size, 0), places = length
  loop {
    invariant given.sum() + places == length and places <= open.sum(topic => topic.available)
    invariant open.sum(topic => topic.weight) > 0
    invariant runs_out
      or (open == topics and places == length and every count in given { count == 0 })
    invariant every i, topic in topics {
      (open[i] == topic and given[i] == 0)
        or (open[i].weight == 0 and open[i].available == 0 and given[i] == topic.available)
    }

    // Those that ran out gave no more for their shares than the others will.
    invariant every i, topic in topics {
      given[i] * open.sum(it => it.weight) <= places * topic.weight
    }

    total = open.sum(topic => topic.weight)
    out = open.find_where(topic => topic.available * total < places * topic.weight) else break
    spec gone = open[out]
    prove gone.weight <= total
    prove every i, topic in topics {
      given[i] * (total - gone.weight) <= (places - gone.available) * topic.weight
    } by {
      running_out_raises_the_rate(given[i], topic.weight, gone, places, total)
    }

    given[out] = open[out].available
    places -= open[out].available
    open[out] = Demand { ..open[out], weight: 0, available: 0 }
    proof no_weight_no_questions(open)
  }

  rest = quotas(open, places)
  spec left = open.sum(topic => topic.weight)
  prove every i in 0..topics.size { rest[i] <= open[i].available }
  counts = List.filled_by(topics.size, i => given[i] + rest[i])
  proof sums_add(given, rest, counts)
  prove every i, topic in topics { (counts[i] - 1) * left < places * topic.weight }
  prove every i, topic in topics {
    counts[i] == topic.available or places * topic.weight < (counts[i] + 1) * left
  }

  prove every i, topic in topics {
    every j, other in topics {
      if topic.weight > 0 and counts[j] < other.available {
        (counts[i] - 1) * other.weight < (counts[j] + 1) * topic.weight
      }
    }
  } by {
    rates_compare(counts[i] - 1, topic.weight, counts[j] + 1, other.weight, places, left)
  }

  counts
}

// Raises the counts to their limits, in order of rank, until they add up to `length`.
fn top_up(start: [Int], limits: [Int], length: Int, ranks: [Rank]) -> List<Int> {
  proved require start.size == limits.size and start.sum() <= length <= limits.sum()
  proved require ranks.size == start.size
  proved require every i in 0..start.size { start[i] <= limits[i] }
  claim result.size == start.size and result.sum() == length
  claim every i in 0..start.size { start[i] <= result[i] <= limits[i] }
  claim if start.sum() == length { result == start }

  // None is passed over for one of a later rank.
  claim every i in 0..start.size {
    every j in 0..start.size {
      if result[i] > start[i] and result[j] == start[j] and start[j] < limits[j] {
        ranks[i] <= ranks[j]
      }
    }
  }

  var counts = start.list()
  while counts.sum() < length {
    invariant every i in 0..start.size {
      every j in 0..start.size {
        if counts[i] > start[i] and counts[j] == start[j] and start[j] < limits[j] {
          ranks[i] <= ranks[j]
        }
      }
    }

    var next: Int? = none
    for i, rank in reverse ranks {
      invariant every j in i..ranks.size {
        counts[j] >= limits[j] or (next is some(best) and ranks[best] <= ranks[j])
      }

      if counts[i] < limits[i] and rank <= ranks[next else i] { next = i }
    }

    counts[next else panic("the limits leave room")] += 1
  }

  counts
}
