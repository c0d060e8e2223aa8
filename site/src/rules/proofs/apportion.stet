part of apportion

proof fn sums_add(one: [Int], other: [Int], both: [Int]) {
  require one.size == both.size and other.size == both.size
  require every i, sum in both { sum == one[i] + other[i] }
  claim both.sum() == one.sum() + other.sum()

  last = both.size - 1
  if last >= 0 { sums_add(one[..last], other[..last], both[..last]) }
}

proof fn spares_add_up(topics: [Demand], due: [Int], filled: [Int], spare: [Demand]) {
  require due.size == topics.size and filled.size == topics.size and spare.size == topics.size
  require every i, topic in topics {
    topic.weight > 0
      and filled[i] == min(due[i], topic.available)
      and spare[i].available == topic.available - filled[i]
      and spare[i].weight == if topic.available < due[i] { 0 } else { topic.weight }
  }

  claim due.sum() - filled.sum() == unfilled(topics, due)
  claim spare.sum(it => it.weight) == covering_weight(topics, due)
  claim spare.sum(it => it.available) == topics.sum(it => it.available) - filled.sum()
  claim covering_weight(topics, due) > 0
    or topics.sum(it => it.available) + topics.size <= due.sum()

  last = topics.size - 1
  if last >= 0 {
    spares_add_up(topics[..last], due[..last], filled[..last], spare[..last])
  }
}

proof fn no_weight_no_questions(topics: [Demand]) {
  require every topic in topics { topic.weight > 0 or topic.available == 0 }
  claim topics.sum(topic => topic.weight) > 0 or topics.sum(topic => topic.available) == 0

  if topics.size > 0 { no_weight_no_questions(topics[..topics.size - 1]) }
}

// The rate is `places` over `total`.
proof fn running_out_raises_the_rate(
  count: Int,
  weight: Int,
  gone: Demand,
  places: Int,
  total: Int,
) {
  require weight >= 0 and 0 < total and gone.weight <= total
  require count * total <= places * weight and gone.available * total < places * gone.weight
  claim count * (total - gone.weight) <= (places - gone.available) * weight

  // These two add up to the claim, times `total`.
  mul_monotonic(count * total, places * weight, total - gone.weight)
  mul_monotonic(gone.available * total, places * gone.weight, weight)
}

proof fn rates_compare(
  low: Int,
  low_weight: Int,
  high: Int,
  high_weight: Int,
  places: Int,
  total: Int,
) {
  require total > 0 and high_weight >= 0
  claim if low_weight > 0
      and low * total < places * low_weight
      and places * high_weight < high * total {
    low * high_weight < high * low_weight
  }
}
