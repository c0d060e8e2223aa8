fn topic(weight: Size, available: Size = 99, strength: Int = 0) -> Demand {
  Demand { weight, available, strength }
}

expect quotas([topic(50), topic(30), topic(20)], 10) == [5, 3, 2]
expect quotas([topic(1), topic(1), topic(1)], 10) == [4, 3, 3]

test "among equals, the open place goes to the largest fraction" {
  expect quotas([topic(42), topic(37), topic(21)], 10) == [4, 4, 2]
}

test "the open place goes to the weakest topic, unless its share is already whole" {
  expect quotas([topic(42, strength: 80), topic(37, strength: 60), topic(21)], 10) == [4, 3, 3]
  expect quotas([topic(45, strength: 80), topic(35, strength: 60), topic(20)], 10) == [4, 4, 2]
}

test "rounding never makes a shortage that it could have avoided" {
  expect quotas([topic(45, available: 4), topic(55, strength: 90)], 10) == [4, 6]
}

test "the other topics take turns to cover a shortage, weakest first" {
  topics = [topic(50, available: 2), topic(30, strength: 90), topic(20, strength: 10)]
  expect cover_shortages(topics, [5, 3, 2]) == [2, 4, 4]
}

test "a topic stops covering when it runs out too" {
  expect cover_shortages([topic(50, available: 0), topic(30, available: 4), topic(20)], [5, 3, 2])
    == [0, 4, 6]
}

test "there's an answer whenever the bank is large enough" (rows: List<(u8, u8, u8)>, length: u8) {
  topics = rows.map(row => topic(Int(row.0) + 1, available: row.1, strength: row.2))
  if topics.is_empty() or topics.sum(it => it.available) < length { return }
  expect cover_shortages(topics, quotas(topics, length)).sum() == length
}
