fn topic(weight: Size, available: Size = 99, strength: Int = 0) -> Demand {
  Demand { weight, available, strength }
}

expect quotas([topic(50), topic(30), topic(20)], 10) == [5, 3, 2]
expect quotas([topic(1), topic(1), topic(1)], 10) == [4, 3, 3]

test "among equals, the open place goes to the largest fraction" {
  expect quotas([topic(42), topic(37), topic(21)], 10) == [4, 4, 2]
}

test "the open place goes to the weakest topic, unless its share is already whole" {
  expect quotas([topic(42, strength: 80), topic(37, strength: 60), topic(21)], 10) == [4, 3, 3]
  expect quotas([topic(45, strength: 80), topic(35, strength: 60), topic(20)], 10) == [4, 4, 2]
}

test "rounding never makes a shortage that it could have avoided" {
  expect quotas([topic(45, available: 4), topic(55, strength: 90)], 10) == [4, 6]
}

test "a shortage's odd place goes to the weakest of the topics that cover" {
  topics = [topic(50, available: 2), topic(30, strength: 90), topic(20, strength: 10)]
  expect cover_shortages(topics, [5, 3, 2]) == [2, 4, 4]
}

test "a topic stops covering when it runs out too" {
  expect cover_shortages([topic(50, available: 0), topic(30, available: 4), topic(20)], [5, 3, 2])
    == [0, 4, 6]
}

test "there's an answer whenever the bank is large enough" (rows: List<(u8, u8, u8)>, length: u8) {
  topics = rows.map(row => topic(Int(row.0) + 1, available: row.1, strength: row.2))
  if topics.is_empty() or topics.sum(it => it.available) < length { return }
  expect cover_shortages(topics, quotas(topics, length)).sum() == length
}

test "a topic with nothing to spare leaves its part of a shortage to the others" {
  topics = [topic(40, available: 0), topic(40, available: 40), topic(15), topic(5, strength: -1)]
  expect cover_shortages(topics, [40, 40, 15, 5]) == [0, 40, 45, 15]
}

type Few = Int where 0 <= it <= 40

// The model sets the short topics aside, and then in each round all those that would run out.
test "the topics that don't run out divide the rest by their shares" (
  rows: List<(Few, Few, Few)>,
  unused: Few,
) {
  topics = rows.map(row => topic(Int(row.0) + 1, available: row.1, strength: row.2))
  length = topics.sum(it => it.available) - Int(unused)
  if length < 1 { return }
  due = quotas(topics, length)
  counts = cover_shortages(topics, due)

  all = List.filled_by(topics.size, i => i)
  var covering = all.filter(i => topics[i].available >= due[i]), places = 0, whole = 0
  for _ in topics {
    places = length - all.sum(i => if covering.has(i) { due[i] } else { topics[i].available })
    whole = covering.sum(i => topics[i].weight)
    covering.retain(i => (topics[i].available - due[i]) * whole >= places * topics[i].weight)
  }

  over = all.map(i => (counts[i] - due[i]) * whole - places * topics[i].weight)
  for i in all {
    expect if covering.has(i) { over[i].abs() < whole } else { counts[i] == topics[i].available }
  }

  for up in covering.filter(i => over[i] > 0) {
    expect covering.all(i => over[i] >= 0 or topics[up].strength <= topics[i].strength)
  }
}

test "a shortage can be covered by thousands of topics that run out one after another" {
  topics = List.filled_by(5000, i => topic(i + 1, available: Int(i < 999)))
  expect cover_shortages(topics, quotas(topics, 999)) == topics.map(it => Int(it.available))
}
