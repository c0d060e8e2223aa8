import ./fixtures { bank_of, question_on, set_of }

test "a question that's added again replaces the first" {
  var bank = bank_of([("Law", 100, 2)])
  bank.add(Question { ..question_on("Tax", "Law 1"), answer: set_of("C") })
  expect bank.questions.map((_, it) => (it.topic, it.answer))
    == [("Tax", set_of("C")), ("Law", set_of("A"))]
}

test "a topic is the same whatever its capitals" {
  var bank = bank_of([("Law", 60, 1)])
  bank.add(question_on("LAW", "Another"))
  bank.set_share("law", 12.5)
  expect bank.shares.keys() == ["Law"] and bank.count_in("Law") == 2
  expect bank.total_share() == 12.5
}

test "a topic stays while it has a share or a question" {
  var bank = bank_of([("Law", 60, 0), ("Tax", 0, 1), ("Art", 0, 1)])
  bank.remove(Set.of(["Art 1"]))
  bank.drop_unused_topics()
  expect bank.shares.keys() == ["Law", "Tax"]
}

test "only a question that's in the bank can be pinned" {
  var bank = bank_of([("Law", 100, 2)])
  bank.pin("Law 2")
  bank.pin("Law 3")
  expect bank.pins.keys() == ["Law 2"]
}
