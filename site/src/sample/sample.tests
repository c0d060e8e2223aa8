test "the sample reads cleanly, and its shares add up" {
  var bank = Bank()
  questions().add_to(edit bank)
  expect questions().problems == []
  expect bank.shares.keys().map(topic => bank.count_in(topic)) == [13, 11, 8, 8]
  expect questions().questions.map(it => it.asks_for()).filter(it => it > 1) == [2, 3, 2, 2]
  expect bank.total_share() == 100
}
