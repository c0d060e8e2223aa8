import ../rules/bank { Bank }

test "the sample reads cleanly, and its shares add up" {
  var bank = Bank()
  questions().add_to(edit bank)
  expect questions().problems == []
  expect bank.shares.keys().map(topic => bank.count_in(topic)) == [12, 10, 7, 7]
  expect bank.total_share() == 100
}
