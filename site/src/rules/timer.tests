const nine = Moment.epoch() + 9h

test "time passes while the page is closed" {
  before = advance(none, nine, nine + 1m)
  expect advance(before, nine, nine + 10m).used == 600_000
}

test "setting the clock back returns nothing, and time goes on from there" {
  before = advance(none, nine, nine + 5m)
  set_back = advance(before, nine, nine - 1h)
  expect set_back.used == 300_000
  expect advance(set_back, nine, nine - 59m).used == 360_000
}

test "the last paper's timer isn't charged to the next" {
  earlier = advance(none, nine, nine + 30m)
  expect advance(earlier, nine + 1h, nine + 61m).used == 60_000
}
