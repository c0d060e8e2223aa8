import ./fixtures { bank_of }

fn counts(bank: Bank, length: Size) -> List<(Text, Int, Bool)> {
  allot(bank, Knowledge([]), length).map(row => (row.topic, row.count, row.is_short()))
}

test "shares that don't add up to 100 are taken in proportion" {
  expect counts(bank_of([("Law", 30, 9), ("Tax", 10, 9)]), 8)
    == [("Law", 6, false), ("Tax", 2, false)]
}

test "a shortage is reported, and covered only by topics that are on the exam" {
  bank = bank_of([("Law", 60, 4), ("Tax", 40, 9), ("Art", 0, 9)])
  expect counts(bank, 10) == [("Law", 4, true), ("Tax", 6, false)]
  expect counts(bank, 14) fails Refusal.too_few(13)
}

test "there's no paper without shares" {
  expect counts(bank_of([("Law", 0, 9)]), 5) fails Refusal.no_shares
}

test "a small topic covers a small part of a shortage" {
  expect counts(bank_of([("Law", 50, 10), ("Tax", 48, 100), ("Ethics", 2, 100)]), 100)
    == [("Law", 10, true), ("Tax", 86, false), ("Ethics", 4, false)]
}

test "a topic that runs out while covering isn't short, and the others divide the rest" {
  bank = bank_of([("Law", 50, 10), ("Tax", 30, 42), ("Audit", 15, 100), ("Ethics", 5, 100)])
  expect counts(bank, 100)
    == [("Law", 10, true), ("Tax", 42, false), ("Audit", 36, false), ("Ethics", 12, false)]
}

fn with_pins(take bank: Bank, topic: Str, count: Int) -> Bank {
  for number in 1..=count { bank.pin("{topic} {number}") }
  bank
}

test "a place that's left over by rounding goes to a topic that has a pin for it, and no more does" {
  // On a paper of five, the exact shares are 4.8 and 0.2.
  bank = bank_of([("Law", 96, 9), ("Tax", 4, 9)])
  expect counts(bank, 5) == [("Law", 5, false), ("Tax", 0, false)]
  expect counts(with_pins(bank, "Tax", 1), 5) == [("Law", 4, false), ("Tax", 1, false)]
  expect counts(with_pins(bank, "Tax", 9), 5) == [("Law", 4, false), ("Tax", 1, false)]
}

test "pins that already fit change no count" {
  bank = bank_of([("Law", 55, 9), ("Tax", 45, 9)])
  expect counts(with_pins(bank, "Tax", 2), 5) == [("Law", 3, false), ("Tax", 2, false)]
  expect counts(with_pins(bank, "Tax", 3), 5) == [("Law", 2, false), ("Tax", 3, false)]
}

test "the odd place in covering a shortage goes to a pin too" {
  bank = bank_of([("Law", 50, 4), ("Tax", 30, 9), ("Art", 20, 9)])
  expect counts(with_pins(bank, "Art", 2), 10).map(it => it.1) == [4, 4, 2]
  expect counts(with_pins(bank, "Art", 3), 10).map(it => it.1) == [4, 3, 3]
}
