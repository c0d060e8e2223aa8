import json

test "every set has just its own options, and reads back as it was saved" {
  for mix in 0..256 {
    options = List.filled_by(8, it => it).filter(it => mix / 2.pow(it) % 2 == 1)
    made = OptionSet.of(options.reversed()) else panic("none is repeated")
    expect made.list() == options and made.count() == options.size
    for size in 0..=8 { expect made.is_within(size) == options.all(it => it < size) }
    expect json.decode<OptionSet>(json.encode(made)) == made
  }
}

test "a saved set that no question could have isn't read" {
  expect json.try_decode<OptionSet>(each("[-1]", "[0,0]", "[0,8]")) is none
}
