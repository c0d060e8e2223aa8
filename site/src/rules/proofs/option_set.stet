part of option_set

// The bits behave as a set does.
pub proof fn a_set_is_its_options(one: OptionSet, other: OptionSet, size: Int) {
  claim (one == other) == every option in 0..max_options { one.has(option) == other.has(option) }
  claim one.count() == count_below(one, max_options)
  claim one.is_within(size)
    == (size >= 0 and every option in 0..max_options { option < size or not one.has(option) })
}
