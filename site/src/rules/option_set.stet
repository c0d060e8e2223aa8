// Some of a question's options, such as those that are right, or those that she has ticked.
import ./question { max_options }

part proofs/option_set

// There's a bit for each option's position, so two sets are equal just if they have the same
// options.
pub type OptionSet { bits: u8 = 0 }

pub fn OptionSet.new() -> OptionSet { OptionSet {} }

pub fn OptionSet.only(option: Int) -> OptionSet {
  require 0 <= option < max_options

  OptionSet { bits: u8(1) << option }
}

// Returns none if an option is repeated, or is one that no question has.
pub fn OptionSet.of(options: [Int]) -> OptionSet? {
  var made = OptionSet()
  for option in options {
    if not 0 <= option < max_options or made.has(option) { return none }
    made = made.toggled(option)
  }

  made
}

pub fn OptionSet.has(self, option: Int) -> Bool {
  0 <= option < max_options and ((@bits >> option) & 1) == 1
}

pub fn OptionSet.count(self) -> Int { @bits.count_ones() }

pub spec fn count_below(options: OptionSet, end: Int) -> Int {
  [0, 1, 2, 3, 4, 5, 6, 7].count(option => option < end and options.has(option))
}

// Whether a question with so many options has all of these.
pub fn OptionSet.is_within(self, options: Int) -> Bool { @bits.bit_width() <= options }

pub fn OptionSet.toggled(self, option: Int) -> OptionSet {
  require 0 <= option < max_options
  claim every other: Int { result.has(other) == (@has(other) != (other == option)) }
  claim result.count() == @count() + if @has(option) { -1 } else { 1 }

  OptionSet { bits: @bits ^ (u8(1) << option) }
}

// In the order that the question has them.
pub fn OptionSet.list(self) -> List<Int> {
  List.filled_by(max_options, option => option).filter(option => @has(option))
}

pub OptionSet is StandIn {
  fn stand_in(self) -> List<Int> { @list() }
  fn from_stand_in(take options: List<Int>) -> OptionSet? { OptionSet.of(options) }
}
