// The screen is named after the # in the address, so that any host of plain files can serve them
// all.
pub type Screen = next_paper | progress | bank | report(Int) | example

pub fn screen_at(fragment: Str) -> Screen {
  if fragment.strip_prefix("paper-")?.to_int() is some(number) { return :report(number) }
  match fragment {
    "progress" => :progress
    "bank" => :bank
    "example" => :example
    else => :next_paper
  }
}
