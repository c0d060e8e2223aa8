// The screen is named after the # in the address, so that any host of plain files can serve them
// all.
pub type Screen = next_paper | bank

pub fn screen_at(fragment: Str) -> Screen {
  match fragment {
    "bank" => :bank
    else => :next_paper
  }
}
