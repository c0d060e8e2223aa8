// How numbers and times are written on the page.
import ./rules/bank { Percent }

pub fn percent(share: Percent) -> Text { "{"{share}".without_trailing_zeros()}%" }

expect percent(100) == "100%" and percent(12.5) == "12.5%"
