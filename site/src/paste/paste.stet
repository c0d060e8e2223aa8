// Reads whatever questions she pastes.
import ../rules/bank { Bank }
import ./plain_text { read_plain_text }
import ./reading { Reading }
import ./spreadsheet { read_spreadsheet }

// It's a spreadsheet if its first row has a spreadsheet's headings. `bank` is the one that the
// questions are for.
pub fn read_paste(text: Str, bank: Bank) -> Reading {
  read_spreadsheet(text) else read_plain_text(text, bank)
}
