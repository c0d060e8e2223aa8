// Reads questions that were copied from a spreadsheet, or saved as CSV.
import csv
import ../rules/question { letter, max_options }
import ./draft { Draft, Problem }
import ./reading { Reading }

// Returns none unless the first row names the columns "question" and "answer".
pub fn read_spreadsheet(text: Str) -> Reading? {
  separator = csv.guess_separator(text.trim_start().cut('\n').0)
  repaired = csv.repair(text, separator)
  var rows = csv.reader(repaired, separator)
  _ = rows.next() catch _ { return none }
  names = rows.row.map(cell => cell.trim().lower_ascii().replace("option ", ""))
  if not (names.has("question") and names.has("answer")) { return none }

  var found = Reading {}
  loop {
    has_row = rows.next() catch error {
      found.problems.push(Problem { line: error.line, excerpt: "", fault: :broken_table })
      break
    }

    if not has_row { break }
    cells = rows.row.map(cell => "{cell.trim()}")
    if cells.any(cell => not cell.is_empty()) { found.take_in(draft_from(names, cells, rows.line)) }
  }

  found
}

fn draft_from(names: [Text], cells: [Text], line: Size) -> Draft {
  var options = List.filled_by(max_options, i => cell_under(letter(i).lower_ascii(), names, cells))
  while options.last() == "" { _ = options.pop() }
  Draft {
    line,
    topic: cell_under("topic", names, cells),
    prompt: cell_under("question", names, cells),
    options,
    answers: [cell_under("answer", names, cells)],
    explanation: cell_under("explanation", names, cells),
  }
}

// A column that's missing, or that a short row doesn't reach, is empty.
fn cell_under(name: Str, names: [Text], cells: [Text]) -> Text {
  cells.get(names.find(name) else return "") else ""
}
