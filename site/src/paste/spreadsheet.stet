// Reads questions that were copied from a spreadsheet, or saved as CSV.
import csv
import unicode
import ../rules/question { letter, max_options }
import ./draft { Draft, Problem }
import ./numbering { without_number }
import ./reading { Reading }
import ./spaces { with_plain_spaces }

const cell_ends = ascii_set("\t\r\n")
const line_ends = ascii_set("\r\n")
const byte_order_mark = "\u{feff}"

// Returns none unless the first row names the columns "question" and "answer".
pub fn read_spreadsheet(pasted: Str) -> Reading? {
  text = with_plain_spaces(pasted)
  headings = text.trim_start().cut('\n').0
  if headings.has('\t') and read_rows(with_stray_quotes_escaped(text), '\t') is some(found) {
    return found
  }

  read_rows(text, csv.guess_separator(headings))
}

// Between tabs, a quote is text unless it wraps its whole cell. This rewrites the other cells as
// strict CSV has them, on the same lines. csv.repair can't, as it refuses a quote that isn't
// closed.
fn with_stray_quotes_escaped(text: Str) -> Text {
  rows = text.trim_prefix(byte_order_mark)
  names = column_names(cells_around(rows, rows.size - rows.trim_start().size))
  var rest = rows, strict = ""
  while not rest.is_empty() {
    var wrapped = wrapped_cell(rest)
    if wrapped is some(it) and joins_questions(it, rows, rows.size - rest.size, names) {
      wrapped = none
    }

    cell = wrapped else rest.cut_in(cell_ends).0
    if wrapped is none and cell.has('"') {
      strict.add("\"{cell.replace(`"`, `""`)}\"")
    } else {
      strict.add(cell)
    }

    next = rest.bytes.skip(cell.size, cell_ends)
    strict.add(rest[cell.size..next])
    rest = rest[next..]
  }

  strict
}

// The cell that this text begins with, if it has a quote at each end and the others are doubled.
fn wrapped_cell(text: Str) -> Str? {
  var rest = try text.strip_prefix(`"`)
  loop {
    rest = try rest.cut('"').1
    rest = rest.strip_prefix(`"`) else break
  }

  if rest.is_empty() or cell_ends.has(rest[0]) { text[..text.size - rest.size] } else { none }
}

// Whether the cell at `start` would run from one line that's a whole question into another.
fn joins_questions(cell: Str, rows: Str, start: Int, names: [Text]) -> Bool {
  cell.find_in(line_ends) is not none
    and [start, start + cell.size - 1].all(at => is_question(names, cells_around(rows, at)))
}

fn is_question(names: [Text], cells: [Text]) -> Bool {
  _ = draft_from(names, cells, 0).question() catch _ { return false }
  true
}

// What's between the tabs of the line that has this position, with quotes as text.
fn cells_around(rows: Str, at: Int) -> List<Text> {
  start = (rows[..at].bytes.find_last_where(byte => line_ends.has(byte)) else -1) + 1
  rows[start..].cut_in(line_ends).0.split('\t').list().map(cell => "{cell.trim()}")
}

fn column_names(headings: [Text]) -> List<Text> {
  headings.map(cell => unicode.trim(cell).lower_ascii().replace("option ", ""))
}

fn read_rows(text: Str, separator: csv.Separator) -> Reading? {
  repaired = csv.repair(text, separator)
  var rows = csv.reader(repaired, separator)
  _ = rows.next() catch _ { return none }
  var names = column_names(rows.row.map(cell => "{cell.trim()}"))
  if not (names.has("question") and names.has("answer")) { return none }

  var found = Reading {}
  loop {
    has_row = rows.next() catch error {
      found.problems.push(Problem { line: error.line, excerpt: "", fault: :broken_table })
      break
    }

    if not has_row { break }
    cells = rows.row.map(cell => "{cell.trim()}")
    if heads_another_table(cells) {
      names = column_names(cells)
    } else if cells.any(cell => not cell.is_empty()) {
      found.take_in(draft_from(names, cells, rows.line))
    }
  }

  found
}

// Files that are opened together are joined. A question's options could be "Question" and "Answer",
// so those two names aren't enough.
fn heads_another_table(cells: [Text]) -> Bool {
  names = column_names(cells)
  ["question", "a", "b", "answer"].all(name => names.has(name))
}

fn draft_from(names: [Text], cells: [Text], line: Size) -> Draft {
  var options = List.filled_by(max_options, i => cell_under(letter(i).lower_ascii(), names, cells))

  // A ninth option is read only so that it's reported.
  if options.last() != "" { options.push(cell_under("i", names, cells)) }
  while options.last() == "" { _ = options.pop() }
  Draft {
    line,
    topic: cell_under("topic", names, cells),
    prompt: without_number(cell_under("question", names, cells)),
    options,
    has_extra_cells: (cells.find_last_where(cell => not cell.is_empty()) else -1) >= names.size,
    answers: [cell_under("answer", names, cells)],
    explanation: cell_under("explanation", names, cells),
  }
}

// A column that's missing, or that a short row doesn't reach, is empty.
fn cell_under(name: Str, names: [Text], cells: [Text]) -> Text {
  cells.get(names.find(name) else return "") else ""
}
