test "rows are read by their columns' names, and a bad one is reported by its line" {
  text = "Answer|Question|Topic|A|Option B|C\nb|\"One,\nor not?\"|Law|x|y|\n|||||\nD|Two?|Law|x|y|z"
  found = read_spreadsheet(text.replace("|", each("\t", ",", ";"))) else panic("it's a table")
  expect found.questions.map(
    it => "{it.topic} {it.prompt} {it.options.join("/")} {it.answer.list().map(at => "{at}").join("+")}"
  ) == ["Law One,\nor not? x/y 1"]
  expect found.problems.map(it => (Int(it.line), it.fault)) == [(5, :unknown_answer)]
}

test "a quote that's never closed is reported" {
  found =
    read_spreadsheet("question,a,b,answer\n\"One?,x,y,A\nTwo?,x,y,A\n") else panic("it's a table")
  expect found.problems.size == 1
}

expect read_spreadsheet("Which question, answer or not?\n*A) x\nB) y") is none

test "any rows can be read without a panic" (rows: Text) {
  expect read_spreadsheet("question,a,b,answer\n{rows}") is not none
}

fn prompts_in(text: Str) -> List<Text> {
  found = read_spreadsheet(text) else panic("it's a table")
  expect found.problems == []
  found.questions.map(it => it.prompt)
}

fn tabbed(prompts: [Text]) -> Text {
  "Topic\tQuestion\tA\tB\tAnswer\n" + prompts.map(prompt => "IT\t{prompt}\tx\ty\tA").join("\n")
}

test "a number in a cell is no part of the wording" {
  expect prompts_in(tabbed(["1. Which port?", "Q7: Which port?"])) == ["Which port?", "Which port?"]
}

test "however a cell is numbered, it's the same question" (number: u16) {
  label = each("", "Question ", "QUESTION #", "q")
  join = each(". ", ") ", ".\n", ": ", "\n", "\r\n\r\n")
  prompt = each("Which port?", "Consider these.\n1. First\n2. Second\nWhich is true?")
  written = "{label}{number}{join}{prompt}"

  // Bare digits are wording, as in "404: what is it?", unless a stop or a bracket follows them.
  is_wording = label == "" and join[0] is not '.' | ')'
  expect prompts_in(tabbed([in_quotes(written)])) == [if is_wording { written } else { "{prompt}" }]
}

test "a cell that only looks numbered is kept" {
  prompt =
    each("1. First\n2. Second\nWhich is true?", "3.5 volts?", "Q4 sales fell. Why?", "Q4", "7.")
  expect prompts_in(tabbed([in_quotes(prompt)])) == [prompt]
}

test "quotation marks between tabs are text, unless they wrap the cell" {
  written: List<Text> = [`What does "RAID" mean?`, `A 3.5" disk is for?`, `"Hot swap" means what?`]
  expect prompts_in(tabbed(written + [`"Say ""yes"" or no?"`])) == written + [`Say "yes" or no?`]
}

test "a quote that's left open, or closed too soon, is text too" {
  prompt = each(`"Open?`, `"`, `"Say ""yes""" or no?`, `"A" or "B"`)
  expect prompts_in(tabbed([prompt, `Is "this" next?`])) == [prompt, `Is "this" next?`]
}

test "a stray quote between commas or semicolons is reported" {
  text = "question|a|b|answer\nA 3.5\" disk?|x|y|A".replace("|", each(",", ";"))
  expect read_spreadsheet(text)?.problems
    == [Problem { line: 2, excerpt: "", fault: :broken_table }]
}

expect prompts_in("\u{feff}\"Question\"\tA\tB\tAnswer\r\nOne?\tx\ty\t\"A\"\r\n") == ["One?"]

table Piece  | written: Str {
  quote      | `"`
  word       | "é"
  space      | " "
  comma      | ","
  tab        | "\t"
  line_break | "\n"
}

fn spelled(pieces: [Piece]) -> Text { pieces.map(piece => piece.written).join("") }

fn in_quotes(text: Str) -> Text { "\"{text.replace(`"`, `""`)}\"" }

test "any cell between tabs reads back, and so do the rows around it" (
  bare: List<Piece>,
  wrapped: List<Piece>,
) {
  plain = spelled(bare.filter(piece => piece is not :tab | :line_break))
  inner = spelled(wrapped) + "?"
  is_wrapped = plain == in_quotes(plain.trim_prefix(`"`).trim_suffix(`"`).replace(`""`, `"`))
  if plain.is_blank() or is_wrapped { return }

  expect prompts_in(tabbed([in_quotes(inner), plain, "Next?", in_quotes("Last?")]))
    == [inner.trim(), plain.trim(), "Next?", "Last?"]

  // It may also be a heading, or begin or end a row. It's in one place at a time, since two lone
  // quotes would wrap all that's between them.
  text = "<1>\tQuestion\tA\tAnswer\tB\n<2>\tOne?\tx\tA\t<3>\nIT\tTwo?\tx\tA\t<4>".replace(
    "<{each(1..5)}>",
    plain,
  )
  expect prompts_in(text.replace("\n", each("\n", "\r\n", "\r"))) == ["One?", "Two?"]
}

test "lone quotes in two rows don't make one question of them" {
  text = "Question\tA\tB\tAnswer\nFor a string?\t\"\t'\tA\nFor a character?\t\"\t'\tB"
  found = read_spreadsheet(text) else panic("it's a table")
  expect found.questions.map(it => (it.prompt, it.texts_of(it.answer).join("+")))
    == [("For a string?", `"`), ("For a character?", "'")]
}

table Cell | written: Str {
  plain    | "x"
  lone     | `"`
  opening  | `"x`
  closing  | `3.5"`
}

type Column = Int where 0 <= it < 5

test "a row that's a whole question reads the same among others as it does alone" (
  quoted: List<(Column, Cell)>,
) {
  headings = "Topic\tQuestion\tA\tB\tAnswer\tExplanation"
  ending = each("\n", "\r\n", "\r")
  var text = "{headings}", alone = Reading {}
  for (column, cell) in quoted {
    var cells: List<Text> = ["IT", "Which?", "this", "that", "So."]
    cells[column] = cell.written
    cells.insert(4, "B")
    row = "{ending}{cells.join("\t")}"
    text.add(row)
    alone.questions.extend(read_spreadsheet("{headings}{row}")?.questions else [])
  }

  expect alone.questions.size == quoted.size and read_spreadsheet(text) == alone
}

test "a row that a comma has given an extra cell is reported" {
  found =
    read_spreadsheet("Question,A,B,C,Answer\nHow many?,1,000,10,1,B") else panic("it's a table")
  expect found.questions == [] and found.problems.map(it => Int(it.line)) == [2]
}

test "a second table is read by its own headings" {
  text = "Topic,Question,A,B,Answer\nLaw,One?,x,y,A\n\nQuestion,Topic,A,B,Answer\nTwo?,Tax,x,y,A"
  expect prompts_in(text) == ["One?", "Two?"]
}

type Width = Int where 2 <= it <= 10
data Table { options: Width, answer_place: u8, has_extra_cell: Bool, has_mark: Bool }

test "each table's row is read just as it's headed, or is reported" (tables: List<Table>) {
  separator = each("\t", ",", ";")
  var files = List<Text>(), expected = List<List<Text>>()
  for table in tables {
    letters: List<Text> = ["A", "B", "C", "D", "E", "F", "G", "H", "I", "J"]
    options = List.filled_by(table.options, i => "choice {i}")
    var headings = letters[..table.options].list(), cells = copy options
    headings.insert(0, "Question")
    cells.insert(0, "Which?")
    place = Int(table.answer_place) % (cells.size + 1)
    headings.insert(place, "Answer")
    cells.insert(place, "B")
    if table.has_extra_cell { cells.insert(2, "and more") }
    mark = if table.has_mark { "\u{feff}" } else { "" }
    files.push("{mark}{headings.join(separator)}\n{cells.join(separator)}")
    if table.options <= 8 and not table.has_extra_cell { expected.push(options) }
  }

  found = read_spreadsheet(files.join("\n\n")) else Reading {}
  expect found.questions.map(it => it.options) == expected
  expect found.questions.all(it => it.prompt == "Which?" and it.answer.list() == [1])
  expect found.problems.size == tables.size - expected.size
}

expect prompts_in("Question,A,B,Answer\nWhich DNS section?,Question,Answer,B")
  == ["Which DNS section?"]
