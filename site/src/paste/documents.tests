// Writes documents from their questions' parts, and checks that each part is read back into its own
// place, however much it looks like another.
import ./steps { read_first }

table Wording | written: Str {
  plain       | "Is it?"
  two_lines   | "Read this.\nIs it?"
  list        | "Consider these.\n1. This\n2. That\nWhich is it?"
  comment     | "x = 1\n# note\nWhat is x?"
  reasons     | "Read this.\nRationale: a leak\nWHY: none\nIs it?\nExplanation: so"
  log         | "Event: 4625\nCategory: Logon\nWhat is it?\ncategory: Other"
}

table Why     | written: Str {
  plain       | "So."
  one_item    | "One thing:\n1. This."
  two_items   | "Two things:\n1. This.\n2. That."
  long_items  | "\n1) This\nruns on.\n2) That\ntoo.\n3) And more.\nSo there."
  wrapped     | "It uses port\n443. That's all."
  lone_figure | "It uses port\n443."
  quarters    | "Sales were:\nQ1: up\nQ2: down"
}

type Numbering = unnumbered | from_one | from_two | all_ones | scattered

fn number_for(numbering: Numbering, place: Int) -> Text {
  match numbering {
    :unnumbered => ""
    :from_one => "{place + 1}. "
    :from_two => "Q{place + 2}) "
    :all_ones => "1. "
    :scattered => "{(place * 37 + 11) % 100}. "
  }
}

data Written { wording: Wording, why: Why?, has_gap_above: Bool, has_gap_inside: Bool }

test "each line goes to its own question, and to its own part of that" (
  numbering: Numbering,
  questions: List<Written>,
) {
  var text = ""
  for place, it in questions {
    // With no number, only a blank line can end an explanation.
    if it.has_gap_above or numbering == :unnumbered { text.add("\n") }
    text.add("{number_for(numbering, place)}{it.wording.written}\n")
    if it.has_gap_inside { text.add("\n") }
    text.add("A) x\n*B) y\n")
    if it.why is some(why) { text.add("Why: {why.written}\n") }
  }

  found = read_first(text)
  expect found.problems == []
  expect found.questions.map(it => "{it.prompt}|{it.options.join(",")}|{it.explanation}")
    == questions.map(
      it => "{it.wording.written}|x,y|{(it.why?.written else "").trim().replace("\n", " ")}"
    )
}

// Each has a word of its own in place of WORD.
table Extra   | written: Str {
  prose       | "WORD"
  numbered    | "7. WORD"
  first_item  | "1. WORD"
  second_item | "2. WORD"
  why         | "Why: WORD"
  rationale   | "Rationale: WORD"
  category    | "Category: WORD"
  topic       | "Topic: WORD"
  comment     | "# WORD"
  note        | "Reference: WORD"
  option      | "C) WORD"
  blank       | ""
}

type Extras = List<(u8, Extra)> where it.size <= 6

test "wherever lines are put in a document, each is kept or reported" (extras: Extras) {
  var lines: List<Text> = [
    "1. WORD", "A) WORD", "*B) WORD", "Why: WORD", "", "WORD", "*A) WORD", "B) WORD",
  ]
  for (place, extra) in extras { lines.insert(Int(place) % (lines.size + 1), extra.written) }
  words = List.filled_by(lines.size, i => "<{i + 1}>")
  found = read_first(List.filled_by(lines.size, i => lines[i].replace("WORD", words[i])).join("\n"))
  kept = found.questions.map(it => "{it.topic} {it.prompt} {it.options.join(" ")} {it.explanation}")

  // A question is reported by its first line, which stands for the rest, and for its heading.
  left_out = found.problems.filter(
    it => it.fault is :no_prompt | :too_few_options | :bad_options | :no_answer
  )
  var is_in_left_out = false
  for i, line in lines {
    if left_out.any(it => it.line == i + 1) { is_in_left_out = true }
    if found.questions.any(it => it.prompt.contains(words[i])) { is_in_left_out = false }
    if line.is_empty() or is_in_left_out or found.problems.any(it => it.line == i + 1) { continue }

    // A heading that stands apart needn't have any questions.
    is_heading = ["#", "Topic", "Category"].any(start => line.starts_with(start))
    stands_apart = i == 0 or lines[i - 1].is_empty()
    if is_heading and (stands_apart or left_out.any(it => it.line > i)) { continue }
    expect kept.any(text => text.contains(words[i]))
  }
}

type Fate = continues | reported | answers | explains

table Below      | written: Str           | fate: Fate {
  words          | "by default"           | :continues
  time           | "at 10:30"             | :continues
  address        | "https://example.com"  | :continues
  sentence       | "one of these: x"      | :continues
  no_label       | ": x"                  | :continues
  reference      | "Reference: chapter 4" | :reported
  two_words      | "  See also: A and C"  | :reported
  foreign        | "Réf. 2: page 9"       | :reported
  short_answer   | "ANS: a, c"            | :answers
  plural_answer  | "answers: A and C."    | :answers
  correct_answer | "Correct Answers: CA." | :answers
  explanation    | "Why: So."             | :explains
}

test "an option has just its own words, whatever is written below it" (drawn: List<Below>) {
  // An answer or an explanation ends the option.
  run_on = drawn.filter(it => it.fate is :continues | :reported)
  lines = (run_on + drawn.filter(it => it.fate is :answers | :explains)).map(it => "\n{it.written}")
  found = read_first("Which?\n*A) 22\nB) 25\nNote: old\n*C) 443{lines.join("")}")

  last = run_on.filter(it => it.fate is :continues).map(it => " {it.written}").join("")
  expect found.questions.map(it => (it.options.join("|"), it.answer.list()))
    == [("22|25 Note: old|443{last}", [0, 2])]
  expect found.problems.map(it => Int(it.line))
    == List.filled_by(run_on.size, i => 6 + i).filter(line => run_on[line - 6].fate is :reported)
}
