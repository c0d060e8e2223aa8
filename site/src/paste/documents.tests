// Writes documents from their questions' parts, and checks that each part is read back into its own
// place, however much it looks like another.
import ./plain_text { read_plain_text }

table Wording | written: Str {
  plain       | "Is it?"
  two_lines   | "Read this.\nIs it?"
  list        | "Consider these.\n1. This\n2. That\nWhich is it?"
  comment     | "x = 1\n# note\nWhat is x?"
}

table Why     | written: Str {
  plain       | "So."
  one_item    | "One thing:\n1. This."
  two_items   | "Two things:\n1. This.\n2. That."
  long_items  | "\n1) This\nruns on.\n2) That\ntoo.\n3) And more.\nSo there."
  wrapped     | "It uses port\n443. That's all."
  lone_figure | "It uses port\n443."
  quarters    | "Sales were:\nQ1: up\nQ2: down"
}

type Numbering = unnumbered | from_one | from_two | all_ones | scattered

fn number_for(numbering: Numbering, place: Int) -> Text {
  match numbering {
    :unnumbered => ""
    :from_one => "{place + 1}. "
    :from_two => "Q{place + 2}) "
    :all_ones => "1. "
    :scattered => "{(place * 37 + 11) % 100}. "
  }
}

data Written { wording: Wording, why: Why?, has_gap_above: Bool, has_gap_inside: Bool }

test "each line goes to its own question, and to its own part of that" (
  numbering: Numbering,
  questions: List<Written>,
) {
  var text = ""
  for place, it in questions {
    // With no number, only a blank line can end an explanation.
    if it.has_gap_above or numbering == :unnumbered { text.add("\n") }
    text.add("{number_for(numbering, place)}{it.wording.written}\n")
    if it.has_gap_inside { text.add("\n") }
    text.add("A) x\n*B) y\n")
    if it.why is some(why) { text.add("Why: {why.written}\n") }
  }

  found = read_plain_text(text)
  expect found.problems == []
  expect found.questions.map(it => "{it.prompt}|{it.options.join(",")}|{it.explanation}")
    == questions.map(
      it => "{it.wording.written}|x,y|{(it.why?.written else "").trim().replace("\n", " ")}"
    )
}
