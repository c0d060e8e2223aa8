import ../rules/fixtures { as_saved, set_of }
import ./lines { lines_of }
import ./steps { bank_with, paste_into }

test "a question that was banked with its number isn't added again" {
  var bank = bank_with(["Question 1\nWhich port?"])
  paste_into(edit bank, "# Web\nQuestion 1\nWhich port?\nA) 80\n*B) 443")
  expect bank.questions.map((_, it) => (it.prompt, it.answer)) == [("Which port?", set_of("B"))]
}

test "pasting a bank's questions again keeps their ids, and so her attempts at them" (
  numbers: List<u8?>,
) {
  form = each("N. ", "QN: ", "Question #N) ", "Question N\n", "qN\n\n")
  var prompts = List<Text>(), text = "# Web\n"
  for i, number in numbers {
    label = number.map(it => form.replace("N", "{it}")) else ""
    prompts.push("{label}Port {i}?")
    text.add("{label}Port {i}?\nA) 80\n*B) 443\n\n")
  }

  var bank = bank_with(prompts.map(it => it[..]))
  ids = bank.questions.keys()
  paste_into(edit bank, text)
  expect bank.questions.keys() == ids and bank.questions.all((_, it) => it.answer == set_of("B"))
}

test "pasting a question that was misread replaces it, and keeps its id and its pin" {
  options = "\nA) 80\n*B) 443"
  (text, saved) = each(
    ("Which?{options}\nAns: B", as_saved("Web", "Which?", "443 Ans: B", "")),
    (
      "Which?{options}\nReference: 4\nWhy: So.",
      as_saved("Web", "Which?", "443 Reference: 4", "So."),
    ),
    ("Read.\nRationale: leak\nWhich?{options}", as_saved("Web", "Read.", "443", "leak Which?")),
    ("Which?\nCategory: Logon{options}", as_saved("Logon", "Which?", "443", "")),
    ("Read.\nCategory: Logon\nWhich?{options}", as_saved("Web", "Which?", "443", "")),
    (
      "One?{options}\nWhy:\n1. This.\n2. That.\n\nWhich?{options}",
      as_saved("Web", "This.\n2. That.\n\nWhich?", "443", ""),
    ),
  )
  var bank = Bank(), fresh = Bank()
  bank.add(saved)
  bank.pin(saved.id)
  notes = Int(text.contains("Reference"))
  paste_into(edit fresh, "# Web\n{text}", problems: notes)
  mended = fresh.questions.values().last() else panic("it has a question")
  for _ in 0..2 {
    paste_into(edit bank, "# Web\n{text}", problems: notes)
    expect bank.questions.size == fresh.questions.size and bank.pins.has(saved.id)
    expect bank.questions[saved.id] == Question { ..mended, id: saved.id }
  }
}

test "a question that only begins like another doesn't replace it" {
  short = "Read.\nA) 80\n*B) 443\n\n"
  long = each("Read.\nRationale: leak\nA) 80\n*B) 443", "Read.\nCategory: Logon\nA) 80\n*B) 443")
  var bank = Bank()
  paste_into(edit bank, "# Web\n{short}")
  paste_into(edit bank, "# Web\n{each("", short)}{long}")
  expect bank.questions.size == 2
}

test "of two questions that were cut short into one, each gets its own place in the bank" {
  var bank = Bank()
  bank.add(as_saved("Web", "Read.", "443", "So."))
  text =
    ["leak", "crash"].map(it => "Read.\nRationale: {it}\nA) 80\n*B) 443\nWhy: So.\n\n").join("")
  for _ in 0..2 { paste_into(edit bank, "# Web\n{text}") }
  expect bank.questions.map((_, it) => it.prompt)
    == ["Read.\nRationale: leak", "Read.\nRationale: crash"]
}

// The old reader shares `classify` and `read_share` with today's, so this notices if a change to
// those changes what it makes of a paste.
test "the old reader still makes the old mistakes" {
  text = """
    # 2.0 Law (25-35%)
    1. Read.
    Rationale: leak
    Category: Logon
    A) x
    *B) y
    Ans: B
    Why: So.
    Why: Two things:
    1. This.

    Which?
    Answer:
    A) x
    B) y
    See: page 4
    Correct answers: B
    Correct answer: A
    """
  expect old_drafts(lines_of(text), Bank()).map(
    it => "{it.topic}|{it.prompt}|{it.options.join(",")}|{it.answers.join(",")}|{it.explanation}"
  )
    == [
      "Logon|Read.|x,y Ans: B||Two things:",
      "2.0 Law|This.\n\nWhich?\nAnswer:|x,y See: page 4 Correct answers: B|A|",
    ]
}
