import ../rules/fixtures { as_saved, set_of }
import ../rules/question { id_for }
import ./shares { read_outline }
import ./spreadsheet { read_spreadsheet }
import ./steps { paste_into, read_first }

// A bank as an earlier version may have saved it, with any number left in the wording.
fn bank_with(prompts: [Str]) -> Bank {
  options: List<Text> = ["80", "443"]
  var bank = Bank()
  for prompt in prompts {
    bank.add(Question {
      id: id_for(prompt, options),
      topic: "Web",
      prompt,
      options,
      answer: set_of("A"),
    })
  }

  bank
}

test "a question that was banked with its number isn't added again" {
  var bank = bank_with(["Question 1\nWhich port?"])
  paste_into(edit bank, "# Web\nQuestion 1\nWhich port?\nA) 80\n*B) 443")
  expect bank.questions.map((_, it) => (it.prompt, it.answer)) == [("Which port?", set_of("B"))]
}

test "pasting a bank's questions again keeps their ids, and so her attempts at them" (
  numbers: List<u8?>,
) {
  form = each("N. ", "QN: ", "Question #N) ", "Question N\n", "qN\n\n")
  var prompts = List<Text>(), text = "# Web\n"
  for i, number in numbers {
    label = number.map(it => form.replace("N", "{it}")) else ""
    prompts.push("{label}Port {i}?")
    text.add("{label}Port {i}?\nA) 80\n*B) 443\n\n")
  }

  var bank = bank_with(prompts.map(it => it[..]))
  ids = bank.questions.keys()
  paste_into(edit bank, text)
  expect bank.questions.keys() == ids and bank.questions.all((_, it) => it.answer == set_of("B"))
}

table Space   | written: Str {
  plain       | " "
  no_break    | "\u{a0}"
  narrow      | "\u{202f}"
  wide        | "\u{2003}"
  ideographic | "\u{3000}"
}

type Spaces = List<Space> where it.size >= 1

// Puts each of the spaces in turn in place of a plain one.
fn respaced(text: Str, spaces: Spaces) -> Text {
  var written = ""
  for i, word in text.split(' ').list() {
    if i > 0 { written.add(spaces[i % spaces.size].written) }
    written.add(word)
  }

  written
}

test "every paste reads the same with any kind of space" (spaces: Spaces) {
  text = "# Tax law (30 %)\nQuestion 7\nIs it so? \n \nA) so it is\nB) no\nCorrect answer: A "
  expect read_first(text).questions.size == 1
  expect read_first(respaced(text, spaces)) == read_first(text)

  rows = "Topic,Question ,Option A,B,Answer\nTax law,7. Is it so?,so it is,no, A"
  expect read_spreadsheet(respaced(rows, spaces))?.questions == read_first(text).questions
  expect read_outline(respaced("2. Tax law: 30 %\n ", spaces), Bank())
    == read_outline("Tax law 30%", Bank())

  banked = respaced("7. Which port?", spaces)
  var bank = bank_with([banked])
  paste_into(edit bank, "{banked}\nA) 80\n*B) 443")
  expect bank.questions.map((_, it) => it.answer) == [set_of("B")]
}

test "correcting a question's answer leaves it in its topic" {
  var bank = bank_with(["Which port?"])
  paste_into(edit bank, "Which port?\nA) 80\n*B) 443")
  expect bank.questions.map((_, it) => (it.topic, it.answer)) == [("Web", set_of("B"))]
}

type Subject = web | law | general

test "a question is in the last topic that she gave it" (pastes: List<(Bool, Subject?, Bool)>) {
  var bank = Bank(), given = Map<Text, Text>()
  for (is_first, subject, is_table) in pastes {
    (prompt, topic) = (if is_first { "One?" } else { "Two?" }, subject?.name else "")
    text = if is_table {
      "Topic,Question,A,B,Answer\n{topic},{prompt},x,y,A"
    } else {
      "{if subject is none { "" } else { "# {topic}" }}\n{prompt}\n*A) x\nB) y"
    }

    paste_into(edit bank, text)
    if subject is not none { given[prompt] = topic }
    expect bank.questions.all(
      (_, it) => it.topic.lower_ascii() == (given.get(it.prompt) else "general")
    )
  }
}

test "copies disagree if their right options differ only in capitals that tell them apart" {
  (second, count) = each(("*A) MB\nB) Mb", 1), ("A) MB\n*B) Mb", 0))
  expect read_first("Bits?\n*A) Mb\nB) MB\n\nBits?\n{second}").disputed().size == count
}

type Few = Int where 0 <= it <= 2

test "what's found is what the bank gets, and no dropped answer goes unreported" (
  copies: List<(Few, Subject?, Few, Few)>,
) {
  var text = "Topic,Question,A,B,C,Answer"
  for (number, subject, order, answer) in copies {
    text.add(
      "\n{subject?.name else ""},Is {number}?,{["x,y,z", "Z,X,Y", "y,x,z"][order]},{["x", "y", "z"][answer]}"
    )
  }

  found = read_spreadsheet(text) else panic("it has headings")
  var bank = Bank()
  found.add_to(edit bank)
  expect found.distinct().map(it => (it.id, Bank().topic_for(it).lower_ascii(), it.answer))
    == bank.questions.map((id, it) => (id, it.topic.lower_ascii(), it.answer))

  at_odds = copies.filter(one => copies.any(other => other.0 == one.0 and other.3 != one.3))
  expect found.disputed().map(it => it.prompt).sorted()
    == Set.of(at_odds.map(it => "Is {it.0}?")).keys().sorted()
}

test "pasting a question that was misread replaces it, and keeps its id and its pin" {
  options = "\nA) 80\n*B) 443"
  (text, saved) = each(
    ("Which?{options}\nAns: B", as_saved("Web", "Which?", "443 Ans: B", "")),
    (
      "Which?{options}\nReference: 4\nWhy: So.",
      as_saved("Web", "Which?", "443 Reference: 4", "So."),
    ),
    ("Read.\nRationale: leak\nWhich?{options}", as_saved("Web", "Read.", "443", "leak Which?")),
    ("Which?\nCategory: Logon{options}", as_saved("Logon", "Which?", "443", "")),
    ("Read.\nCategory: Logon\nWhich?{options}", as_saved("Web", "Which?", "443", "")),
    (
      "One?{options}\nWhy:\n1. This.\n2. That.\n\nWhich?{options}",
      as_saved("Web", "This.\n2. That.\n\nWhich?", "443", ""),
    ),
  )
  var bank = Bank(), fresh = Bank()
  bank.add(saved)
  bank.pin(saved.id)
  notes = Int(text.contains("Reference"))
  paste_into(edit fresh, "# Web\n{text}", problems: notes)
  mended = fresh.questions.values().last() else panic("it has a question")
  for _ in 0..2 {
    paste_into(edit bank, "# Web\n{text}", problems: notes)
    expect bank.questions.size == fresh.questions.size and bank.pins.has(saved.id)
    expect bank.questions[saved.id] == Question { ..mended, id: saved.id }
  }
}

test "a question that only begins like another doesn't replace it" {
  short = "Read.\nA) 80\n*B) 443\n\n"
  long = each("Read.\nRationale: leak\nA) 80\n*B) 443", "Read.\nCategory: Logon\nA) 80\n*B) 443")
  var bank = Bank()
  paste_into(edit bank, "# Web\n{short}")
  paste_into(edit bank, "# Web\n{each("", short)}{long}")
  expect bank.questions.size == 2
}

test "of two questions that were cut short into one, each gets its own place in the bank" {
  var bank = Bank()
  bank.add(as_saved("Web", "Read.", "443", "So."))
  text =
    ["leak", "crash"].map(it => "Read.\nRationale: {it}\nA) 80\n*B) 443\nWhy: So.\n\n").join("")
  for _ in 0..2 { paste_into(edit bank, "# Web\n{text}") }
  expect bank.questions.map((_, it) => it.prompt)
    == ["Read.\nRationale: leak", "Read.\nRationale: crash"]
}
