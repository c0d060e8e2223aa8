import ../rules/fixtures { set_of }
import ./shares { read_outline }
import ./spreadsheet { read_spreadsheet }
import ./steps { bank_with, paste_into, read_first }

table Space   | written: Str {
  plain       | " "
  no_break    | "\u{a0}"
  narrow      | "\u{202f}"
  wide        | "\u{2003}"
  ideographic | "\u{3000}"
}

type Spaces = List<Space> where it.size >= 1

// Puts each of the spaces in turn in place of a plain one.
fn respaced(text: Str, spaces: Spaces) -> Text {
  var written = ""
  for i, word in text.split(' ').list() {
    if i > 0 { written.add(spaces[i % spaces.size].written) }
    written.add(word)
  }

  written
}

test "every paste reads the same with any kind of space" (spaces: Spaces) {
  text = "# Tax law (30 %)\nQuestion 7\nIs it so? \n \nA) so it is\nB) no\nCorrect answer: A "
  expect read_first(text).questions.size == 1
  expect read_first(respaced(text, spaces)) == read_first(text)

  rows = "Topic,Question ,Option A,B,Answer\nTax law,7. Is it so?,so it is,no, A"
  expect read_spreadsheet(respaced(rows, spaces))?.questions == read_first(text).questions
  expect read_outline(respaced("2. Tax law: 30 %\n ", spaces), Bank())
    == read_outline("Tax law 30%", Bank())

  banked = respaced("7. Which port?", spaces)
  var bank = bank_with([banked])
  paste_into(edit bank, "{banked}\nA) 80\n*B) 443")
  expect bank.questions.map((_, it) => it.answer) == [set_of("B")]
}

test "correcting a question's answer leaves it in its topic" {
  var bank = bank_with(["Which port?"])
  paste_into(edit bank, "Which port?\nA) 80\n*B) 443")
  expect bank.questions.map((_, it) => (it.topic, it.answer)) == [("Web", set_of("B"))]
}

type Subject = web | law | general

test "a question is in the last topic that she gave it" (pastes: List<(Bool, Subject?, Bool)>) {
  var bank = Bank(), given = Map<Text, Text>()
  for (is_first, subject, is_table) in pastes {
    (prompt, topic) = (if is_first { "One?" } else { "Two?" }, subject?.name else "")
    text = if is_table {
      "Topic,Question,A,B,Answer\n{topic},{prompt},x,y,A"
    } else {
      "{if subject is none { "" } else { "# {topic}" }}\n{prompt}\n*A) x\nB) y"
    }

    paste_into(edit bank, text)
    if subject is not none { given[prompt] = topic }
    expect bank.questions.all(
      (_, it) => it.topic.lower_ascii() == (given.get(it.prompt) else "general")
    )
  }
}

test "copies disagree if their right options differ only in capitals that tell them apart" {
  (second, count) = each(("*A) MB\nB) Mb", 1), ("A) MB\n*B) Mb", 0))
  expect read_first("Bits?\n*A) Mb\nB) MB\n\nBits?\n{second}").disputed().size == count
}

type Few = Int where 0 <= it <= 2

test "what's found is what the bank gets, and no dropped answer goes unreported" (
  copies: List<(Few, Subject?, Few, Few)>,
) {
  var text = "Topic,Question,A,B,C,Answer"
  for (number, subject, order, answer) in copies {
    text.add(
      "\n{subject?.name else ""},Is {number}?,{["x,y,z", "Z,X,Y", "y,x,z"][order]},{["x", "y", "z"][answer]}"
    )
  }

  found = read_spreadsheet(text) else panic("it has headings")
  var bank = Bank()
  found.add_to(edit bank)
  expect found.distinct().map(it => (it.id, Bank().topic_for(it).lower_ascii(), it.answer))
    == bank.questions.map((id, it) => (id, it.topic.lower_ascii(), it.answer))

  at_odds = copies.filter(one => copies.any(other => other.0 == one.0 and other.3 != one.3))
  expect found.disputed().map(it => it.prompt).sorted()
    == Set.of(at_odds.map(it => "Is {it.0}?")).keys().sorted()
}
