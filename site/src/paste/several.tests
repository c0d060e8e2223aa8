import ../rules/question { letter }
import ./spreadsheet { read_spreadsheet }
import ./steps { read_first }

const choose_two = "(Choose two.)"

fn ports(brackets: Str, stars: Str, ending: Str) -> Text {
  options =
    ["A) 22", "B) 25", "C) 443", "D) 80"].map(it => "{if stars.has(it[0]) { "*" } else { "" }}{it}")
  "Which ports are encrypted? {brackets}\n{options.join("\n")}\n{ending}\n\n"
}

// The right letters of each question that's found, and the fault of each that isn't.
fn read(text: Str) -> List<Text> {
  found = read_first(text)
  found.questions.map(it => it.answer.list().map(letter).join(""))
    + found.problems.map(it => "{it.fault.name}")
}

test "copies agree however their set is written, and disagree if their sets differ" {
  four = ports(choose_two, "AC", "")
    + ["Answer: A, C", "Answer: c and a", "Correct Answer: AC"]
      .map(it => ports(choose_two, "", it))
      .join("")
  expect read(four) == ["AC", "AC", "AC", "AC"]
  expect read_first(four).distinct().size == 1 and read_first(four).disputed() == []
  expect read_first(four + ports(choose_two, "", "Answer: A, D")).disputed().size == 1
}

test "copies disagree if one's set is part of the other's" {
  (first, second) = (each("A", "AC", "ABC"), each("A", "AC", "ABC"))
  expect read_first(ports("", first, "") + ports("", second, "")).disputed().size
    == Int(first != second)
}

test "an Answer cell gives the same question as the stars" {
  rows = "Question,A,B,C,D,Answer\nWhich ports are encrypted? {choose_two},22,25,443,80,{each("A;C", `"A, C"`)}"
  expect read_spreadsheet(rows)?.questions == read_first(ports(choose_two, "AC", "")).questions
}

test "an answer that's an option's text names that option alone" {
  text = each("AC", "A and C", "A, C")
  expect read("Mains power is?\nA) DC\nB) {text}\nC) Neither\nAnswer: {text}{each("", ".")}")
    == ["B"]
}

test "a set that can't be right is reported, with the reason" {
  for (brackets, stars, ending, expected) in [
    (choose_two, "", "Answer: A", "wrong_number"),
    (choose_two, "", "Answer: A, B, C", "wrong_number"),
    (choose_two, "", "Answer: A, E", "no_such_option"),
    (choose_two, "", "Answer: A, z", "no_such_option"),
    (choose_two, "", "Answer: A, A", "repeated_letter"),
    (choose_two, "AC", "Answer: A, D", "answers_differ"),
    (choose_two, "AC", "Answer: C, A", "AC"),
    ("", "AC", "Answer: A", "answers_differ"),
    ("", "A", "Answer: C", "answers_differ"),
    ("", "", "Answer: A\nAnswer: C", "answers_differ"),
    ("", "", "Answer: A, B, and C", "ABC"),
    ("", "", "Answer: ABCD", "all_marked"),
    ("", "", "Answer: bad", "unknown_answer"),
    ("", "", "Answer: A and", "unknown_answer"),
  ] {
    expect read(ports(brackets, stars, ending)) == [expected]
  }
}

test "brackets that hold just Choose or Select and a number have to match what's marked" {
  brackets = each("(Select 3)", "(choose THREE)", "( Select  three. )", "(TCP (Choose\n03))")
  expect read(ports(brackets, "ABC", "") + ports(brackets, "AC", "")) == ["ABC", "wrong_number"]
  expect read(
    ports(
      each("(Choose one)", "(Select 0)", "(Select ten)", "(Select 99999999999999999999)"),
      "AC",
      "",
    )
  ) == ["wrong_number"]
}

test "any other wording says nothing about how many are right" {
  wording = each(
    "In how many ways can you choose 2 of 4?",
    "(4 choose 2)",
    "(Choose 2 of 4)",
    "(Select all)",
    "[Choose two]",
    "(Choose two",
  )
  expect read(ports(wording, "A", "")) == ["A"]
}

type Place = Int where 0 <= it <= 4

table Separator | written: Str {
  nothing       | ""
  comma         | ","
  semicolon     | "; "
  space         | " "
  word          | " AND "
  both          | ", and "
}

test "letters are read in any order, however they're separated" (
  first: Place,
  others: List<(Separator, Place)>,
) {
  var written = letter(first), given: List<Text> = [letter(first)]
  for (separator, place) in others {
    written.add("{separator.written}{letter(place)}")
    given.push(letter(place))
    expected: Text = match given.size {
      _ if given.has("E") => "no_such_option"
      size if Set.of(given).size < size => "repeated_letter"
      4 => "all_marked"
      else => given.sorted().join("")
    }

    expect read(ports("", "", "Answer: {written}")) == [expected]
  }
}
