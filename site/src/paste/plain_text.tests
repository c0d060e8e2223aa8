import ../rules/question { id_for, letter }
import ./draft { Fault }
import ./steps { paste_into, read_first }

fn summary(text: Str) -> List<Text> {
  found = read_first(text)
  expect found.problems == []
  found.questions.map(
    it => "{Bank().topic_for(it)}|{it.prompt}|{it.options.join(",")}|{it.answer.list().map(letter).join("")}"
  )
}

fn faults(text: Str) -> List<(Int, Fault)> {
  read_first(text).problems.map(it => (Int(it.line), it.fault))
}

test "an answer can be starred, or given by its letter or its text" {
  ending =
    each("*B) no", "b. no\nAnswer: b", "(B) no\n\nANSWER: No", "B: no\r\nCorrect answer: B) no")
  expect summary("Q1. Is it?\nA) yes\n{ending}") == ["General|Is it?|yes,no|B"]
}

test "a heading gives its topic and its share to the questions below it" {
  text = "# Law (60%)\nOne?\n*A) x\nB) y\n\nTwo?\n*A) x\nB) y\nTopic: Part 2\nThree?\n*A) x\nB) y"
  expect summary(text) == ["Law|One?|x,y|A", "Law|Two?|x,y|A", "Part 2|Three?|x,y|A"]
  expect read_first(text).shares.map(it => "{it.topic} {it.share}") == ["Law 60.00"]
}

test "a topic after a question belongs to that question" {
  gap = each("\n", "\n\n")
  expect summary(
    "One?\nA) x\nB) y\nAnswer: A\nTopic: Law{gap}Two?\nA) x\nB) y\nAnswer: B\nTopic: Tax"
  ) == ["Law|One?|x,y|A", "Tax|Two?|x,y|B"]
}

test "a topic between an answer and its explanation belongs to that question" {
  text = "# Exam\nOne?\nA) x\nB) y\nAnswer: A\nTopic: Law\nWhy: So."
  expect read_first(text).questions.map(it => (it.topic, it.explanation)) == [("Law", "So.")]
}

type Place = Int where 1 <= it <= 5

test "a topic anywhere among a question's lines is that question's alone" (places: List<Place?>) {
  star = each("", "*")
  var text = "# Exam"
  for place in places {
    var lines: List<Text> = ["One?", "{star}A) x", "B) y", "Answer: A", "Why: So."]
    if place is some(at) { lines.insert(at, "Topic: Law") }
    text.add("\n\n{lines.join("\n")}")
  }

  expect summary(text) == places.map(it => "{if it is none { "Exam" } else { "Law" }}|One?|x,y|A")
}

test "a numbered question can have paragraphs, lists and code" {
  prompt = "Read this.\n\nif x:\n  # note\n1. First\n3.5 volts?"
  expect summary("4. {prompt}\n\n*A) a long\noption\nB) y")
    == ["General|{prompt}|a long option,y|A"]
}

test "a numbered question's list can be a paragraph of its own" {
  prompt = "Consider these.\n\n1. First\n2. Second\n\nWhich is true?"
  expect summary("4. {prompt}\n*A) x\nB) y") == ["General|{prompt}|x,y|A"]
}

test "a question that's pasted under two numbers goes into the bank once" {
  question = "Which port does HTTPS use?\nA. 80\nB. 443\nAnswer: B"
  var bank = Bank()
  paste_into(edit bank, "Question 1\n{question}\n\nQUESTION #7\n{question}")
  expect bank.questions.values().map(it => it.prompt) == ["Which port does HTTPS use?"]
}

table Label     | written: Str {
  word          | "Question "
  capitals      | "QUESTION "
  hash          | "question #"
  initial       | "Q"
  small_initial | "q"
}

table Join      | written: Str {
  own_line      | "\n"
  own_paragraph | " \r\n\r\n"
  stop          | ".\n"
  same_line     | ": "
}

table Ending  | written: Str {
  option      | "\n"
  answer      | "\nAnswer: A\n"
  explanation | "\nWhy: So.\n"
  blank_line  | "\n\n"
}

test "however questions are numbered, their wording and ids are the same" (
  numberings: List<(Label, u16, Join, Ending)>,
) {
  var text = ""
  for (label, number, join, ending) in numberings {
    text.add("{label.written}{number}{join.written}Is it?\n*A) x\nB) y{ending.written}")
  }

  expect summary(text) == List.filled(numberings.size, "General|Is it?|x,y|A")
  expect read_first(text).questions
    .all(it => it.id == id_for("Is it?", ["x", "y"]) and it.explanation is "" | "So.")
}

type Gaps = List<Bool> where 2 <= it.size <= 6

test "however a list is spaced, it stays in its question" (gaps: Gaps, join: Join) {
  // Where an item's number is also the next question's, the test below applies.
  number = each(1, 40)
  item = each("Item", "An item that\nruns on")
  var prompt = "Consider these."
  for i, has_gap in gaps { prompt.add("{"\n".repeat(1 + Int(has_gap))}{i + 1}. {item}") }
  question = "Q{number}{join.written}{prompt}\n\n*A) x\nB) y\n\n"
  expect summary("{question}1. Next?\n*A) x\nB) y\n\n{question}")
    == ["General|{prompt}|x,y|A", "General|Next?|x,y|A", "General|{prompt}|x,y|A"]
}

test "a question that lacks options doesn't take the next one as its list" {
  start = each("1. Oops?\n\n2.", "9. Oops?\n\n1.", "2. Oops?\n\n1. This\n2. That\n\n3.")
  found = read_first("{start} One?\n*A) x\nB) y\n\n2. Two?\n*A) x\nB) y")
  expect found.questions.map(it => it.prompt) == ["One?", "Two?"] and found.problems.size == 1
}

test "wording that only looks like a number is kept" {
  prompt =
    each("Q4 sales fell. Why?", "Question 7 was hard?", "Which follows?\nQ3", "7", "#7", "Question")
  expect summary("{prompt}\n*A) x\nB) y") == ["General|{prompt}|x,y|A"]
}

test "an option or an explanation can run on to a line that looks like a number" {
  text = "When?\nA) In\nQ3\nB) In\nQ4\nAnswer: B\nWhy: It fell in\nQ4"
  expect summary(text) == ["General|When?|In Q3,In Q4|B"]
  expect read_first(text).questions[0].explanation == "It fell in Q4"
}

test "an explanation runs to the next blank line" {
  found = read_first("One?\n*A) x\nB) y\nWhy: It is\nso.\n\nTwo?\n*A) x\nB) y")
  expect found.questions.map(it => it.explanation) == ["It is so.", ""]
}

test "a bad question is reported by its line, and the rest are kept" {
  text = "One?\nA) x\nB) y\n\nTwo?\n*A) x\nB) y\n\nA stray line\n\nThree?\n*A) x\n*B) y"
  expect faults(text) == [(1, :no_answer), (9, :too_few_options), (11, :all_marked)]
  expect read_first(text).questions.size == 1
}

test "an answer that names every option is reported" {
  expect faults("One?\nA) x\nB) y\nAnswer: {each("A, B", "A and B", "AB")}") == [(1, :all_marked)]
}

test "an answer that's neither an option nor several letters is never guessed at" {
  answer = each("C", "A) y", "A. x, B. y", "")
  expect faults("One?\nA) x\nB) y\nAnswer: {answer}") == [(1, :unknown_answer)]
}

test "the answer .c is the option with that text, and not option C" {
  expect summary("C source?\nA) .c\nB) .h\nC) .o\nAnswer: .c") == ["General|C source?|.c,.h,.o|A"]
}

table Lookalike | written: Str {
  source        | ".c"
  archive       | ".a"
  call          | "a()"
  other_call    | "B()"
  range         | "..b"
  bits          | "Mb"
  bytes         | "MB"
  germ          | "E. coli"
}

test "an answer names the same option by its text as by its letter" (drawn: Set<Lookalike>) {
  all = drawn.keys().map(it => "{it.written}") + ["this", "that"]
  options = all.first_items(8)
  lines = List.filled_by(options.size, i => "{letter(i)}) {options[i]}").join("\n")
  for right, option in options {
    name = letter(right)
    for given in [option, name, "({name})", "{name}.", "({name}).", "{name}) {option}"] {
      expect read_first("Which?\n{lines}\nAnswer: {given}").questions.map(it => it.answer.list())
        == [[right]]
    }
  }
}

expect faults("Which unit?\nA) Mb\nB) MB\nAnswer: mb") == [(1, :unknown_answer)]
expect faults("One?\n*A) x\nC) y") == [(1, :bad_options)]
expect faults("Q1\nOne?\n\nQ2\nTwo?\n*A) x\nB) y") == [(1, :too_few_options)]
expect faults("*A) x\nB) y") == [(1, :no_prompt)]

test "any text can be read without a panic" (text: Text) { _ = read_plain_text(text, Bank()) }

test "a no-break space neither repeats a question nor hides an option" {
  text = "Which port?\n*A) x\nB) y\nC) z\n\n7.\u{a0}Which\u{a0}port?\n*A) x\nB) y\nC)\u{a0}z"
  expect summary(text) == ["General|Which port?|x,y,z|A", "General|Which port?|x,y,z|A"]
}

test "a title just above a heading is reported, and doesn't swallow it" {
  text = "Practice test 1\n# Networking (35%)\nWhich port?\nA) 80\n*B) 443"
  found = read_first(text)
  expect found.questions.map(it => (it.topic, it.prompt)) == [("Networking", "Which port?")]
  expect found.shares.map(it => "{it.topic} {it.share}") == ["Networking 35.00"]
  expect faults(text) == [(1, :too_few_options)]
}

table Above   | written: Str {
  title       | "Practice test 1"
  numbered    | "1. Basics"
  next_number | "2. More"
  lone_number | "Q7"
  comment     | "# note"
  blank       | ""
  option      | "A) x"
  question    | "One?\n*A) x\nB) y"
  answer      | "Answer: A"
  explanation | "Why: So."
}

test "whatever is above a heading with a share, it reads as it would after a blank line" (
  above: List<Above>,
) {
  start = each("# Tax law ", "  ## Tax law", "#Tax law ")
  share = each("(30%)", "( 30.0 % ) ", "(25–35%)", "(25% to 35%)")
  before = above.map(it => "{it.written}\n").join("")
  rest = "{start}{share}\nLast?\n*A) x\nB) y"
  found = read_first("{before}{rest}")
  expect found.questions.last().map(it => "{it.topic}|{it.prompt}") == "Tax law|Last?"
  expect found.shares.map(it => "{it.topic} {it.share}") == ["Tax law 30.00"]
  expect found == read_first("{before}\n{rest}")
}

test "a comment that doesn't end with a share in brackets stays in its question" {
  comment = each(
    "# add 35%",
    "# retries (3)",
    "# odd (10 % 3)",
    "# tip (about 10%)",
    "# zoom (150%)",
    "# tax (35%) is added",
    "# mix(3, 50%)",
    "#include <stdio.h>",
    "x = 1 # rate (35%)",
  )
  expect summary("What is x?\n{comment}\n*A) x\nB) y") == ["General|What is x?\n{comment}|x,y|A"]
}

// The wording and the explanation of each question.
fn explained(text: Str) -> List<(Text, Text)> {
  found = read_first(text)
  expect found.problems == []
  found.questions.map(it => (it.prompt, it.explanation))
}

const https = "Which port does HTTPS use?"
const ssh = "Which port does SSH use?"

test "a number in an explanation doesn't begin the next question" {
  (first, second) = each(("", ""), ("1. ", "2. "), ("2. ", "3. "))
  why = each(
    "Remember two things:\n1. Port 80 is plain HTTP.\n2. Port 443 adds TLS.",
    "HTTPS uses port\n443. Port 80 is for HTTP.",
  )
  expect explained("{first}{https}\nA) 80\n*B) 443\nWhy: {why}\n\n{second}{ssh}\n*A) 22\nB) 23")
    == [(https, why.replace("\n", " ")), (ssh, "")]
}

test "a numbered question can run on from an explanation" {
  expect explained("1. {https}\nA) 80\n*B) 443\nWhy: So.\n2. {ssh}\n*A) 22\nB) 23")
    == [(https, "So."), (ssh, "")]
}

test "a question of several paragraphs can run on from an explanation, if its number says so" {
  prompt = "Read this.\n7. Line seven\n\nIs it?"
  (why, number) = each(("So.", "5."), ("So:\n1. This.", "5."), ("So.", "Question 9:"))
  expect explained("4. One?\n*A) x\nB) y\nWhy: {why}\n{number} {prompt}\n*A) x\nB) y")
    == [("One?", why.replace("\n", " ")), (prompt, "")]
}

test "an explanation can wrap just before the next question's number" {
  expect explained(
    "1. One?\n*A) x\nB) y\nWhy: It's layer\n2. So.{each("\n", "\n\n")}2. Two?\n*A) x\nB) y"
  ) == [("One?", "It's layer 2. So."), ("Two?", "")]
}

test "an explanation's list can end just above a heading, a label or a number" {
  next = each("# Law (5%)", "Topic: Law", "Question 2", "Answer: A")
  expect explained("One?\n*A) x\nB) y\nWhy:\n1. This.\n2. That.\n{next}\nTwo?\n*A) x\nB) y")
    == [("One?", "1. This. 2. That."), ("Two?", "")]
}

expect faults("1. One?\n*A) x\nB) y\nWhy: So.\n2. Oops?\n\n3. Three?\n*A) x\nB) y")
  == [(5, :too_few_options)]

expect explained("0. One?\n*A) x\nB) y\nWhy:\n1. This.\n2. That.\n7. Two?\n*A) x\nB) y")
  == [("One?", "1. This. 2. That."), ("Two?", "")]

const request = "Read this change request.\nChange: reboot the server\nRationale: memory leak\nWhat is missing from it?"

test "a label above the options is wording, and one below them isn't" {
  (above, below, topic) = each(
    ("", "", "Change control"),
    ("\nCategory: Logon", "", "Change control"),
    ("", "\nCategory: Logon", "Logon"),
  )
  text = "# Change control (100%)\n\n1. {request}{above}\n*A) A rollback plan\nB) A reason{below}\n"
    + "Why: Every change needs one."
  expect summary(text) == ["{topic}|{request}{above}|A rollback plan,A reason|A"]
  expect explained(text) == [("{request}{above}", "Every change needs one.")]
}

test "a topic in a question's wording labels it, and the wording goes on" {
  start = each(
    "Read this.\nTopic: Law",
    "Question 1\nTopic: Law\nRead this.",
    "Q1\nCategory: Law\nRead this.",
  )
  expect summary("# Exam\n{start}\nIs it?\n*A) x\nB) y\n\nTwo?\n*A) x\nB) y")
    == ["Law|Read this.\nIs it?|x,y|A", "Exam|Two?|x,y|A"]
}

test "a numbered question's labels can be paragraphs, or come between the items of its list" {
  prompt = "Read this.\n\nCategory: Logon\n\n1. This\nRationale: so\n2. That\n\nWhy: none\n\nIs it?"
  expect summary("4. {prompt}\n*A) x\nB) y") == ["General|{prompt}|x,y|A"]
}

test "a category below a title still heads the questions" {
  found = read_first("Practice test\n\nCategory: Law\n\nOne?\n*A) x\nB) y")
  expect found.questions.map(it => it.topic) == ["Law"] and found.problems.size == 1
}

expect explained("One?\nA) x\nWhy: No.\n*B) y\nRationale:\nYes.") == [("One?", "No. Yes.")]
expect faults("One?\nTopic: Law\n*A) x\nB) y\nCategory: Tax") == [(2, :unused_topic)]

test "a note under the last option is reported, and its question is added without it" {
  found = read_first(
    "{https}\nA) 80\n{each("*B) 443\nReference: chapter 4", "B) 443\nReference: chapter 4\nAnswer: B")}"
  )
  expect found.questions.map(it => (it.options.join(","), it.answer.list())) == [("80,443", [1])]
  expect found.problems.map(it => (Int(it.line), it.excerpt)) == [(4, "Reference: chapter 4")]
}

expect summary("{https}\nA) 80\n{each("*", "")}B) 443\nAns: B") == ["General|{https}|80,443|B"]
expect summary("{https}\nA) 80\n*B) 443\nby default") == ["General|{https}|80,443 by default|B"]

test "several answers can have a label in the plural, or a full stop" {
  answer = each("Answers: A, C", "Correct answers: A and C", "Answer: A, C.")
  expect summary("Which?\nA) 22\nB) 25\nC) 443\n{answer}") == ["General|Which?|22,25,443|AC"]
}

expect summary("Which?\nAnswers:\n*A) x\nB) y") == ["General|Which?\nAnswers:|x,y|A"]

test "a byte order mark is no part of a line, but hides it from the rules on lists" {
  expect summary("One?\n\u{feff}*A) x\nB) y") == ["General|One?|x,y|A"]
  expect faults("1. One?\n*A) x\nB) y\nWhy: So.\n7. Two?\n\u{feff}*A) x\nB) y")
    == [(1, :bad_options)]
}
