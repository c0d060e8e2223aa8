// Tells what each line of pasted questions looks like, by itself.
import unicode
import ../rules/question { option_for }
import ./shares { ends_with_share }

pub type Kind =
  | blank
  | heading(Text)
  | topic(Text)
  | category(Text)
  | option(position: Int, text: Text, is_starred: Bool)
  | answer(Text)
  | explanation(Text)
  | numbered(number: Int, text: Text)
  | lone_number(Int)
  | prose

// `number` counts from 1.
pub type Line {
  pub readonly number: Size,
  pub readonly text: Str,
  pub readonly follows_blank: Bool,
  pub readonly kind: Kind,
  kind_with_marks: Kind?,
}

// The rules on lists go by this. It's the line's `kind`, unless a byte order mark or a vertical tab
// is at either end, which `kind` passes over and this takes for text.
pub fn Line.strict_kind(self) -> read Kind {
  if @kind_with_marks is some(other) { other } else { @kind }
}

pub fn lines_of(whole: Str) -> List<Line> {
  var lines = List<Line>(), follows_blank = true
  for index, text in whole.lines() {
    (bare, trimmed) = (unicode.trim(text), text.trim())
    kind_with_marks = if trimmed.size > bare.size { some(classify(trimmed)) } else { none }
    lines.push(Line {
      number: index + 1,
      text,
      follows_blank,
      kind: classify(bare),
      kind_with_marks,
    })

    follows_blank = bare.is_empty()
  }

  lines
}

pub fn classify(line: Str) -> Kind {
  if line.is_empty() { return :blank }
  if line.starts_with("#") {
    name = line.trim_start_chars(ascii_set("#"))
    if name.starts_with(" ") or ends_with_share(name) { return :heading(name.trim()) }
  }

  labeled(line) else lettered(line) else numbered(line) else :prose
}

// Whether it begins with a label of one or two words, as "See also: chapter 4" does.
pub fn is_note(line: Str) -> Bool {
  (label, some(rest)) = line.cut(':') else return false
  1 <= label.words().list().size <= 2 and rest.trim_start() != rest
}

fn labeled(line: Str) -> Kind? {
  (label, some(rest)) = line.cut(':') else return none
  match label.trim().lower_ascii() {
    "topic" => :topic(rest.trim())
    "category" => :category(rest.trim())
    "answer" | "answers" | "ans" | "correct" | "correct answer" | "correct answers" =>
      :answer(rest.trim())
    "why" | "explanation" | "rationale" => :explanation(rest.trim())
    else => none
  }
}

// Reads "B) text", "b. text" or "(B) text", with a star in front if it's the right one.
fn lettered(line: Str) -> Kind? {
  (letter, text) = try split_marker(line.trim_prefix("*").trim_start().trim_prefix("("))
  :option(try option_for(letter), text, line.starts_with("*"))
}

// Reads "7. text", "Q7: text" or "Question #7) text", or a line that's just "Q7" or "Question 7".
fn numbered(line: Str) -> Kind? {
  if line.get(0) is some('Q' | 'q') and number_in(line) is some(number) {
    return :lone_number(number)
  }

  (marker, text) = try split_marker(line)
  :numbered(try number_in(marker), text)
}

fn number_in(marker: Str) -> Int? {
  lower = marker.lower_ascii()
  digits = lower.trim_prefix("question #").trim_prefix("question ").trim_prefix("q")
  digits.parse_digits(10)
}

// A marker has a space after it, which tells "3. Why" from "3.5 volts".
fn split_marker(line: Str) -> (Str, Str)? {
  (marker, some(rest)) = line.cut_in(ascii_set(").:")) else return none
  if rest.is_empty() or rest.trim_start() != rest { (marker, rest.trim()) } else { none }
}
