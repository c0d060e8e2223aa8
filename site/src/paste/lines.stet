// Tells what a line of pasted questions looks like.
import unicode
import ../rules/question { option_for }
import ./shares { ends_with_share }

pub type Kind =
  | blank
  | heading(Text)
  | topic(Text)
  | category(Text)
  | option(position: Int, text: Text, is_starred: Bool)
  | answer(Text)
  | explanation(Text)
  | numbered(number: Int, text: Text)
  | lone_number(Int)
  | prose

// `number` counts from 1. `kind` passes over a byte order mark or a vertical tab at either end of
// the line, and `strict_kind` takes one for text. The rules on lists go by that.
pub data Line { number: Size, text: Str, follows_blank: Bool, kind: Kind, strict_kind: Kind }

pub fn lines_of(whole: Str) -> List<Line> {
  var lines = List<Line>(), follows_blank = true
  for index, text in whole.lines() {
    (bare, trimmed) = (unicode.trim(text), text.trim())
    kind = classify(bare)
    strict_kind = if trimmed.size == bare.size { kind } else { classify(trimmed) }
    lines.push(Line { number: index + 1, text, follows_blank, kind, strict_kind })
    follows_blank = bare.is_empty()
  }

  lines
}

pub fn classify(line: Str) -> Kind {
  if line.is_empty() { return :blank }
  if line.starts_with("#") {
    name = line.trim_start_chars(ascii_set("#"))
    if name.starts_with(" ") or ends_with_share(name) { return :heading(name.trim()) }
  }

  labeled(line) else lettered(line) else numbered(line) else :prose
}

// Whether a line numbered 1 begins a list, as it does if 2 comes before the wording ends.
pub fn begins_list(number: Int, below: [Str]) -> Bool {
  if number != 1 { return false }
  next = below.first_where(
    line => classify(line.trim()) is not :blank | :prose | :explanation(_) | :category(_)
  ) else return false
  classify(next.trim()) is :numbered(2, _)
}

// Whether these lines are the rest of one paragraph of wording, which may hold a list, and then its
// options.
pub fn leads_to_options(below: [Str]) -> Bool {
  var items = 0, has_ended = false
  for line in below {
    match classify(line.trim()) {
      :option(position, _, _) => return position == 0 and items != 1
      :heading(name) if ends_with_share(name) => return false
      :blank | :topic(_) | :answer(_) => has_ended = true
      :numbered(number, _) if number == items + 1 and not has_ended => items += 1
      :prose | :heading(_) | :explanation(_) | :category(_) if not has_ended => {}
      else => return false
    }
  }

  false
}

// Whether this is the next number that begins a line, before any option.
pub fn comes_again(number: Int, below: [Str]) -> Bool {
  for line in below {
    match classify(line.trim()) {
      :numbered(next, _) | :lone_number(next) => return next == number
      :option(_, _, _) => return false
      else => {}
    }
  }

  false
}

// A question's wording, less the number in front of it or on the line above it. The 1 of a list
// isn't its number, and nor is the 404 of "404: what is it?".
pub fn without_number(wording: Str) -> Text {
  (first, others) = wording.cut('\n')
  below = others else ""
  if first.cut(':').0.parse_digits(10) is not none { return wording }
  rest: Text = match classify(first.trim()) {
    :lone_number(_) => below
    :numbered(number, text) if not begins_list(number, below.lines()) => "{text}\n{below}"
    else => wording
  }

  if rest.is_blank() { wording } else { rest.trim() }
}

// Whether it begins with a label of one or two words, as "See also: chapter 4" does.
pub fn is_note(line: Str) -> Bool {
  (label, some(rest)) = line.cut(':') else return false
  1 <= label.words().list().size <= 2 and rest.trim_start() != rest
}

fn labeled(line: Str) -> Kind? {
  (label, some(rest)) = line.cut(':') else return none
  match label.trim().lower_ascii() {
    "topic" => :topic(rest.trim())
    "category" => :category(rest.trim())
    "answer" | "answers" | "ans" | "correct" | "correct answer" | "correct answers" =>
      :answer(rest.trim())
    "why" | "explanation" | "rationale" => :explanation(rest.trim())
    else => none
  }
}

// Reads "B) text", "b. text" or "(B) text", with a star in front if it's the right one.
fn lettered(line: Str) -> Kind? {
  (letter, text) = try split_marker(line.trim_prefix("*").trim_start().trim_prefix("("))
  :option(try option_for(letter), text, line.starts_with("*"))
}

// Reads "7. text", "Q7: text" or "Question #7) text", or a line that's just "Q7" or "Question 7".
fn numbered(line: Str) -> Kind? {
  if line.get(0) is some('Q' | 'q') and number_in(line) is some(number) {
    return :lone_number(number)
  }

  (marker, text) = try split_marker(line)
  :numbered(try number_in(marker), text)
}

fn number_in(marker: Str) -> Int? {
  lower = marker.lower_ascii()
  digits = lower.trim_prefix("question #").trim_prefix("question ").trim_prefix("q")
  digits.parse_digits(10)
}

// A marker has a space after it, which tells "3. Why" from "3.5 volts".
fn split_marker(line: Str) -> (Str, Str)? {
  (marker, some(rest)) = line.cut_in(ascii_set(").:")) else return none
  if rest.is_empty() or rest.trim_start() != rest { (marker, rest.trim()) } else { none }
}
