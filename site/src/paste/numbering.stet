// Tells a question's number from an item of a list, or a figure that happens to begin a line.
import ./draft { Draft }
import ./lines { Line, classify, lines_of }
import ./open_draft { OpenDraft }
import ./shares { ends_with_share }

// Whether a line that has this number begins a question, rather than continuing the open one.
pub fn begins_question(line: Line, number: Int, below: [Line], open: OpenDraft) -> Bool {
  above = open.part_above(line)
  if above is :prompt { return false }

  // A line such as "Q4" can end an option or an explanation, if no wording follows it.
  if line.kind is :lone_number(_) { return above is :nothing or leads_to_wording(below) }
  if above is :explanation { return ends_explanation(line, number, below, open) }
  open.part is not :prompt or not is_list_item(number, below, open.draft)
}

fn leads_to_wording(below: [Line]) -> Bool {
  below.first_where(line => line.kind is not :blank)?.kind is some(:prose)
}

// It does if it says that it's a question, if options follow, or if it has the next question's
// number and nothing else accounts for that.
fn ends_explanation(line: Line, number: Int, below: [Line], open: OpenDraft) -> Bool {
  if line.text.trim().lower_ascii().starts_with("question") { return true }
  if leads_to_options(below) { return true }
  is_next_question = open.draft.number == number - 1
  is_next_item = open.explained_item == number - 1
  is_next_question and not is_next_item and not comes_again(number, below)
}

// Whether these lines are the rest of one paragraph of wording, which may hold a list, and then its
// options.
fn leads_to_options(below: [Line]) -> Bool {
  var items = 0, has_ended = false
  for line in below {
    match line.strict_kind() {
      :option(position, _, _) => return position == 0 and items != 1
      :heading(name) if ends_with_share(name) => return false
      :blank | :topic(_) | :answer(_) => has_ended = true
      :numbered(number, _) if number == items + 1 and not has_ended => items += 1
      :prose | :heading(_) | :explanation(_) | :category(_) if not has_ended => {}
      else => return false
    }
  }

  false
}

// Whether this is the next number that begins a line, before any option.
fn comes_again(number: Int, below: [Line]) -> Bool {
  for line in below {
    match line.strict_kind() {
      :numbered(next, _) | :lone_number(next) => return next == number
      :option(_, _, _) => return false
      else => {}
    }
  }

  false
}

// After a blank line in a numbered question, a number may begin a list, or follow the last item of
// one.
fn is_list_item(number: Int, below: [Line], draft: Draft) -> Bool {
  if draft.number is none { return false }
  if number == 1 and leads_to_second_item(below) { return true }
  (last, item) = last_item(draft.prompt) else return false

  // If the number suits the next question too, the list has to have blank lines between its items.
  last == number - 1 and (draft.number != last or last == 1 or draft.prompt.contains("\n\n{item}"))
}

// Whether a line numbered 2 comes before the wording ends.
fn leads_to_second_item(below: [Line]) -> Bool {
  next = below.first_where(
    it => it.strict_kind() is not :blank | :prose | :explanation(_) | :category(_)
  )
  next?.strict_kind() is some(:numbered(2, _))
}

// This goes by the wording and not the pasted lines, as its first item may follow the question's
// own number on one line.
fn last_item(wording: Str) -> (Int, Str)? {
  for text in reverse wording.lines() {
    if classify(text.trim()) is :numbered(number, _) { return (number, text) }
  }

  none
}

// A question's wording, less the number in front of it or on the line above it. The 1 of a list
// isn't its number, and nor is the 404 of "404: what is it?".
pub fn without_number(wording: Str) -> Text {
  (first, others) = wording.cut('\n')
  below = others else ""
  if first.cut(':').0.parse_digits(10) is not none { return wording }
  rest: Text = match classify(first.trim()) {
    :lone_number(_) => below
    :numbered(1, _) if leads_to_second_item(lines_of(below)) => wording
    :numbered(_, text) => "{text}\n{below}"
    else => wording
  }

  if rest.is_blank() { wording } else { rest.trim() }
}
