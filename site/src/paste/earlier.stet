// A question's id comes from its wording, and earlier versions read some wordings differently. So
// that a paste replaces the bank's copy, and her attempts and its pin still count, the question is
// given that copy's id. Each public function here maps the id that it has today to the bank's.
import ../rules/bank { Bank, stem }
import ../rules/question { Question, id_for }
import ./draft { Draft }
import ./lines { Line, classify }
import ./numbering { without_number }
import ./shares { ends_with_share, read_share }
import ./spaces { with_plain_spaces }

// Finds the copies that have today's wording under another id. They kept a number or an odd space,
// or have already replaced one that was misread. It hashes the whole bank, so it's asked only as a
// paste is added.
pub fn stale_ids(bank: Bank) -> Map<Text, Text> {
  // A paste never replaces a question that has another wording.
  claim every today, id in result { bank.questions.get(id) is some(it) and id_today(it) == today }

  var ids = Map<Text, Text>()
  for id, question in bank.questions {
    today = id_today(question)
    if not bank.questions.has(today) { ids[today] = id }
  }

  ids
}

fn id_today(question: Question) -> Text {
  id_for(without_number(with_plain_spaces(question.prompt)), question.options)
}

// Finds the copies that were cut short, or had other lines joined to them. Only the pasted `lines`
// can tell, so it's asked as they're read. Today they make `questions`, which begin at `starts`.
pub fn misread_ids(
  lines: [Line],
  questions: [Question],
  starts: [Size],
  bank: Bank,
) -> Map<Text, Text> {
  var ids = Map<Text, Text>()
  if bank.questions.is_empty() { return ids }

  var taken = Set.of(questions.map(question => question.id))
  for today, before in misreadings(lines, questions, starts, bank) {
    banked = bank.questions.get(before.id) else continue
    if is_unchanged(banked, before) and not bank.questions.has(today) and taken.add(before.id) {
      ids[today] = before.id
    }
  }

  ids
}

// What each question used to be, by the id that it has today, if that's another. Every version
// takes the same lines for options, so two readings are of one question if they have the same last
// option.
fn misreadings(
  lines: [Line],
  questions: [Question],
  starts: [Size],
  bank: Bank,
) -> Map<Text, Question> {
  var places = Map<Size, Int>(), found = Map<Text, Question>()
  for place, question in questions {
    places[last_option_line(lines, starts[place], question.options.size) else continue] = place
  }

  for draft in old_drafts(lines, bank) {
    end = last_option_line(lines, draft.line, draft.options.size) else continue
    today = questions[places.get(end) else continue]
    if draft.prompt.trim() == today.prompt and draft.options == today.options { continue }
    before = draft.question() catch _ { continue }
    if before.id != today.id { found[today.id] = before }
  }

  found
}

fn last_option_line(lines: [Line], start: Size, options: Int) -> Size? {
  if options == 0 { return none }
  var passed = 0
  for line in lines[start - 1..] {
    if line.kind is :option(_, _, _) { passed += 1 }
    if passed == options { return line.number }
  }

  none
}

// It has to be the very thing that was misread, since one that's only like it may be her own.
fn is_unchanged(banked: Question, misread: Question) -> Bool {
  banked.prompt == misread.prompt
    and banked.options == misread.options
    and banked.answer == misread.answer
    and banked.explanation == misread.explanation
    and (misread.topic.is_empty() or stem(misread.topic) == stem(banked.topic))
}

// The rest of this file gathers lines into questions as earlier versions did, mistakes and all. It
// has its own copy of the rules that haven't changed, so leave it alone when today's do.
type Part = prompt | option | explanation | nothing

type OldReader {
  bank: read Bank,
  drafts: List<Draft> = [],
  draft: Draft? = none,
  part: Part = :nothing,
  topic: Text = "",
}

fn old_drafts(lines: [Line], bank: Bank) -> List<Draft> {
  var reader = OldReader { bank }
  for index, line in lines { reader.read(line, lines[index + 1..]) }
  reader.close_draft()
  reader.drafts
}

fn OldReader.read(edit self, line: Line, below: [Line]) {
  runs_on_from: Part = if line.follows_blank { :nothing } else { @part }
  match line.kind {
    :blank => {}
    :prose => @read_prose(line)
    :heading(name) => {
      if runs_on_from is :prompt and not ends_with_share(name) { return @read_prose(line) }
      @begin_topic(name)
    }
    :topic(name) | :category(name) => @read_topic(line, name, below)
    :numbered(number, prompt) => {
      if runs_on_from is :prompt or @is_list_item(number, below) { return @read_prose(line) }
      @begin_draft(line, prompt, number: number)
    }
    :lone_number(number) => {
      has_wording = below.first_where(it => it.kind is not :blank)?.kind is some(:prose)
      if runs_on_from is :prompt or (runs_on_from is not :nothing and not has_wording) {
        return @read_prose(line)
      }

      @begin_draft(line, "", number: number)
    }
    :option(position, text, is_starred) =>
      @add(line, :option, (edit draft) => draft.add_option(position, text, is_starred))
    :answer(given) => @read_answer(line, given)
    :explanation(text) => @add(line, :explanation, (edit draft) => draft.explanation = copy text)
  }
}

fn OldReader.is_list_item(self, number: Int, below: [Line]) -> Bool {
  draft = @draft else return false
  if @part is not :prompt or draft.number is none { return false }
  if number == 1 {
    next = below.first_where(
      it => it.strict_kind() is not :blank | :prose | :explanation(_) | :category(_)
    )
    if next?.strict_kind() is some(:numbered(2, _)) { return true }
  }

  for item in reverse draft.prompt.lines() {
    :numbered(last, _) = classify(item.trim()) else continue
    return last == number - 1
      and (draft.number != last or last == 1 or draft.prompt.contains("\n\n{item}"))
  }

  false
}

fn OldReader.read_topic(edit self, line: Line, name: Str, below: [Line]) {
  heads_nothing =
    below.first()?.kind is none | some(:blank | :option(_, _, _) | :answer(_) | :explanation(_))
  is_label = not line.follows_blank
    and @draft is some(open)
    and (heads_nothing or open.topic.is_empty() or not open.has_answer())
  if not is_label { return @begin_topic(name) }
  topic = @topic_named(name)
  @add(line, :nothing, (edit draft) => draft.topic = copy topic)
}

fn OldReader.begin_topic(edit self, name: Str) {
  @close_draft()
  @topic = @topic_named(name)
}

fn OldReader.topic_named(self, name: Str) -> Text {
  if name.has('%') and read_share(name, @bank) is some(entry) { entry.topic } else { name }
}

fn OldReader.read_answer(edit self, line: Line, given: Str) {
  label = line.text.cut(':').0.trim().lower_ascii()
  if label is "ans" | "answers" | "correct answers" { return @read_prose(line) }
  if given.is_empty() and @draft is some(open) and open.awaits_options() {
    @part = :prompt
    return @read_prose(line)
  }

  @add(line, :nothing, (edit draft) => draft.answers.push(given))
}

fn OldReader.read_prose(edit self, line: Line) {
  text = line.text
  if edit @draft is some(draft) {
    match (@part, line.follows_blank) {
      (:prompt, false) => return draft.prompt.add("\n{text.trim_end()}")
      (:prompt, true) if draft.number is not none =>
        return draft.prompt.add("\n\n{text.trim_end()}")
      (:option, false) => return draft.options[draft.options.size - 1].add(" {text.trim()}")
      (:explanation, false) => return draft.explanation.add(" {text.trim()}")
      else => {}
    }
  }

  @begin_draft(line, text.trim())
}

fn OldReader.begin_draft(edit self, line: Line, prompt: Str, number: Int? = none) {
  @close_draft()
  @draft = Draft { line: line.number, topic: @topic, prompt, number }
  @part = :prompt
}

fn OldReader.add(edit self, line: Line, part: Part, change: fn(edit Draft)) {
  if @draft is none { @begin_draft(line, "") }
  if edit @draft is some(draft) { change(edit draft) }
  @part = part
}

fn OldReader.close_draft(edit self) {
  if @draft.take() is some(draft) { @drafts.push(draft) }
  @part = :nothing
}
