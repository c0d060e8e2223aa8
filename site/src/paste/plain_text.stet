// Reads questions as people write them in a document.
import unicode
import ../rules/bank { Bank }
import ./draft { Draft }
import ./earlier
import ./lines { Kind, begins_list, classify, comes_again, is_note, leads_to_options, lines_of }
import ./reading { Reading }
import ./shares { ends_with_share, read_share }
import ./spaces { with_plain_spaces }

// The part of a question that a line of prose would continue.
type Part = prompt | option | explanation | nothing

type Reader {
  bank: read Bank,
  found: Reading = Reading {},
  topic: Text = "",
  drafts: List<Draft> = [],
  draft: Draft? = none,
  part: Part = :nothing,
  follows_blank: Bool = true,
  line: Size = 0,
  // The lines that have run on from the latest option, until it's known whether that's the last.
  run_on: List<(Size, Text)> = [],
  // The last number that began a line of the draft's explanation, or else 0.
  explained_item: Int = 0,
  // The line of each topic that was named in the middle of the text, until a question gets it.
  unused_topics: Map<Text, Size> = Map(),
}

// The bank says what her topics are called.
pub fn read_plain_text(text: Str, bank: Bank) -> Reading {
  plain = with_plain_spaces(text)
  (lines, texts) = (lines_of(plain), plain.lines())
  var reader = Reader { bank }
  for index, line in lines {
    (reader.line, reader.follows_blank) = (line.number, line.follows_blank)
    reader.read(line.text, line.kind, texts[index + 1..])
  }

  reader.close_draft()
  Reader { drafts, unused_topics, found: noted, .. } = take reader
  var found = noted
  for draft in drafts { found.take_in(draft) }
  for topic, line in unused_topics { found.report(line, topic, :unused_topic) }
  found.problems.sort_by(problem => problem.line)
  found.use_topics_of(bank)

  misread = earlier.misread_ids(lines, drafts, found.questions, bank)
  for edit question in found.questions { question.id = misread.get(question.id) else continue }
  found
}

fn Reader.read(edit self, line: Str, kind: Kind, below: [Str]) {
  // A question may hold a numbered list, or code with comments.
  is_in_prompt = @part is :prompt and not @follows_blank
  is_in_wording = @draft is some(draft) and draft.awaits_options()
  match kind {
    :blank => {}
    :heading(name) if ends_with_share(name) => @begin_topic(name)
    :heading(_) | :numbered(_, _) | :lone_number(_) if is_in_prompt => @read_prose(line)
    :numbered(number, _) if @is_list_item(number, below) => @read_prose(line)
    :numbered(number, _) if @continues_explanation(line, number, below) => {
      @read_prose(line)
      @explained_item = number
    }
    :heading(name) => @begin_topic(name)
    :explanation(_) | :answer("") if is_in_wording => @read_wording(line)
    // A blank line ends the wording of a question that has no number.
    :category(_) if is_in_wording and (not @follows_blank or @draft?.number is not none) =>
      @read_wording(line)
    :topic(name) | :category(name) => @read_topic(name, below)
    :numbered(number, prompt) => @begin_draft(prompt, number: number)
    :lone_number(number) => @read_lone_number(line, number, below)
    :option(position, text, is_starred) => @read_option(position, text, is_starred)
    :answer(given) => @add(:nothing, (edit draft) => draft.answers.push(given))
    :explanation(text) =>
      @add(:explanation, (edit draft) => draft.explanation.add(" {text}".trim_end()))
    :prose => @read_prose(line)
  }
}

// After a blank line in a numbered question, a number may begin a list, or follow the last item of
// one.
fn Reader.is_list_item(self, number: Int, below: [Str]) -> Bool {
  draft = @draft else return false
  if @part is not :prompt or draft.number is none { return false }
  if begins_list(number, below) { return true }
  item =
    draft.prompt.lines().last_where(it => classify(it.trim()) is :numbered(_, _)) else return false

  // If the number suits the next question too, the list has to have blank lines between its items.
  classify(item.trim()) is :numbered(last, _)
    and last == number - 1
    and (draft.number != last or last == 1 or draft.prompt.contains("\n\n{item}"))
}

// A numbered line that runs on from an explanation is part of it, unless it's the next question.
fn Reader.continues_explanation(self, line: Str, number: Int, below: [Str]) -> Bool {
  if @part is not :explanation or @follows_blank { return false }
  if line.trim().lower_ascii().starts_with("question") { return false }
  is_next_item = number - 1 == @explained_item
  has_next_number = @draft?.number == number - 1 and not is_next_item
  not leads_to_options(below) and (not has_next_number or comes_again(number, below))
}

// A line such as "Q4" can also be the end of an option or an explanation, if no wording follows it.
fn Reader.read_lone_number(edit self, line: Str, number: Int, below: [Str]) {
  could_run_on = @part is :option | :explanation and not @follows_blank
  next = below.first_where(it => not unicode.trim(it).is_empty()) else ""
  if could_run_on and classify(unicode.trim(next)) is not :prose { return @read_prose(line) }
  @begin_draft("", number: number)
}

// "Topic:" either labels the question that it's joined to, or heads those that follow.
fn Reader.read_topic(edit self, name: Str, below: [Str]) {
  next = classify(unicode.trim(below.first() else ""))
  heads_nothing = next is :blank | :option(_, _, _) | :answer(_) | :explanation(_)
  is_label = not @follows_blank
    and @draft is some(open)
    and (heads_nothing or open.topic.is_empty() or not open.has_answer())
  if not is_label { return @begin_topic(name) }
  topic = @topic_named(name)
  @add(if @part is :prompt { :prompt } else { :nothing }, (edit draft) => draft.topic = copy topic)
}

fn Reader.begin_topic(edit self, name: Str) {
  @close_draft()
  @topic = @topic_named(name)
}

// A topic's name may have its share after it, which is noted.
fn Reader.topic_named(edit self, name: Str) -> Text {
  if name.has('%') and read_share(name, @bank) is some(entry) {
    @found.shares.push(entry)
    return entry.topic
  }

  if not @follows_blank and not name.is_empty() { @unused_topics[name] = @line }
  name
}

fn Reader.read_option(edit self, position: Int, text: Str, is_starred: Bool) {
  @end_option(is_last: false)
  @add(:option, (edit draft) => draft.add_option(position, text, is_starred))
}

// A note below the last option may give the answer away, so it's kept off the paper.
fn Reader.end_option(edit self, is_last: Bool) {
  for (line, text) in replace(edit @run_on, []) {
    if is_last and is_note(text) {
      @found.report(line, text, :stray_note)
    } else if edit @draft is some(draft) {
      draft.options[draft.options.size - 1].add(" {text.trim()}")
    }
  }
}

// The wording goes on, even after an answer line.
fn Reader.read_wording(edit self, line: Str) {
  @part = :prompt
  @read_prose(line)
}

fn Reader.read_prose(edit self, line: Str) {
  if edit @draft is some(draft) {
    match (@part, @follows_blank) {
      (:prompt, false) => return draft.prompt.add("\n{line.trim_end()}")
      (:prompt, true) if draft.number is not none =>
        return draft.prompt.add("\n\n{line.trim_end()}")
      (:option, false) => return @run_on.push((@line, line))
      (:explanation, false) => return draft.explanation.add(" {line.trim()}")
      else => {}
    }
  }

  @begin_draft(line.trim())
}

fn Reader.begin_draft(edit self, prompt: Str, number: Int? = none) {
  @close_draft()
  @draft = Draft { line: @line, topic: @topic, prompt, number }
  @part = :prompt
}

// A part that has no question above it begins a draft too, so that it's reported.
fn Reader.add(edit self, part: Part, change: fn(edit Draft)) {
  if @draft is none { @begin_draft("") }
  if edit @draft is some(draft) { change(edit draft) }
  @part = part
}

fn Reader.close_draft(edit self) {
  @end_option(is_last: true)
  if @draft.take() is some(draft) {
    _ = @unused_topics.swap_remove(draft.topic)
    @drafts.push(draft)
  }

  @part = :nothing
  @explained_item = 0
}
