// Reads questions as people write them in a document.
import unicode
import ../rules/bank { Bank }
import ../rules/question { Question }
import ./draft { Draft }
import ./lines { Line, begins_list, classify, comes_again, is_note, leads_to_options }
import ./reading { Reading }
import ./shares { ends_with_share, read_share }
import ./spaces { with_plain_spaces }

// The part of a question that a line of prose would continue.
type Part = prompt | option | explanation | nothing

type Reader {
  bank: read Bank,
  found: Reading = Reading {},
  topic: Text = "",
  draft: Draft? = none,
  part: Part = :nothing,
  follows_blank: Bool = true,
  line: Size = 0,
  option_line: Size = 0,
  // Each question's place in `found`, by the line of its last option.
  places: Map<Size, Int> = Map(),
  // The lines that have run on from the latest option, until it's known whether that's the last.
  run_on: List<(Size, Text)> = [],
  // The last number that began a line of the draft's explanation, or else 0.
  explained_item: Int = 0,
  // The line of each topic that was named in the middle of the text, until a question gets it.
  unused_topics: Map<Text, Size> = Map(),
}

// The bank says what her topics are called.
pub fn read_plain_text(text: Str, bank: Bank) -> Reading {
  plain = with_plain_spaces(text)
  lines = plain.lines()
  kinds = lines.map(line => classify(unicode.trim(line)))
  var reader = Reader { bank }
  reader.read_all(lines, kinds, as_before: false)
  for topic, line in reader.unused_topics { reader.found.report(line, topic, :unused_topic) }
  reader.found.problems.sort_by(problem => problem.line)
  reader.found.use_topics_of(bank)
  if not bank.questions.is_empty() {
    reader.found.replace_misread(reader.misread(lines, kinds), bank)
  }

  reader.found
}

fn Reader.read_all(edit self, lines: [Str], kinds: [Line], as_before: Bool) {
  for index, line in lines {
    (kind, below) = (kinds[index], lines[index + 1..])
    @line = index + 1
    if as_before { @read_as_before(line, kind, below) } else { @read(line, kind, below) }
    @follows_blank = kind is :blank
  }

  @close_draft()
}

fn Reader.read(edit self, line: Str, kind: Line, below: [Str]) {
  // A question may hold a numbered list, or code with comments.
  is_in_prompt = @part is :prompt and not @follows_blank
  is_in_wording = @draft is some(draft) and draft.is_in_wording()
  match kind {
    :blank => {}
    :heading(name) if ends_with_share(name) => @begin_topic(name)
    :heading(_) | :numbered(_, _) | :lone_number(_) if is_in_prompt => @read_prose(line)
    :numbered(number, _) if @is_list_item(number, below) => @read_prose(line)
    :numbered(number, _) if @continues_explanation(line, number, below) => {
      @read_prose(line)
      @explained_item = number
    }
    :heading(name) => @begin_topic(name)
    :explanation(_) | :answer("") if is_in_wording => @read_wording(line)
    // A blank line ends the wording of a question that has no number.
    :category(_) if is_in_wording and (not @follows_blank or @draft?.number is not none) =>
      @read_wording(line)
    :topic(name) | :category(name) => @read_topic(name, below)
    :numbered(number, prompt) => @begin_draft(prompt, number: number)
    :lone_number(number) => @read_lone_number(line, number, below)
    :option(position, text, is_starred) => @read_option(position, text, is_starred)
    :answer(given) => @add(:nothing, (edit draft) => draft.answers.push(given))
    :explanation(text) =>
      @add(:explanation, (edit draft) => draft.explanation.add(" {text}".trim_end()))
    :prose => @read_prose(line)
  }
}

// After a blank line in a numbered question, a number may begin a list, or follow the last item of
// one.
fn Reader.is_list_item(self, number: Int, below: [Str]) -> Bool {
  draft = @draft else return false
  if @part is not :prompt or draft.number is none { return false }
  if begins_list(number, below) { return true }
  item =
    draft.prompt.lines().last_where(it => classify(it.trim()) is :numbered(_, _)) else return false

  // If the number suits the next question too, the list has to have blank lines between its items.
  classify(item.trim()) is :numbered(last, _)
    and last == number - 1
    and (draft.number != last or last == 1 or draft.prompt.contains("\n\n{item}"))
}

// A numbered line that runs on from an explanation is part of it, unless it's the next question.
fn Reader.continues_explanation(self, line: Str, number: Int, below: [Str]) -> Bool {
  if @part is not :explanation or @follows_blank { return false }
  if line.trim().lower_ascii().starts_with("question") { return false }
  is_next_item = number - 1 == @explained_item
  has_next_number = @draft?.number == number - 1 and not is_next_item
  not leads_to_options(below) and (not has_next_number or comes_again(number, below))
}

// A line such as "Q4" can also be the end of an option or an explanation, if no wording follows it.
fn Reader.read_lone_number(edit self, line: Str, number: Int, below: [Str]) {
  could_run_on = @part is :option | :explanation and not @follows_blank
  next = below.first_where(it => not unicode.trim(it).is_empty()) else ""
  if could_run_on and classify(unicode.trim(next)) is not :prose { return @read_prose(line) }
  @begin_draft("", number: number)
}

// "Topic:" either labels the question that it's joined to, or heads those that follow.
fn Reader.read_topic(edit self, name: Str, below: [Str]) {
  next = classify(unicode.trim(below.first() else ""))
  heads_nothing = next is :blank | :option(_, _, _) | :answer(_) | :explanation(_)
  is_label = not @follows_blank
    and @draft is some(open)
    and (heads_nothing or open.topic.is_empty() or not open.has_answer())
  if not is_label { return @begin_topic(name) }
  topic = @topic_named(name)
  @add(if @part is :prompt { :prompt } else { :nothing }, (edit draft) => draft.topic = copy topic)
}

fn Reader.begin_topic(edit self, name: Str) {
  @close_draft()
  @topic = @topic_named(name)
}

// A topic's name may have its share after it, which is noted.
fn Reader.topic_named(edit self, name: Str) -> Text {
  if name.has('%') and read_share(name, @bank) is some(entry) {
    @found.shares.push(entry)
    return entry.topic
  }

  if not @follows_blank and not name.is_empty() { @unused_topics[name] = @line }
  name
}

fn Reader.read_option(edit self, position: Int, text: Str, is_starred: Bool) {
  @end_option(is_last: false)
  @option_line = @line
  @add(:option, (edit draft) => {
    if position != draft.options.size { draft.is_out_of_order = true }
    if is_starred { draft.starred.push(position) }
    draft.options.push(text)
  })
}

// A note below the last option may give the answer away, so it's kept off the paper.
fn Reader.end_option(edit self, is_last: Bool) {
  for (line, text) in replace(edit @run_on, []) {
    if is_last and is_note(text) {
      @found.report(line, text, :stray_note)
    } else if edit @draft is some(draft) {
      draft.options[draft.options.size - 1].add(" {text.trim()}")
    }
  }
}

// The wording goes on, even after an answer line.
fn Reader.read_wording(edit self, line: Str) {
  @part = :prompt
  @read_prose(line)
}

fn Reader.read_prose(edit self, line: Str) {
  if edit @draft is some(draft) {
    match (@part, @follows_blank) {
      (:prompt, false) => return draft.prompt.add("\n{line.trim_end()}")
      (:prompt, true) if draft.number is not none =>
        return draft.prompt.add("\n\n{line.trim_end()}")
      (:option, false) => return @run_on.push((@line, line))
      (:explanation, false) => return draft.explanation.add(" {line.trim()}")
      else => {}
    }
  }

  @begin_draft(line.trim())
}

fn Reader.begin_draft(edit self, prompt: Str, number: Int? = none) {
  @close_draft()
  @draft = Draft { line: @line, topic: @topic, prompt, number }
  @part = :prompt
}

// A part that has no question above it begins a draft too, so that it's reported.
fn Reader.add(edit self, part: Part, change: fn(edit Draft)) {
  if @draft is none { @begin_draft("") }
  if edit @draft is some(draft) { change(edit draft) }
  @part = part
}

fn Reader.close_draft(edit self) {
  @end_option(is_last: true)
  if @draft.take() is some(draft) {
    _ = @unused_topics.swap_remove(draft.topic)
    place = @found.questions.size
    @found.take_in(draft)
    if @found.questions.size > place { @places[@option_line] = place }
  }

  @part = :nothing
  @explained_item = 0
}

// What earlier versions made of each question that they misread, by the id that it has now. The
// bank may still have it in that form.
fn Reader.misread(self, lines: [Str], kinds: [Line]) -> Map<Text, Question> {
  var earlier = Reader { bank: @bank }, misread = Map<Text, Question>()
  earlier.read_all(lines, kinds, as_before: true)
  for line, place in earlier.places {
    id = @found.questions[@places.get(line) else continue].id
    if earlier.found.questions[place].id != id { misread[id] = earlier.found.questions[place] }
  }

  misread
}

fn Reader.read_as_before(edit self, line: Str, kind: Line, below: [Str]) {
  match kind {
    :numbered(number, prompt) if @part is :explanation => @begin_draft(prompt, number: number)
    :explanation(text) => @add(:explanation, (edit draft) => draft.explanation = copy text)
    :answer(_) if line.cut(':').0.trim().lower_ascii() is "ans" | "answers" | "correct answers" =>
      @read_prose(line)
    :topic(name) | :category(name) => {
      @read_topic(name, below)
      @part = :nothing
    }
    else => @read(line, kind, below)
  }

  @end_option(is_last: false)
}
