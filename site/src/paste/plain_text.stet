// Reads questions as people write them in a document.
import ../rules/bank { Bank }
import ./draft { Draft }
import ./earlier
import ./lines { Line, lines_of }
import ./numbering { begins_question }
import ./open_draft { OpenDraft }
import ./reading { Reading }
import ./shares { ends_with_share, read_share }
import ./spaces { with_plain_spaces }

// The bank says what her topics are called, and which of these questions it has already.
pub fn read_plain_text(text: Str, bank: Bank) -> Reading {
  plain = with_plain_spaces(text)
  lines = lines_of(plain)
  var reader = Reader { bank }
  for index, line in lines { reader.read(line, lines[index + 1..]) }
  reader.finish()

  misread = earlier.misread_ids(lines, reader.found.questions, reader.starts, bank)
  for edit question in reader.found.questions {
    question.id = misread.get(question.id) else continue
  }

  reader.found
}

type Reader {
  bank: read Bank,
  found: Reading = Reading {},
  // The first line of each question that has been found.
  starts: List<Size> = [],
  open: OpenDraft? = none,
  // The topic of the latest heading.
  topic: Text = "",
  // The line of each topic that was named in the middle of the text, until a question gets it.
  unused_topics: Map<Text, Size> = Map(),
}

fn Reader.read(edit self, line: Line, below: [Line]) {
  if edit @open is some(open) and open.takes_label_as_wording(line) {
    open.resume_wording()
    return @read_prose(line)
  }

  match line.kind {
    :blank => {}
    :prose => @read_prose(line)
    :heading(name) => @read_heading(line, name)
    :topic(name) | :category(name) => @read_topic(line, name, below)
    :numbered(number, prompt) => @read_number(line, number, prompt, below)
    :lone_number(number) => @read_number(line, number, "", below)
    :option(position, text, is_starred) => @draft_for(line).add_option(position, text, is_starred)
    :answer(given) => @draft_for(line).add_answer(given)
    :explanation(text) => @draft_for(line).add_explanation(text)
  }
}

fn Reader.read_prose(edit self, line: Line) {
  if edit @open is some(open) and open.add_prose(line) { return }
  @begin_draft(line, line.text.trim())
}

// A question's wording may be code that has comments.
fn Reader.read_heading(edit self, line: Line, name: Str) {
  is_comment =
    @open is some(open) and open.part_above(line) is :prompt and not ends_with_share(name)
  if is_comment { @read_prose(line) } else { @begin_topic(line, name) }
}

fn Reader.read_number(edit self, line: Line, number: Int, prompt: Str, below: [Line]) {
  goes_on = @open is some(open) and not begins_question(line, number, below, open)
  if goes_on { @read_prose(line) } else { @begin_draft(line, prompt, number: number) }
}

// "Topic:" either labels the question that it's joined to, or heads those that follow.
fn Reader.read_topic(edit self, line: Line, name: Str, below: [Line]) {
  heads_nothing =
    below.first()?.kind is none | some(:blank | :option(_, _, _) | :answer(_) | :explanation(_))
  is_label = not line.follows_blank
    and @open is some(open)
    and (heads_nothing or open.draft.topic.is_empty() or not open.draft.has_answer())
  if not is_label { return @begin_topic(line, name) }
  topic = @topic_named(line, name)
  @draft_for(line).set_topic(topic)
}

fn Reader.begin_topic(edit self, line: Line, name: Str) {
  @close_draft()
  @topic = @topic_named(line, name)
}

// A topic's name may have its share after it, which is noted.
fn Reader.topic_named(edit self, line: Line, name: Str) -> Text {
  if name.has('%') and read_share(name, @bank) is some(entry) {
    @found.shares.push(entry)
    return entry.topic
  }

  if not line.follows_blank and not name.is_empty() { @unused_topics[name] = line.number }
  name
}

// A part that has no question above it begins a draft too, so that it's reported.
fn Reader.draft_for(edit self, line: Line) -> edit OpenDraft {
  if @open is none { @begin_draft(line, "") }
  @open else panic("a draft has been begun")
}

fn Reader.begin_draft(edit self, line: Line, prompt: Str, number: Int? = none) {
  @close_draft()
  @open = OpenDraft(Draft { line: line.number, topic: @topic, prompt, number })
}

fn Reader.close_draft(edit self) {
  open = @open.take() else return
  draft = open.close(edit @found)
  _ = @unused_topics.swap_remove(draft.topic)
  @found.take_in(draft)
  if @found.questions.size > @starts.size { @starts.push(draft.line) }
}

fn Reader.finish(edit self) {
  @close_draft()
  for topic, line in @unused_topics { @found.report(line, topic, :unused_topic) }
  @found.problems.sort_by(problem => problem.line)
  @found.use_topics_of(@bank)
}
