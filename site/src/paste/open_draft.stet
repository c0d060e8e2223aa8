// The question whose lines are being read, and where its next line would go.
import ./draft { Draft }
import ./lines { Line, is_note }
import ./reading { Reading }

// The part of a question that a line of prose would continue.
pub type Part = prompt | option | explanation | nothing

pub type OpenDraft {
  pub readonly draft: Draft,
  pub readonly part: Part = :prompt,
  // The last number that began a line of the explanation, or else 0.
  pub readonly explained_item: Int = 0,
  // The lines that have run on from the latest option, until it's known whether that's the last.
  below_option: List<(Size, Text)> = [],
}

pub fn OpenDraft.new(take draft: Draft) -> OpenDraft { OpenDraft { draft } }

// The part that this line is just below, with no blank line between them.
pub fn OpenDraft.part_above(self, line: Line) -> Part {
  if line.follows_blank { :nothing } else { @part }
}

// Once the wording has begun, and until the first option, some labels are wording too.
pub fn OpenDraft.takes_label_as_wording(self, line: Line) -> Bool {
  match line.kind {
    :explanation(_) | :answer("") => @draft.awaits_options()
    :category(_) => @draft.awaits_options() and @wording_reaches(line)
    else => false
  }
}

// A blank line ends the wording of a question that has no number.
fn OpenDraft.wording_reaches(self, line: Line) -> Bool {
  not line.follows_blank or @draft.number is not none
}

// The wording goes on, even after an answer line.
pub fn OpenDraft.resume_wording(edit self) { @part = :prompt }

// Returns false if the line continues no part of this question.
pub fn OpenDraft.add_prose(edit self, line: Line) -> Bool {
  match @part {
    :prompt if @wording_reaches(line) => {
      gap = if line.follows_blank { "\n\n" } else { "\n" }
      @draft.prompt.add("{gap}{line.text.trim_end()}")
    }
    :option if not line.follows_blank => @below_option.push((line.number, line.text))
    :explanation if not line.follows_blank => {
      @draft.explanation.add(" {line.text.trim()}")
      if line.kind is :numbered(number, _) { @explained_item = number }
    }
    else => return false
  }

  true
}

pub fn OpenDraft.add_option(edit self, position: Int, text: Str, is_starred: Bool) {
  for (_, prose) in replace(edit @below_option, []) { @continue_option(prose) }
  @draft.add_option(position, text, is_starred)
  @part = :option
}

fn OpenDraft.continue_option(edit self, prose: Str) {
  @draft.options[@draft.options.size - 1].add(" {prose.trim()}")
}

pub fn OpenDraft.add_answer(edit self, given: Str) {
  @draft.answers.push(given)
  @part = :nothing
}

pub fn OpenDraft.add_explanation(edit self, text: Str) {
  @draft.explanation.add(" {text}".trim_end())
  @part = :explanation
}

// The wording goes on below a topic, but an option or an explanation doesn't.
pub fn OpenDraft.set_topic(edit self, topic: Str) {
  @draft.topic = topic
  if @part is not :prompt { @part = :nothing }
}

// A note below the last option may give the answer away, so it's reported and kept off the paper.
pub fn OpenDraft.close(take self, edit found: Reading) -> Draft {
  for (line, prose) in replace(edit @below_option, []) {
    if is_note(prose) { found.report(line, prose, :stray_note) } else { @continue_option(prose) }
  }

  @draft
}
