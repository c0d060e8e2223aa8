// A multiple-choice question that has one right option, or several.
import codec
import json { Json }
import sha256
import unicode
import ./option_set { OptionSet, count_below }

const letters: List<Text> = ["A", "B", "C", "D", "E", "F", "G", "H"]
pub const max_options = 8

// `answer` has the right options. At least one is wrong.
pub data Question {
  key id: Text,
  topic: Text,
  prompt: Text,
  options: List<Text>,
  answer: OptionSet,
  explanation: Text = "",
}
  where 2 <= options.size <= max_options
    and answer.is_within(options.size)
    and 1 <= answer.count() < options.size

pub Question is Json {
  version = 2
  fn upgrade(take old: QuestionV1) -> Question {
    Question {
      id: old.id,
      topic: old.topic,
      prompt: old.prompt,
      options: old.options,
      answer: OptionSet.only(old.answer),
      explanation: old.explanation,
    }
  }
}

// A question as it was saved when just one option could be right.
data QuestionV1 {
  id: Text,
  topic: Text,
  prompt: Text,
  options: List<Text>,
  answer: Int,
  explanation: Text = "",
} where 2 <= options.size <= max_options and 0 <= answer < options.size

pub QuestionV1 is Json

// How many options she has to choose.
pub fn Question.asks_for(self) -> Int { @answer.count() }

pub fn Question.has_tick_boxes(self) -> Bool { @asks_for() > 1 }

pub fn Question.texts_of(self, chosen: OptionSet) -> List<Text> {
  chosen.list().map(option => @options[option])
}

// A question is known by its wording, so one that's pasted twice is still one question, even if its
// capitals, its spacing or the order of its options differ.
pub fn id_for(prompt: Str, options: [Text]) -> Text {
  choices = options.map(option => simplified(option)).sorted().join("\n")
  digest = sha256.sha256("{simplified(prompt)}\n{choices}")
  codec.hex(digest[..8])
}

// Finds an option that another copy of this question has, though its capitals or spacing may
// differ. Of two that read alike, it passes over one that's `taken`, and prefers one that's right.
fn Question.position_of(self, option: Text, taken: OptionSet = OptionSet()) -> Int? {
  claim if any at, text in @options { text == option and not taken.has(at) } {
    result is some(at) and @options.get(at) == option
  }

  claim if result is some(at) { 0 <= at < @options.size and not taken.has(at) }

  free = List.filled_by(@options.size, at => at).filter(at => not taken.has(at))
  free.first_where(at => @options[at] == option and @answer.has(at))
    else free.first_where(at => @options[at] == option)
    else free.first_where(at => simplified(@options[at]) == simplified(option))
}

// Whether a question has each right option of another copy, letter for letter, and no two of those
// are alike.
pub spec fn has_right_options_of(question: Question, other: Question) -> Bool {
  every at, text in other.options {
    if other.answer.has(at) {
      question.options.has(text) and every before in 0..at {
        not other.answer.has(before) or other.options[before] != text
      }
    }
  }
}

// Whether these options of a question are just those that another copy calls right.
pub spec fn is_answer_of(other: Question, question: Question, chosen: OptionSet) -> Bool {
  chosen.count() == other.answer.count() and every right, text in other.options {
    if other.answer.has(right) {
      any at, own in question.options { chosen.has(at) and own == text }
    }
  }
}

// Where this question has the options that another copy of it calls right.
pub fn Question.answer_from(self, other: Question) -> OptionSet? {
  claim if result is some(found) { found.count() == other.asks_for() }
  claim if has_right_options_of(self, other) {
    result is some(found) and is_answer_of(other, self, found)
  }

  var found = OptionSet()
  for at, text in other.options {
    invariant found.count() == count_below(other.answer, at) and found.is_within(@options.size)
    invariant if has_right_options_of(self, other) {
      every place in 0..@options.size {
        if found.has(place) {
          any right in 0..at {
            other.answer.has(right) and other.options[right] == @options[place]
          }
        }
      }
    }

    invariant if has_right_options_of(self, other) {
      every right in 0..at {
        if other.answer.has(right) {
          any place, own in @options { found.has(place) and own == other.options[right] }
        }
      }
    }

    if other.answer.has(at) { found = found.toggled(try @position_of(text, taken: found)) }
  }

  found
}

// Whether another copy's right options are just this one's, wherever they come among the options.
pub fn Question.agrees_with(self, other: Question) -> Bool {
  @answer_from(other) is some(theirs) and @texts_of(theirs).sorted() == @texts_of(@answer).sorted()
}

fn simplified(text: Str) -> Text { unicode.name_key(unicode.words(text).join(" ")) }

pub fn letter(option: Int) -> Text { letters[option] }

// Returns the position of the option that a letter such as "b" stands for.
pub fn option_for(text: Str) -> Int? { letters.find(text.upper_ascii()) }
