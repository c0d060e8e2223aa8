// A multiple-choice question that has one right answer.
import codec
import json { Json }
import sha256
import unicode

const letters: List<Text> = ["A", "B", "C", "D", "E", "F", "G", "H"]
pub const max_options = 8

// `answer` is the position of the right option.
pub data Question {
  key id: Text,
  topic: Text,
  prompt: Text,
  options: List<Text>,
  answer: Int,
  explanation: Text = "",
} where 2 <= options.size <= max_options and 0 <= answer < options.size

pub Question is Json

// A question is known by its wording, so one that's pasted twice is still one question, even if its
// capitals, its spacing or the order of its options differ.
pub fn id_for(prompt: Str, options: [Text]) -> Text {
  choices = options.map(option => simplified(option)).sorted().join("\n")
  digest = sha256.sha256("{simplified(prompt)}\n{choices}")
  codec.hex(digest[..8])
}

// Finds an option that another copy of this question has, though its capitals or spacing may
// differ.
pub fn Question.position_of(self, option: Text) -> Int? {
  claim if @options.has(option) { result is some(at) and @options.get(at) == option }
  claim if result is some(at) { 0 <= at < @options.size }

  @options.find(option) else @options.find_where(it => simplified(it) == simplified(option))
}

// Whether another copy's right answer is this one's too, wherever it comes among the options.
pub fn Question.agrees_with(self, other: Question) -> Bool {
  @position_of(other.options[other.answer]) is some(at) and @options[at] == @options[@answer]
}

fn simplified(text: Str) -> Text { unicode.name_key(unicode.words(text).join(" ")) }

pub fn letter(option: Int) -> Text { letters[option] }

// Returns the position of the option that a letter such as "b" stands for.
pub fn option_for(text: Str) -> Int? { letters.find(text.upper_ascii()) }
