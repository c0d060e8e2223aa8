// A question as it was pasted, and what can be wrong with one.
import ../rules/option_set { OptionSet }
import ../rules/question { Question, id_for, max_options, option_for }
import ./lines { classify }
import ./several { asks_for_another_number, several_letters }

pub table Fault   | advice: Str {
  no_prompt       | "These options have no question above them."
  too_few_options | "This needs at least two options, such as A) and B). If it's the start of a longer question, give it a number."
  bad_options     | "The options should run A, B, C and so on, up to H, and none can be empty."
  no_answer       | "No answer is marked. Put a * before the right option, or add a line such as Answer: B."
  unknown_answer  | "The answer should be one of this question's options, or the letters of several, such as A, C."
  no_such_option  | "One of the answer's letters has no option."
  repeated_letter | "One of the answer's letters is repeated."
  answers_differ  | "Its answer is given more than once, by stars or answer lines that disagree."
  all_marked      | "Every option is marked, and at least one has to be wrong."
  wrong_number    | "Its wording says how many options to choose, and a different number is marked."
  stray_note      | "This looks like a note, so just this line is left out. If it's part of the last option, put it on that option's line."
  unused_topic    | "No question gets this topic, so this line is left out. A question can have just one."
  extra_cells     | "This row has more cells than there are headings. Put quotes around a cell that has a comma or a semicolon in it."
  broken_table    | "The table can't be read from here on. Look for a quote that isn't closed."
}

pub data Problem { key line: Size, excerpt: Text, fault: Fault }

// `answers` has each answer that was written out for it, as letters or as an option's text.
pub data Draft {
  line: Size,
  topic: Text,
  prompt: Text = "",
  number: Int? = none,
  options: List<Text> = [],
  is_out_of_order: Bool = false,
  has_extra_cells: Bool = false,
  starred: List<Int> = [],
  answers: List<Text> = [],
  explanation: Text = "",
}

pub fn Draft.question(self) -> Question {
  prompt = @prompt.trim()
  if @has_extra_cells { fail Fault.extra_cells }
  if @is_out_of_order or @options.size > max_options or @options.has("") { fail Fault.bad_options }
  if @options.size < 2 { fail Fault.too_few_options }
  if prompt.is_empty() { fail Fault.no_prompt }

  var marked = @answers.map(given => @options_named(given))
  if not @starred.is_empty() { marked.push(@options_at(@starred)) }
  answer = marked.first() else fail Fault.no_answer
  if marked.any(other => other != answer) { fail Fault.answers_differ }
  if answer.count() == @options.size { fail Fault.all_marked }
  if asks_for_another_number(prompt, answer.count()) { fail Fault.wrong_number }

  Question {
    id: id_for(prompt, @options),
    topic: @topic,
    prompt,
    options: @options,
    answer,
    explanation: @explanation.trim(),
  }
}

pub fn Draft.add_option(edit self, position: Int, text: Str, is_starred: Bool) {
  if position != @options.size { @is_out_of_order = true }
  if is_starred { @starred.push(position) }
  @options.push(text)
}

pub fn Draft.has_answer(self) -> Bool { not @starred.is_empty() or not @answers.is_empty() }

// Whether its wording has begun, and its options haven't.
pub fn Draft.awaits_options(self) -> Bool { @options.is_empty() and not @prompt.is_blank() }

// An option's text may look like several letters, so one option is tried first.
fn Draft.options_named(self, given: Str) -> OptionSet {
  if @option_named(given) is some(position) { return OptionSet.only(position) }
  letters = given.trim_suffix(".")
  positions = several_letters(letters) else fail Fault.unknown_answer
  if @option_named(letters) is some(position) { return OptionSet.only(position) }
  @options_at(positions)
}

fn Draft.options_at(self, positions: [Int]) -> OptionSet {
  if positions.any(position => position >= @options.size) { fail Fault.no_such_option }
  OptionSet.of(positions) else fail Fault.repeated_letter
}

// Reads "B", "Paris" or "B) Paris".
fn Draft.option_named(self, given: Str) -> Int? {
  // "(c)" and "c." are letters, but ".c" and "c()" are text.
  bare = given.trim_prefix("(").trim_end_chars(ascii_set(")."))
  if option_for(bare) is some(position) and position < @options.size { return position }

  if classify(given) is :option(position, text, _) and @options.get(position) == text {
    return position
  }

  // Capitals count only where they tell two options apart.
  if @options.count(option => option.equals_no_case_ascii(given)) > 1 {
    return @options.find(given)
  }

  @options.find_where(option => option.equals_no_case_ascii(given))
}
