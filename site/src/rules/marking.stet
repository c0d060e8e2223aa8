// Marks a sitting, and says why each lost mark was lost.
import ./bank { Bank }
import ./decisions { Decision, decided, decisions_on, final_choice, gave_up, sets_decided }
import ./done { an_answer_was_chosen }
import ./option_set { OptionSet, a_set_is_its_options }
import ./question { Question, has_right_options_of, is_answer_of, max_options }
import ./sitting {
  Event, Sitting, away_until, last_answer, last_ticks, time_on, time_open, visits_add_up,
}
import ./timer { Millis }

part proofs/marking

pub table Verdict | label: Str {
  right           | "Right"
  unknown         | "Didn't know"
  rushed          | "Rushed"
  second_guessed  | "Second-guessed"
  unreached       | "Never reached"
}

// What she did with one question. It was cut off if it had less than an even share of the time,
// and the paper ended with less than that left.
pub data Outcome {
  key position: Int,
  question: Question,
  is_reached: Bool,
  is_cut_off: Bool,
  spent: Millis,
  decisions: List<Decision>,
}

pub fn mark(sitting: Sitting) -> List<Outcome> {
  claim result.size == sitting.paper.questions.size
  claim every i, outcome in result {
    outcome.position == i and outcome.question == sitting.paper.questions[i]
  }

  claim every i, outcome in result { outcome.spent == time_open(sitting.log, i, sitting.length()) }
  claim every i, outcome in result {
    outcome.is_reached == any event in sitting.log { event.position == i }
  }

  // The answer that's marked is the last one that she chose, however many slips came before it.
  claim every i, outcome in result { outcome.choice() == last_answer(sitting.log, i) }
  claim every i, outcome in result {
    outcome.decisions
      == if outcome.question.answer.count() == 1 {
        decided(sitting.log, i)
      } else {
        sets_decided(sitting.log, i)
      }
  }

  // A slip onto the right answer is never called second-guessing, and giving it up always is.
  claim every i, outcome in result {
    if outcome.is_reached and outcome.choice() != outcome.question.answer {
      (outcome.verdict() == :second_guessed) == gave_up(sitting.log, i, outcome.question.answer)
    }
  }

  // A blank that the clock kept her from giving an even share is never something she didn't know.
  spec share = sitting.paper.limit / sitting.paper.questions.size
  spec time_left = sitting.paper.limit - sitting.length()
  claim every outcome in result {
    outcome.is_cut_off == (outcome.spent < share and time_left < share)
  }

  claim every outcome in result {
    if outcome.verdict() == :unknown and outcome.choice() is none {
      outcome.spent >= share or time_left >= share
    }
  }

  // Unless another verdict comes first, just those blanks and what she hurried over are rushed.
  claim every outcome in result {
    if outcome.is_reached
        and every made in outcome.decisions { made.answer != outcome.question.answer } {
      (outcome.verdict() == :rushed)
        == (outcome.spent < fair_time(outcome.question)
          or (outcome.choice() is none and outcome.spent < share and time_left < share))
    }
  }

  visits = sitting.visits()
  even_share = sitting.paper.time_for(1)
  ran_short = sitting.paper.limit - sitting.length() < even_share
  var outcomes = List<Outcome>()
  for position, question in sitting.paper.questions {
    stays = visits.filter(visit => visit.position == position)
    spent = stays.sum(visit => visit.spent())
    prove spent == time_on(visits, position)
    proof visits_add_up(sitting.log, position, sitting.length())
    prove spent == time_open(sitting.log, position, sitting.length())
    outcomes.push(Outcome {
      position,
      question,
      is_reached: sitting.log.any(event => event.position == position),
      is_cut_off: ran_short and spent < even_share,
      spent,
      decisions: decisions_on(sitting, position),
    })
  }

  outcomes
}

// She earns the mark just when her ticks are exactly the right options.
pub proof fn only_the_right_set_earns_the_mark(sitting: Sitting, position: Int) {
  require 0 <= position < sitting.paper.questions.size

  spec ticks = last_ticks(sitting.log, position)
  spec right = sitting.paper.questions[position].answer
  claim (mark(sitting)[position].verdict() == :right)
    == every option in 0..max_options { ticks.has(option) == right.has(option) }

  a_set_is_its_options(ticks, right, max_options)
  prove sitting.sheet_at(sitting.paper.limit)[position].ticks() == ticks
  an_answer_was_chosen(sitting.log, position)
}

// The questions' times and the time away add up to the time taken.
pub proof fn every_moment_counts_once(sitting: Sitting) {
  claim mark(sitting).sum(outcome => outcome.spent) + sitting.time_away()
    == sitting.length() - sitting.log[0].at

  log_adds_up(sitting.log, sitting.paper.questions.size, sitting.length())
}

// Her outcomes as the bank would mark them now. If it asks for another number of options than she
// was asked for, she had no way to give its answer, so that outcome is left out.
pub fn marked_again(outcomes: [Outcome], bank: Bank) -> List<Outcome> {
  claim result == outcomes.filter(it => asked_as_now(it, bank)).map(it => it.corrected_by(bank))

  outcomes.filter(it => it.suits(bank)).map(it => it.corrected_by(bank))
}

// All that her scores take from the bank is its questions, so a pin changes none.
pub proof fn pins_change_no_outcome(outcomes: [Outcome], bank: Bank, pinned: Bank) {
  require identical(pinned.questions, bank.questions)
  claim marked_again(outcomes, pinned) == marked_again(outcomes, bank)
}

spec fn asked_as_now(outcome: Outcome, bank: Bank) -> Bool {
  if bank.questions.get(outcome.question.id) is some(banked) {
    banked.answer.count() == outcome.question.answer.count()
  } else {
    true
  }
}

fn Outcome.suits(self, bank: Bank) -> Bool {
  banked = bank.questions.get(@question.id) else return true
  banked.asks_for() == @question.asks_for()
}

// The same attempt, marked by the answer that the bank has now, since she may have corrected it.
pub fn Outcome.corrected_by(self, bank: Bank) -> Outcome {
  claim result
    == Outcome { ..self, question: Question { ..@question, answer: result.question.answer } }
  claim if bank.questions.get(@question.id) is some(banked) {
    if has_right_options_of(@question, banked) {
      is_answer_of(banked, @question, result.question.answer)
    }
  } else {
    result == self
  }

  banked = bank.questions.get(@question.id) else return self

  // Two copies can differ in their options only if one was misread, or the saved data was edited.
  answer = @question.answer_from(banked) else return self
  Outcome { ..self, question: Question { ..@question, answer } }
}

// The least that a question deserves: time to read it at about 200 words a minute, and five seconds
// to think about each option that it asks for.
pub fn fair_time(question: Question) -> Millis {
  spec to_read = question.prompt.char_count() + question.options.sum(option => option.char_count())
  claim (result - 5000 * question.answer.count()) * 20 == to_read * 1000

  characters = question.prompt.char_count() + question.options.sum(option => option.char_count())
  5000 * question.asks_for() + characters * 50
}

pub fn Outcome.choice(self) -> OptionSet? { final_choice(@decisions) }

pub fn Outcome.is_hurried(self) -> Bool { @spent < fair_time(@question) }

pub fn Outcome.verdict(self) -> Verdict {
  claim (result == :unreached) == not @is_reached
  claim (result == :right) == (@is_reached and @choice() == @question.answer)

  // She's never told that she didn't know an answer that she had chosen, or had no time to read.
  claim if result == :unknown {
    @spent >= fair_time(@question) and every made in @decisions { made.answer != @question.answer }
  }

  claim if result == :second_guessed {
    any made in @decisions { made.answer == @question.answer }
  }

  if not @is_reached { return :unreached }
  if @choice() == @question.answer { return :right }
  if @decisions.any(made => made.answer == @question.answer) { return :second_guessed }
  if @is_hurried() or (@is_cut_off and @choice() is none) { :rushed } else { :unknown }
}

pub fn tally(outcomes: [Outcome], verdict: Verdict) -> Int {
  outcomes.count(outcome => outcome.verdict() == verdict)
}

// `marks` is 1 if the change gained a mark, -1 if it lost one, and otherwise 0.
pub data Change { position: Int, at: Millis, from: OptionSet?, to: OptionSet?, marks: Int }

pub fn Outcome.changes(self) -> List<Change> {
  // Each decision after the first is a change from the one before it.
  claim result.size == max(@decisions.size - 1, 0)
  claim every i, change in result {
    change.position == @position
      and change.from == @decisions[i].answer
      and change.to == @decisions[i + 1].answer
      and change.at == @decisions[i + 1].at
  }

  claim every change in result {
    change.marks == Int(change.to == @question.answer) - Int(change.from == @question.answer)
  }

  // The changes account for all the difference between her first answer and her last.
  claim if @decisions.first() is some(first) {
    result.sum(change => change.marks) == @worth(@choice()) - @worth(first.answer)
  }

  var changes = List<Change>()
  for i in 1..@decisions.size {
    (from, to) = (@decisions[i - 1].answer, @decisions[i].answer)
    marks = @worth(to) - @worth(from)
    changes.push(Change { position: @position, at: @decisions[i].at, from, to, marks })
  }

  changes
}

fn Outcome.worth(self, answer: OptionSet?) -> Int { Int(answer == @question.answer) }
