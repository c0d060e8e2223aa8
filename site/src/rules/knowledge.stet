// What her papers show that she knows. Each question counts once, by her latest attempt at it.
import ./marking { Outcome, Verdict }
import ./question { Question }

// `order` is higher for a later attempt.
data Attempt { verdict: Verdict, is_hurried: Bool, order: Int }

pub type Knowledge { latest: Map<Text, Attempt> }

// Takes the outcomes of all her papers, oldest first.
pub fn Knowledge.new(outcomes: [Outcome]) -> Knowledge {
  Knowledge { latest: latest_attempts(outcomes.filter(is_evidence)) }
}

fn latest_attempts(outcomes: [Outcome]) -> Map<Text, Attempt> {
  var latest = Map<Text, Attempt>()
  for order, outcome in outcomes {
    latest[outcome.question.id] = Attempt {
      verdict: outcome.verdict(),
      is_hurried: outcome.is_hurried(),
      order,
    }
  }

  latest
}

// A question that she never saw, or left blank for lack of time, says nothing about what she knows.
fn is_evidence(outcome: Outcome) -> Bool {
  match outcome.verdict() {
    :unreached => false
    :rushed => outcome.choice() is not none
    :right | :unknown | :second_guessed => true
  }
}

// A percentage, or none if she hasn't attempted any of the questions. A right answer that she gave
// up earns half. A hurried answer counts a quarter as much, whether it's right or wrong, since
// leaving out just the wrong ones would give full marks for guessing quickly.
pub fn Knowledge.score(self, questions: [Question]) -> Int? {
  claim if result is some(percent) { 0 <= percent <= 100 }

  var earned = 0, weights = 0
  for question in questions {
    invariant 0 <= earned <= 100 * weights

    attempt = @latest.get(question.id) else continue
    weight = if attempt.is_hurried { 1 } else { 4 }
    earned += weight * credit(attempt.verdict)
    weights += weight
  }

  if weights == 0 { none } else { (earned + weights / 2) / weights }
}

table credit(verdict: Verdict) -> Int {
  :right                            => 100
  :second_guessed                   => 50
  :unknown or :rushed or :unreached => 0
}

// Every score is what it would be if the questions that she never reached hadn't been set.
pub proof fn unreached_questions_change_no_score(
  outcomes: [Outcome],
  reached: [Outcome],
  questions: [Question],
) {
  require reached == outcomes.filter(outcome => outcome.is_reached)
  claim Knowledge(outcomes).score(questions) == Knowledge(reached).score(questions)

  evidence_was_reached(outcomes)
}

proof fn evidence_was_reached(outcomes: [Outcome]) {
  spec reached = outcomes.filter(outcome => outcome.is_reached)
  claim identical(reached.filter(is_evidence), outcomes.filter(is_evidence))

  if outcomes.size > 0 { evidence_was_reached(outcomes[..outcomes.size - 1]) }
}

spec fn is_rushed_blank(outcome: Outcome) -> Bool {
  outcome.verdict() == :rushed and outcome.choice() is none
}

// The same goes for the questions that she left blank for lack of time.
pub proof fn rushed_blanks_change_no_score(
  outcomes: [Outcome],
  others: [Outcome],
  questions: [Question],
) {
  require others == outcomes.filter(outcome => not is_rushed_blank(outcome))
  claim Knowledge(outcomes).score(questions) == Knowledge(others).score(questions)

  evidence_is_no_rushed_blank(outcomes)
}

proof fn evidence_is_no_rushed_blank(outcomes: [Outcome]) {
  spec others = outcomes.filter(outcome => not is_rushed_blank(outcome))
  claim identical(others.filter(is_evidence), outcomes.filter(is_evidence))

  if outcomes.size > 0 { evidence_is_no_rushed_blank(outcomes[..outcomes.size - 1]) }
}

// How much she needs to meet a question, from most to least.
pub type Need = unknown | second_guessed | rushed | untried | known

pub fn Need.is_weak_spot(self) -> Bool { self is :unknown | :second_guessed | :rushed }

pub fn Knowledge.need(self, question: Question) -> Need {
  attempt = @latest.get(question.id) else return :untried
  match attempt.verdict {
    :unknown => :unknown
    :second_guessed => :second_guessed
    :rushed => :rushed
    :unreached => :untried
    :right => :known
  }
}

// Lower for a question that she met longer ago.
pub fn Knowledge.recency(self, question: Question) -> Int {
  @latest.get(question.id)?.order else -1
}
