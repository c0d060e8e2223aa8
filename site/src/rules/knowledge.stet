// What her papers show that she knows. Each question counts once, by her latest attempt at it.
import ./marking { Outcome, Verdict, fair_time }
import ./question { Question }

part proofs/knowledge

// `order` is higher for a later attempt. It `follows_right` if her attempt before it at the same
// question was right.
data Attempt { verdict: Verdict, is_hurried: Bool, follows_right: Bool, order: Int }

pub type Knowledge { latest: Map<Text, Attempt> }

// She attempted a question if she opened it, unless she left it blank for lack of time.
spec fn is_attempt(outcome: Outcome) -> Bool { outcome.is_reached and not is_rushed_blank(outcome) }

// Where the last attempt at a question is among them.
spec fn last_place(attempts: [Outcome], id: Text) -> Int? {
  claim (result is none) == every attempt in attempts { attempt.question.id != id }
  claim if result is some(at) {
    0 <= at < attempts.size
      and attempts[at].question.id == id
      and every later in at + 1..attempts.size { attempts[later].question.id != id }
  }

  last = attempts.last() else return none
  if last.question.id == id { return attempts.size - 1 }
  last_place(attempts[..attempts.size - 1], id)
}

spec fn was_last_right(attempts: [Outcome], id: Text) -> Bool {
  last_place(attempts, id) is some(at) and attempts[at].verdict() == :right
}

spec fn is_last_attempt(kept: Attempt?, attempts: [Outcome], id: Text) -> Bool {
  at = last_place(attempts, id) else return kept is none
  kept is some(attempt)
    and attempt.order == at
    and attempt.verdict == attempts[at].verdict()
    and attempt.is_hurried == (attempts[at].spent < fair_time(attempts[at].question))
    and attempt.follows_right == was_last_right(attempts[..at], id)
}

// Takes the outcomes of all her papers, oldest first.
pub fn Knowledge.new(outcomes: [Outcome]) -> Knowledge {
  spec attempts = outcomes.filter(is_attempt)
  claim every id: Text { is_last_attempt(result.latest.get(id), attempts, id) }

  proof filter_same(outcomes, is_attempt, is_evidence)
  Knowledge { latest: latest_attempts(outcomes.filter(is_evidence)) }
}

fn latest_attempts(outcomes: [Outcome]) -> Map<Text, Attempt> {
  claim every id: Text { is_last_attempt(result.get(id), outcomes, id) }

  var latest = Map<Text, Attempt>()
  for order, outcome in outcomes {
    invariant every id: Text { is_last_attempt(latest.get(id), outcomes[..order], id) }

    follows_right = latest.get(outcome.question.id)?.verdict == Verdict.right
    latest[outcome.question.id] = Attempt {
      verdict: outcome.verdict(),
      is_hurried: outcome.is_hurried(),
      follows_right,
      order,
    }
  }

  latest
}

// A question that she never saw, or left blank for lack of time, says nothing about what she knows.
fn is_evidence(outcome: Outcome) -> Bool {
  match outcome.verdict() {
    :unreached => false
    :rushed => outcome.choice() is not none
    :right | :unknown | :second_guessed => true
  }
}

// A percentage, or none if she hasn't attempted any of the questions. A right answer that she gave
// up earns half. A hurried answer counts a quarter as much, whether it's right or wrong, since
// leaving out just the wrong ones would give full marks for guessing quickly.
pub fn Knowledge.score(self, questions: [Question]) -> Int? {
  claim if result is some(percent) { 0 <= percent <= 100 }

  // It's the weighted mean, to the nearest whole percent.
  spec whole = questions.sum(question => quarters(@latest.get(question.id)))
  spec total = questions.sum(question => points(@latest.get(question.id)))
  claim (result is none) == every question in questions { not @latest.has(question.id) }
  claim if result is some(percent) { -whole < 2 * (percent * whole - total) <= whole }

  var earned = 0, weights = 0
  for at, question in questions {
    invariant weights == questions[..at].sum(it => quarters(@latest.get(it.id)))
    invariant earned == questions[..at].sum(it => points(@latest.get(it.id)))
    invariant 0 <= earned <= 100 * weights

    attempt = @latest.get(question.id) else continue
    weight = if attempt.is_hurried { 1 } else { 4 }
    earned += weight * credit(attempt.verdict)
    weights += weight
  }

  if weights == 0 { none } else { (earned + weights / 2) / weights }
}

spec fn quarters(kept: Attempt?) -> Int {
  attempt = kept else return 0
  if attempt.is_hurried { 1 } else { 4 }
}

spec fn points(kept: Attempt?) -> Int {
  match kept?.verdict {
    some(:right) => 100 * quarters(kept)
    some(:second_guessed) => 50 * quarters(kept)
    else => 0
  }
}

table credit(verdict: Verdict) -> Int {
  :right                            => 100
  :second_guessed                   => 50
  :unknown or :rushed or :unreached => 0
}

// Every score is what it would be if the questions that she never reached hadn't been set.
pub proof fn unreached_questions_change_no_score(
  outcomes: [Outcome],
  reached: [Outcome],
  questions: [Question],
) {
  require reached == outcomes.filter(outcome => outcome.is_reached)
  claim Knowledge(outcomes).score(questions) == Knowledge(reached).score(questions)

  evidence_was_reached(outcomes)
}

spec fn is_rushed_blank(outcome: Outcome) -> Bool {
  outcome.verdict() == :rushed and outcome.choice() is none
}

// The same goes for the questions that she left blank for lack of time.
pub proof fn rushed_blanks_change_no_score(
  outcomes: [Outcome],
  others: [Outcome],
  questions: [Question],
) {
  require others == outcomes.filter(outcome => not is_rushed_blank(outcome))
  claim Knowledge(outcomes).score(questions) == Knowledge(others).score(questions)

  evidence_is_no_rushed_blank(outcomes)
}

// How much she needs to meet a question, from most to least.
pub type Need = unknown | second_guessed | rushed | untried | known

pub fn Need.is_weak_spot(self) -> Bool { self is :unknown | :second_guessed | :rushed }

pub fn Knowledge.need(self, question: Question) -> Need {
  attempt = @latest.get(question.id) else return :untried
  match attempt.verdict {
    :unknown => :unknown
    :second_guessed => :second_guessed
    :rushed => :rushed
    :unreached => :untried
    // It may have been a lucky guess.
    :right if attempt.is_hurried and not attempt.follows_right => :rushed
    :right => :known
  }
}

// Lower for a question that she met longer ago.
pub fn Knowledge.recency(self, question: Question) -> Int {
  @latest.get(question.id)?.order else -1
}

// A question's need goes by her latest attempt at it, whether or not it has since been set and not
// attempted. Only a hurried right answer depends on the attempt before it.
pub proof fn the_latest_attempt_counts(outcomes: [Outcome], question: Question) {
  spec attempts = outcomes.filter(is_attempt)
  spec need = Knowledge(outcomes).need(question)
  claim if last_place(attempts, question.id) is some(at) {
    is_sure = attempts[at].spent >= fair_time(attempts[at].question)
      or was_last_right(attempts[..at], question.id)
    (attempts[at].verdict(), is_sure, need) is (:right, true, :known)
        | (:right, false, :rushed)
        | (:unknown, _, :unknown)
        | (:rushed, _, :rushed)
        | (:second_guessed, _, :second_guessed)
      and Knowledge(outcomes).recency(question) == at
  } else {
    need == :untried
  }
}

// One hurried right answer never clears a question that she missed.
pub proof fn a_lucky_guess_clears_nothing(outcomes: [Outcome], question: Question) {
  spec attempts = outcomes.filter(is_attempt)
  claim if last_place(attempts, question.id) is some(at)
      and attempts[at].spent < fair_time(attempts[at].question)
      and last_place(attempts[..at], question.id) is some(before)
      and attempts[before].choice() != attempts[before].question.answer {
    Knowledge(outcomes).need(question).is_weak_spot()
  }
}
