// Tells the answers that she decided on from slips of the finger.
import ./sitting { Event, Sitting, last_answer }
import ./timer { Millis }

// An answer that's replaced sooner than this was a slip of the finger, and not a decision.
const slip = 2000

// An `option` of none means that she cleared her answer.
pub data Decision { at: Millis, option: Int? }

// When a question's answer last changed. Choosing the same one again changes nothing.
spec fn changed_at(log: [Event], position: Int) -> Millis {
  last = log.last() else return 0
  before = log[..log.size - 1]
  if last_answer(log, position) != last_answer(before, position) { return last.at }
  changed_at(before, position)
}

// Whether the last event replaced an answer, or a blank, that had stood for two seconds.
spec fn replaces_decision(log: [Event], position: Int) -> Bool {
  last = log.last() else return false
  before = log[..log.size - 1]
  last_answer(log, position) != last_answer(before, position)
    and last.at - changed_at(before, position) >= 2000
}

// Whether she ever replaced this option after it had stood for two seconds.
pub spec fn gave_up(log: [Event], position: Int, option: Int) -> Bool {
  if log.is_empty() { return false }
  before = log[..log.size - 1]
  gave_up(before, position, option)
    or (replaces_decision(log, position) and last_answer(before, position) == option)
}

// The decisions that she has since replaced.
spec fn replaced(log: [Event], position: Int) -> [Decision] {
  if log.is_empty() { return [] }
  before = log[..log.size - 1]
  earlier = replaced(before, position)
  if replaces_decision(log, position) {
    with_last_answer(earlier, before, position)
  } else {
    earlier
  }
}

// Going back to an answer after a slip is no new decision.
spec fn with_last_answer(earlier: [Decision], log: [Event], position: Int) -> [Decision] {
  option = last_answer(log, position)
  previous: Int? = if earlier.last() is some(made) { made.option } else { none }
  if option == previous { return earlier }
  earlier + [Decision { at: changed_at(log, position), option }]
}

pub spec fn decided(log: [Event], position: Int) -> [Decision] {
  with_last_answer(replaced(log, position), log, position)
}

pub fn decisions_on(sitting: Sitting, position: Int) -> List<Decision> {
  claim result == decided(sitting.log, position)
  claim final_choice(result) == last_answer(sitting.log, position)

  // She decided on just the answer that she ended with, and those that stood for two seconds.
  claim every option: Int {
    result.any(made => made.option == option)
      == (last_answer(sitting.log, position) == option or gave_up(sitting.log, position, option))
  } by {
    replaced_just_if_given_up(sitting.log, position, option)
  }

  var decisions = List<Decision>()
  for at, event in sitting.log {
    invariant decisions == decided(sitting.log[..at], position)
    invariant changed_at(sitting.log[..at], position) <= sitting.log[max(at - 1, 0)].at
    invariant if replaced(sitting.log[..at], position).last() is some(made) {
      made.at + 2000 <= changed_at(sitting.log[..at], position)
    }

    if event.position != position { continue }
    option: Int? = match event.act {
      :choose(chosen) => chosen
      :clear => none
      :open | :flag | :unflag | :away => continue
    }

    if option == final_choice(decisions) { continue }
    if decisions.last() is some(last) and event.at - last.at < slip { _ = decisions.pop() }
    if option != final_choice(decisions) { decisions.push(Decision { at: event.at, option }) }
  }

  decisions
}

proof fn replaced_just_if_given_up(log: [Event], position: Int, option: Int) {
  claim gave_up(log, position, option)
    == any made in replaced(log, position) { made.option == option }

  if log.size > 0 {
    replaced_just_if_given_up(log[..log.size - 1], position, option)
  }
}

pub fn final_choice(decisions: [Decision]) -> Int? { (try decisions.last()).option }
