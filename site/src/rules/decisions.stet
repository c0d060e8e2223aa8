// Tells the answers that she decided on from slips of the finger.
import ./option_set { OptionSet }
import ./sitting { Event, Sitting, blanking_keeps_answer, is_blanked, last_answer }
import ./timer { Millis }

part proofs/decisions

// An answer that's replaced sooner than this was a slip of the finger, and not a decision.
const slip = 2000

// An `answer` of none means that she cleared her answer.
pub data Decision { at: Millis, answer: OptionSet? }

// When a question's answer last changed. Choosing the same one again changes nothing.
spec fn changed_at(log: [Event], position: Int) -> Millis {
  last = log.last() else return 0
  before = log[..log.size - 1]
  if last_answer(log, position) != last_answer(before, position) { return last.at }
  changed_at(before, position)
}

// Whether the last event replaced an answer, or a blank, that had stood for two seconds.
spec fn replaces_decision(log: [Event], position: Int) -> Bool {
  last = log.last() else return false
  before = log[..log.size - 1]
  last_answer(log, position) != last_answer(before, position)
    and last.at - changed_at(before, position) >= 2000
}

// Whether she ever replaced this answer after it had stood for two seconds.
pub spec fn gave_up(log: [Event], position: Int, answer: OptionSet) -> Bool {
  if log.is_empty() { return false }
  before = log[..log.size - 1]
  gave_up(before, position, answer)
    or (replaces_decision(log, position) and last_answer(before, position) == answer)
}

// The decisions that she has since replaced.
spec fn replaced(log: [Event], position: Int) -> [Decision] {
  if log.is_empty() { return [] }
  before = log[..log.size - 1]
  earlier = replaced(before, position)
  if replaces_decision(log, position) {
    with_last_answer(earlier, before, position)
  } else {
    earlier
  }
}

// Going back to an answer after a slip is no new decision.
spec fn with_last_answer(earlier: [Decision], log: [Event], position: Int) -> [Decision] {
  answer = last_answer(log, position)
  previous: OptionSet? = if earlier.last() is some(made) { made.answer } else { none }
  if answer == previous { return earlier }
  earlier + [Decision { at: changed_at(log, position), answer }]
}

pub spec fn decided(log: [Event], position: Int) -> [Decision] {
  with_last_answer(replaced(log, position), log, position)
}

// The full sets that she broke after they had stood for two seconds.
spec fn broken(log: [Event], position: Int) -> [Decision] {
  if log.is_empty() { return [] }
  before = log[..log.size - 1]
  earlier = broken(before, position)
  if breaks_decision(log, position) { with_last_answer(earlier, before, position) } else { earlier }
}

spec fn breaks_decision(log: [Event], position: Int) -> Bool {
  replaces_decision(log, position) and last_answer(log[..log.size - 1], position) is not none
}

// When she last broke one of those.
spec fn broken_at(log: [Event], position: Int) -> Millis {
  last = log.last() else return 0
  if breaks_decision(log, position) { last.at } else { broken_at(log[..log.size - 1], position) }
}

// With tick boxes she can't get from one set to another without a gap, so only a blank that she
// ends with is a decision.
pub spec fn sets_decided(log: [Event], position: Int) -> [Decision] {
  earlier = broken(log, position)
  if last_answer(log, position) is none and not earlier.is_empty() {
    earlier + [Decision { at: broken_at(log, position), answer: none }]
  } else {
    with_last_answer(earlier, log, position)
  }
}

pub fn decisions_on(sitting: Sitting, position: Int) -> List<Decision> {
  if sitting.paper.questions[position].has_tick_boxes() {
    sets_on(sitting, position)
  } else {
    choices_on(sitting, position)
  }
}

fn sets_on(sitting: Sitting, position: Int) -> List<Decision> {
  claim result == sets_decided(sitting.log, position)
  claim final_choice(result) == last_answer(sitting.log, position)
  claim every answer: OptionSet {
    result.any(made => made.answer == answer)
      == (last_answer(sitting.log, position) == answer or gave_up(sitting.log, position, answer))
  } by {
    broken_just_if_given_up(sitting.log, position, answer)
  }

  var decisions = List<Decision>(), held = Decision { at: 0, answer: none }, last_break = 0
  for at, event in sitting.log {
    invariant decisions == broken(sitting.log[..at], position)
    invariant every made in decisions { made.answer is not none }
    invariant held.answer == last_answer(sitting.log[..at], position)
    invariant held.at == changed_at(sitting.log[..at], position)
    invariant last_break == broken_at(sitting.log[..at], position)

    answer = answer_after(event, position, held.answer)
    if answer == held.answer { continue }
    if held.answer is not none and event.at - held.at >= slip {
      if held.answer != final_choice(decisions) { decisions.push(held) }
      last_break = event.at
    }

    held = Decision { at: event.at, answer }
  }

  if held.answer is none { held.at = last_break }
  if held.answer != final_choice(decisions) { decisions.push(held) }
  decisions
}

fn choices_on(sitting: Sitting, position: Int) -> List<Decision> {
  claim result == decided(sitting.log, position)
  claim final_choice(result) == last_answer(sitting.log, position)

  // She decided on just the answer that she ended with, and those that stood for two seconds.
  claim every answer: OptionSet {
    result.any(made => made.answer == answer)
      == (last_answer(sitting.log, position) == answer or gave_up(sitting.log, position, answer))
  } by {
    replaced_just_if_given_up(sitting.log, position, answer)
  }

  var decisions = List<Decision>()
  for at, event in sitting.log {
    invariant decisions == decided(sitting.log[..at], position)
    invariant changed_at(sitting.log[..at], position) <= sitting.log[max(at - 1, 0)].at
    invariant if replaced(sitting.log[..at], position).last() is some(made) {
      made.at + 2000 <= changed_at(sitting.log[..at], position)
    }

    answer = answer_after(event, position, final_choice(decisions))
    if answer == final_choice(decisions) { continue }
    if decisions.last() is some(last) and event.at - last.at < slip { _ = decisions.pop() }
    if answer != final_choice(decisions) { decisions.push(Decision { at: event.at, answer }) }
  }

  decisions
}

fn answer_after(event: Event, position: Int, before: OptionSet?) -> OptionSet? {
  if event.position != position { return before }
  match event.act {
    :choose(option) => OptionSet.only(option)
    :full_set(ticks) => ticks
    :clear | :part_set(_) => none
    :open | :flag | :unflag | :away => before
  }
}

pub fn final_choice(decisions: [Decision]) -> OptionSet? { (try decisions.last()).answer }
