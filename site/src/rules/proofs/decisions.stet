part of decisions

proof fn broken_just_if_given_up(log: [Event], position: Int, answer: OptionSet) {
  claim gave_up(log, position, answer)
    == any made in broken(log, position) { made.answer == answer }

  if log.size > 0 {
    broken_just_if_given_up(log[..log.size - 1], position, answer)
  }
}

proof fn replaced_just_if_given_up(log: [Event], position: Int, answer: OptionSet) {
  claim gave_up(log, position, answer)
    == any made in replaced(log, position) { made.answer == answer }

  if log.size > 0 {
    replaced_just_if_given_up(log[..log.size - 1], position, answer)
  }
}

pub proof fn blanking_keeps_decisions(log: [Event], blanked: [Event], position: Int) {
  require is_blanked(log, blanked)
  claim changed_at(blanked, position) == changed_at(log, position)
  claim broken_at(blanked, position) == broken_at(log, position)
  claim replaced(blanked, position) == replaced(log, position)
  claim broken(blanked, position) == broken(log, position)
  claim decided(blanked, position) == decided(log, position)
  claim sets_decided(blanked, position) == sets_decided(log, position)

  blanking_keeps_answer(log, blanked, position, 0)
  if log.size > 0 {
    blanking_keeps_answer(log[..log.size - 1], blanked[..log.size - 1], position, 0)
    blanking_keeps_decisions(log[..log.size - 1], blanked[..log.size - 1], position)
  }
}
