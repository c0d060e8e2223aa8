part of assemble

// If the questions of one kind go first, as many of them are drawn as there's room for.
proof fn first_come(drawn: [Question], all: [Question], goes_first: fn(Question) -> Bool) {
  require drawn.all_distinct(it => it.id) and all.all_distinct(it => it.id)
  require every chosen in drawn { all.has(chosen) }
  require every other in all {
    drawn.has(other) or not goes_first(other) or every chosen in drawn { goes_first(chosen) }
  }

  claim drawn.count(goes_first) == min(all.count(goes_first), drawn.size)

  pigeonhole(drawn.filter(goes_first), it => it, all.filter(goes_first))
  if any chosen in drawn { not goes_first(chosen) } {
    pigeonhole(all.filter(goes_first), it => it, drawn.filter(goes_first))
  }
}

proof fn topic_holds(paper: [Question], row: Allotment, bank: Bank, knowledge: Knowledge) {
  require paper.all_distinct(it => it.id) and takes_in_turn(paper, bank, knowledge)
  require every question in paper { bank.questions.get(question.id) == question }
  require paper.count(it => it.topic == row.topic) == row.count
  claim holds(paper, row, bank, knowledge)

  (drawn, all) = (paper.filter(it => it.topic == row.topic), bank.questions_in(row.topic))
  prove every other in all {
    drawn.has(other) or every chosen in drawn { may_go_before(bank.pins, knowledge, chosen, other) }
  }

  // Pinned weak spots go first, then the other pins, and then the other weak spots.
  first_come(drawn, all, it => bank.pins.has(it.id) and knowledge.need(it).is_weak_spot())
  first_come(drawn, all, it => bank.pins.has(it.id))
  first_come(drawn, all, it => bank.pins.has(it.id) or knowledge.need(it).is_weak_spot())
  kinds_add_up(drawn, bank, knowledge)
  kinds_add_up(all, bank, knowledge)
  prove bank.pinned_in(row.topic) == all.count(it => bank.pins.has(it.id))
  spec pinned = min(bank.pinned_in(row.topic), row.count)
  spec both = all.count(it => bank.pins.has(it.id) and knowledge.need(it).is_weak_spot())
  spec just_weak = all.count(it => not bank.pins.has(it.id) and knowledge.need(it).is_weak_spot())
  prove makeup_of(row, bank, knowledge).weak_spots
    == min(both, pinned) + min(just_weak, row.count - pinned)
}

proof fn kinds_add_up(questions: [Question], bank: Bank, knowledge: Knowledge) {
  spec pinned = questions.count(it => bank.pins.has(it.id))
  spec both = questions.count(it => bank.pins.has(it.id) and knowledge.need(it).is_weak_spot())
  spec just_weak =
    questions.count(it => not bank.pins.has(it.id) and knowledge.need(it).is_weak_spot())
  claim questions.count(it => bank.pins.has(it.id) or knowledge.need(it).is_weak_spot())
    == pinned + just_weak
  claim questions.count(it => knowledge.need(it) is not :known | :untried) == both + just_weak
  claim both <= pinned

  if questions.size > 0 {
    kinds_add_up(questions[..questions.size - 1], bank, knowledge)
  }
}
