part of knowledge

proof fn evidence_was_reached(outcomes: [Outcome]) {
  spec reached = outcomes.filter(outcome => outcome.is_reached)
  claim identical(reached.filter(is_evidence), outcomes.filter(is_evidence))

  if outcomes.size > 0 { evidence_was_reached(outcomes[..outcomes.size - 1]) }
}

proof fn evidence_is_no_rushed_blank(outcomes: [Outcome]) {
  spec others = outcomes.filter(outcome => not is_rushed_blank(outcome))
  claim identical(others.filter(is_evidence), outcomes.filter(is_evidence))

  if outcomes.size > 0 { evidence_is_no_rushed_blank(outcomes[..outcomes.size - 1]) }
}
