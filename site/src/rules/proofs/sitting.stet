part of sitting

spec fn away_in(visits: [Visit]) -> Int {
  visits.sum(visit => if visit.is_away { visit.to - visit.from } else { 0 })
}

proof fn absences_add_up(log: [Event], until: Millis) {
  require log.size >= 1
  claim away_in(visits_left(log) + [last_visit(log, until)]) == away_until(log, until)

  if log.size >= 2 { absences_add_up(log[..log.size - 1], log[log.size - 1].at) }
}

// A question's visits add up to the time that the log has it on her screen.
pub proof fn visits_add_up(log: [Event], position: Int, until: Millis) {
  require log.size >= 1
  claim time_on(visits_left(log) + [last_visit(log, until)], position)
    == time_open(log, position, until)

  if log.size >= 2 {
    visits_add_up(log[..log.size - 1], position, log[log.size - 1].at)
  }
}

pub proof fn blanking_keeps_answer(log: [Event], blanked: [Event], position: Int, until: Millis) {
  require is_blanked(log, blanked)
  claim last_answer(blanked, position) == last_answer(log, position)
  claim time_open(blanked, position, until) == time_open(log, position, until)

  if log.size > 0 {
    blanking_keeps_answer(
      log[..log.size - 1],
      blanked[..log.size - 1],
      position,
      log[log.size - 1].at,
    )
  }
}

pub proof fn blanking_keeps_visits(log: [Event], blanked: [Event], until: Millis) {
  require is_blanked(log, blanked) and log.size >= 1
  claim visits_left(blanked) == visits_left(log)
  claim last_visit(blanked, until) == last_visit(log, until)

  last = log[log.size - 1]
  if log.size >= 2 {
    blanking_keeps_visits(log[..log.size - 1], blanked[..log.size - 1], last.at)
  }
}
