part of done

// What Sitting promises of its log, in a form that also holds of the log's beginnings.
spec fn is_log(log: [Event], length: Int, until: Millis) -> Bool {
  log.size >= 1
    and log[log.size - 1].at <= until
    and (every event in log { 0 <= event.position < length })
    and every i in 1..log.size { log[i - 1].at <= log[i].at }
}

spec fn are_visits(visits: [Visit], length: Int, until: Millis) -> Bool {
  every visit in visits {
    0 <= visit.position < length and visit.from <= visit.to <= until
  }
}

pub proof fn an_answer_was_chosen(log: [Event], position: Int) {
  claim last_answer(log, position) is none or any event in log {
    event.position == position and event.act is :choose(_) | :full_set(_)
  }

  if log.size > 0 { an_answer_was_chosen(log[..log.size - 1], position) }
}

proof fn visits_follow_log(log: [Event], length: Int, until: Millis) {
  require is_log(log, length, until)

  spec visits = visits_left(log) + [last_visit(log, until)]
  claim are_visits(visits, length, until)
  claim every visit in visits {
    not visit.has_answer or any event in log {
      event.position == visit.position and event.act is :choose(_) | :full_set(_)
    }
  }

  last = log[log.size - 1]
  an_answer_was_chosen(log, last.position)
  if log.size >= 2 { visits_follow_log(log[..log.size - 1], length, last.at) }
}

proof fn each_question_counts_once(
  visits: [Visit],
  length: Int,
  until: Millis,
  even_share: Millis,
) {
  require are_visits(visits, length, until)
  claim moments_done(visits, even_share).size
    == range_list(0, length).count(position => is_done(visits, position, even_share))
  claim every moment in moments_done(visits, even_share) { moment <= until }
  claim every position in 0..length {
    if is_done(visits, position, even_share) {
      time_on(visits, position) >= even_share
        or any visit in visits { visit.position == position and visit.has_answer }
    }
  }

  if visits.size > 0 {
    a_visit_adds_one_at_most(visits, length, even_share)
    each_question_counts_once(visits[..visits.size - 1], length, until, even_share)
  }
}

// A visit changes whether its own question is done, and no other.
proof fn a_visit_adds_one_at_most(visits: [Visit], length: Int, even_share: Millis) {
  require visits.size >= 1 and length >= 0

  spec before = visits[..visits.size - 1]
  spec visited = visits[visits.size - 1].position
  spec is_new = is_done(visits, visited, even_share) and not is_done(before, visited, even_share)
  claim range_list(0, length).count(position => is_done(visits, position, even_share))
    == range_list(0, length).count(position => is_done(before, position, even_share))
      + Int(is_new and 0 <= visited < length)

  if length > 0 { a_visit_adds_one_at_most(visits, length - 1, even_share) }
}
