part of sitting

// Where the time went: her stays on each question, one after another.

// How long a question has been on her screen by `until`. It's there from each event of its own to
// the next event, unless she was away.
pub spec fn time_open(log: [Event], position: Int, until: Millis) -> Int {
  last = log.last() else return 0
  time_open(log[..log.size - 1], position, last.at)
    + if last.position == position and last.act is not :away { until - last.at } else { 0 }
}

// An unbroken stay on one question, or a stretch of time away while that question was open. At its
// end the question may have had an answer on it, and she may have left it, which going away isn't.
pub data Visit {
  position: Int,
  from: Millis,
  to: Millis,
  is_away: Bool,
  has_answer: Bool,
  is_left: Bool,
}

// Whether the last event is on another question than the one before it.
pub spec fn ends_with_move(log: [Event]) -> Bool {
  log.size >= 2 and log[log.size - 1].position != log[log.size - 2].position
}

// Whether the last event moves to another question, goes away or comes back.
pub spec fn ends_a_visit(log: [Event]) -> Bool {
  ends_with_move(log)
    or (log.size >= 2 and (log[log.size - 1].act is :away) != (log[log.size - 2].act is :away))
}

// When the visit that the log ends in began.
pub spec fn arrived_at(log: [Event]) -> Millis {
  last = log.last() else return 0
  if log.size == 1 or ends_a_visit(log) { last.at } else { arrived_at(log[..log.size - 1]) }
}

// The visit that the log ends in, if it lasts until `until`.
pub spec fn last_visit(log: [Event], until: Millis) -> Visit {
  require log.size >= 1

  position = log[log.size - 1].position
  has_answer = last_answer(log, position) is not none
  is_away = log[log.size - 1].act is :away
  Visit { position, from: arrived_at(log), to: until, is_away, has_answer, is_left: true }
}

// The visits that a later event has ended.
pub spec fn visits_left(log: [Event]) -> [Visit] {
  last = log.last() else return []
  before = log[..log.size - 1]
  if ends_a_visit(log) {
    visits_left(before) + [Visit { ..last_visit(before, last.at), is_left: ends_with_move(log) }]
  } else {
    visits_left(before)
  }
}

pub fn Sitting.visits(self) -> List<Visit> {
  claim result == visits_left(@log) + [last_visit(@log, @length())]

  // Every moment of the sitting is in just one visit.
  claim result.sum(visit => visit.to - visit.from) == @length() - @log[0].at

  var visits = List<Visit>(), arrival = @log[0], answered = Set<Int>()
  for at, event in @log {
    invariant visits == visits_left(@log[..at])
    invariant if at == 0 {
      arrival == @log[0]
    } else {
      arrival.at == arrived_at(@log[..at])
        and arrival.position == @log[at - 1].position
        and (arrival.act is :away) == (@log[at - 1].act is :away)
    }

    invariant every position: Int {
      answered.has(position) == (last_answer(@log[..at], position) is not none)
    }

    invariant visits.sum(visit => visit.to - visit.from) == arrival.at - @log[0].at

    is_move = event.position != arrival.position
    if is_move or (event.act is :away) != (arrival.act is :away) {
      visits.push(visit_from(arrival, event.at, answered, is_left: is_move))
      arrival = event
    }

    match event.act {
      :choose(_) | :full_set(_) => _ = answered.add(event.position)
      :clear | :part_set(_) => _ = answered.swap_remove(event.position)
      :open | :flag | :unflag | :away => {}
    }
  }

  visits.push(visit_from(arrival, @length(), answered))
  visits
}

fn visit_from(arrival: Event, to: Millis, answered: Set<Int>, is_left: Bool = true) -> Visit {
  (position, is_away) = (arrival.position, arrival.act is :away)
  Visit { position, from: arrival.at, to, is_away, has_answer: answered.has(position), is_left }
}

// The time that it gave to its question.
pub fn Visit.spent(self) -> Millis {
  if @is_away { 0 } else { @to - @from }
}

// The visits that are over. She leaves the last question when the paper ends.
pub spec fn visits_over(sitting: Sitting) -> [Visit] {
  end = sitting.ended else return visits_left(sitting.log)
  visits_left(sitting.log) + [last_visit(sitting.log, end)]
}

pub fn Sitting.past_visits(self) -> List<Visit> {
  claim result == visits_over(self)

  var visits = @visits()
  if @ended is none { _ = visits.pop() }
  visits
}

pub spec fn time_on(visits: [Visit], position: Int) -> Int {
  visits.sum(visit => if visit.position == position and not visit.is_away {
    visit.to - visit.from
  } else {
    0
  })
}
