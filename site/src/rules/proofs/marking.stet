part of marking

// The time that the log gives to the first `count` questions.
spec fn time_on_first(log: [Event], count: Int, until: Millis) -> Int {
  if count <= 0 { return 0 }
  time_on_first(log, count - 1, until) + time_open(log, count - 1, until)
}

proof fn log_adds_up(log: [Event], count: Int, until: Millis) {
  require every event in log { 0 <= event.position < count }
  claim time_on_first(log, count, until) + away_until(log, until)
    == if log.is_empty() { 0 } else { until - log[0].at }

  an_event_times_one_question(log, count, until)
  if log.size > 0 {
    log_adds_up(log[..log.size - 1], count, log[log.size - 1].at)
  }
}

proof fn an_event_times_one_question(log: [Event], count: Int, until: Millis) {
  claim if log.last() is some(last) {
    time_on_first(log, count, until)
      == time_on_first(log[..log.size - 1], count, last.at)
        + if 0 <= last.position < count and last.act is not :away { until - last.at } else { 0 }
  } else {
    time_on_first(log, count, until) == 0
  }

  if count > 0 { an_event_times_one_question(log, count - 1, until) }
}
