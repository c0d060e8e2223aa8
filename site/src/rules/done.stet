// Which questions she has done, and when. Her pace is measured by these.
import ./sitting {
  Event, Sitting, Visit, last_answer, last_visit, time_on, time_open, visits_add_up, visits_left,
  visits_over,
}
import ./timer { Millis }

part proofs/done

// When she had one question done, two, and so on.
pub spec fn done_at(sitting: Sitting) -> [Millis] {
  moments_done(visits_over(sitting), even_share_of(sitting))
}

pub spec fn even_share_of(sitting: Sitting) -> Millis {
  sitting.paper.limit / sitting.paper.questions.size
}

pub fn progress(sitting: Sitting) -> List<Millis> {
  claim result == done_at(sitting)

  done_times(sitting.past_visits(), sitting.paper.time_for(1))
}

// A question is done once she leaves it answered or having had an even share, and it stays done.
spec fn is_done(visits: [Visit], position: Int, even_share: Millis) -> Bool {
  last = visits.last() else return false
  is_done(visits[..visits.size - 1], position, even_share)
    or (last.position == position
      and last.is_left
      and (last.has_answer or time_on(visits, position) >= even_share))
}

spec fn moments_done(visits: [Visit], even_share: Millis) -> [Millis] {
  last = visits.last() else return []
  before = visits[..visits.size - 1]
  is_new =
    is_done(visits, last.position, even_share) and not is_done(before, last.position, even_share)
  if is_new {
    moments_done(before, even_share) + [last.to]
  } else {
    moments_done(before, even_share)
  }
}

fn done_times(visits: [Visit], even_share: Millis) -> List<Millis> {
  claim result == moments_done(visits, even_share)

  var spent = Map<Int, Millis>(), done = Set<Int>(), times = List<Millis>()
  for at, visit in visits {
    invariant every position: Int {
      (spent.get(position) else 0) == time_on(visits[..at], position)
    }

    invariant every position: Int {
      done.has(position) == is_done(visits[..at], position, even_share)
    }

    invariant times == moments_done(visits[..at], even_share)

    spent.get_or_insert(visit.position, 0) += visit.spent()
    is_enough = visit.has_answer or spent[visit.position] >= even_share
    if visit.is_left and is_enough and done.add(visit.position) { times.push(visit.to) }
  }

  times
}

// Leaving a question blank, short of an even share, brings her no nearer to any checkpoint.
pub proof fn a_skip_is_no_progress(visits: [Visit], even_share: Millis) {
  require visits.last() is some(skip)
    and not skip.has_answer
    and time_on(visits, skip.position) < even_share
  claim moments_done(visits, even_share) == moments_done(visits[..visits.size - 1], even_share)
}

// Whether `after` is `before` and one more event, which leaves a question blank and short of an
// even share.
pub spec fn is_skip(before: Sitting, after: Sitting) -> Bool {
  (left, move) = (before.latest().position, after.latest())
  after.paper == before.paper
    and before.ended is none
    and after.ended is none
    and after.log == before.log + [move]
    and move.position != left
    and last_answer(before.log, left) is none
    and time_open(before.log, left, move.at) < even_share_of(before)
}

// A skip changes neither how many questions she has done, nor when.
pub proof fn a_skip_gets_nothing_done(before: Sitting, after: Sitting) {
  require is_skip(before, after)
  claim done_at(after) == done_at(before)

  visits_add_up(before.log, before.latest().position, after.latest().at)
}

// Going away and coming back are logged on the question that was open, so neither gets it done.
pub proof fn staying_gets_nothing_done(before: Sitting, after: Sitting) {
  require after.paper == before.paper and before.ended is none and after.ended is none
  require after.log == before.log + [after.latest()]
  require after.latest().position == before.latest().position
  claim done_at(after) == done_at(before)
}

// Whether she has ever answered a question, or has given it an even share by `until`.
spec fn is_worked_on(log: [Event], position: Int, until: Millis, even_share: Millis) -> Bool {
  time_open(log, position, until) >= even_share or any event in log {
    event.position == position and event.act is :choose(_) | :full_set(_)
  }
}

pub spec fn questions_worked_on(sitting: Sitting) -> Int {
  range_list(0, sitting.paper.questions.size).count(
    position => is_worked_on(sitting.log, position, sitting.length(), even_share_of(sitting))
  )
}

// She never has more questions done than she has answered or given an even share.
pub proof fn only_work_is_progress(sitting: Sitting) {
  claim done_at(sitting).size <= questions_worked_on(sitting) <= sitting.paper.questions.size
  claim every moment in done_at(sitting) { moment <= sitting.length() }

  (length, end, share) = (sitting.paper.questions.size, sitting.length(), even_share_of(sitting))
  visits_follow_log(sitting.log, length, end)
  each_question_counts_once(visits_over(sitting), length, end, share)
  prove every position in 0..length {
    if is_done(visits_over(sitting), position, share) {
      is_worked_on(sitting.log, position, end, share)
    }
  } by {
    visits_add_up(sitting.log, position, end)
  }
}
