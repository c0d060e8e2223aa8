part of sitting

// The stretches in which the page ran in no tab, which are no question's time.

// The page was running at the last event, so only what comes after that can be time away. That
// leaves out an absence that's already here, and cuts short one from a timer that was lost.
pub fn Sitting.record_absence(edit self, absence: Absence) {
  spec last = old @latest()
  spec left = Event { at: max(absence.from, last.at), position: last.position, act: :away }
  spec back = Event { at: absence.to, position: last.position, act: :open }
  claim identical(self, Sitting { ..old self, log: @log })
  claim if @ended is none
      and last.act is not :away
      and left.at < @paper.limit
      and back.at - left.at > 5000 {
    if back.at < @paper.limit {
      @log == old @log + [left] + [back]
    } else {
      @log == old @log + [left]
    }
  } else {
    @log == old @log
  }

  // No question has had any more time when she comes back than when she left, or another answer.
  claim if @log.size > old @log.size {
    every question: Int {
      time_open(@log, question, back.at) == time_open(old @log, question, left.at)
        and last_answer(@log, question) == last_answer(old @log, question)
    }
  }

  (position, from) = (@latest().position, max(absence.from, @latest().at))
  if @latest().act is :away or absence.to - from <= max_gap { return }
  @record(position, :away, from)
  @record(position, :open, absence.to)
}

// How long the log has her away by `until`.
pub spec fn away_until(log: [Event], until: Millis) -> Int {
  last = log.last() else return 0
  away_until(log[..log.size - 1], last.at) + if last.act is :away { until - last.at } else { 0 }
}

pub fn Sitting.time_away(self) -> Millis {
  claim result == away_until(@log, @length())

  proof absences_add_up(@log, @length())
  @visits().sum(visit => if visit.is_away { visit.to - visit.from } else { 0 })
}
