// Where she fell behind an even pace, and the checkpoints that this earns the next paper. Progress
// is the number of questions done, so neither skipping nor jumping ahead adds to it.
import ./decisions { blanking_keeps_decisions }
import ./done {
  a_skip_gets_nothing_done, done_at, even_share_of, is_skip, only_work_is_progress, progress,
  questions_worked_on,
}
import ./marking { Outcome, mark, tally }
import ./paper { Cause, Checkpoint }
import ./sitting { Sitting, blanking_keeps_answer, blanking_keeps_visits, is_blanked }
import ./timer { Millis }

// How late she was with no questions done, with one, and so on. If the paper ended with some still
// to do, its end stands for the next of those.
spec fn lag_at(sitting: Sitting, passed: Int) -> Int {
  if passed == 0 { return 0 }
  moment = done_at(sitting).get(passed - 1) else sitting.length()
  moment - sitting.paper.limit * passed / sitting.paper.questions.size
}

// The greatest number of questions for which there's a lag.
spec fn last_split(sitting: Sitting) -> Int {
  min(done_at(sitting).size + 1, sitting.paper.questions.size)
}

fn lags(sitting: Sitting) -> List<Millis> {
  claim result.size == last_split(sitting) + 1
  claim every passed, lag in result { lag == lag_at(sitting, passed) }

  proof only_work_is_progress(sitting)
  var times = [0] + progress(sitting)
  if times.size <= sitting.paper.questions.size { times.push(sitting.length()) }
  List.filled_by(times.size, passed => times[passed] - sitting.paper.time_for(passed))
}

// A point in a paper, at which `passed` questions were done.
pub data Split { passed: Int, lag: Millis }

// Her worst loss of time on a paper of `length` questions: where she was last on pace, where she
// was first a whole question behind, and where she was furthest behind.
pub type Slide {
  pub readonly length: Int,
  pub readonly start: Split,
  pub readonly behind: Split,
  pub readonly worst: Split,
}
  claim 0 <= @start.passed <= @behind.passed <= @worst.passed < @length

// Returns none if she was never a whole question behind.
pub fn worst_slide(sitting: Sitting) -> Slide? {
  spec share = even_share_of(sitting)
  claim (result is none)
    == every passed in 0..=last_split(sitting) { lag_at(sitting, passed) < max(share, 1) }
  claim if result is some(slide) {
    slide.length == sitting.paper.questions.size
      and slide.worst.passed <= last_split(sitting)
      and every point in [slide.start, slide.behind, slide.worst] {
        point.lag == lag_at(sitting, point.passed)
      }
  }

  // She was never further behind than at the worst point.
  claim if result is some(slide) {
    every passed in 0..=last_split(sitting) { lag_at(sitting, passed) <= slide.worst.lag }
  }

  // She was on pace at the start, and behind it all the way from there to the worst point.
  claim if result is some(slide) {
    slide.start.lag <= 0 and every passed in slide.start.passed + 1..=slide.worst.passed {
      lag_at(sitting, passed) > 0
    }
  }

  claim if result is some(slide) {
    slide.behind.lag >= share and every passed in slide.start.passed..slide.behind.passed {
      lag_at(sitting, passed) < share
    }
  }

  proof only_work_is_progress(sitting)
  prove lag_at(sitting, sitting.paper.questions.size) <= 0
  late = lags(sitting)
  splits = List.filled_by(late.size, passed => Split { passed, lag: late[passed] })
  worst = try splits.max_by(split => split.lag)
  start = try splits[..worst.passed].last_where(split => split.lag <= 0)
  one_question = sitting.paper.time_for(1)
  behind = try splits[start.passed..].first_where(split => split.lag >= one_question)
  Slide { length: sitting.paper.questions.size, start, behind, worst }
}

spec fn scaled(split: Split, slide: Slide, length: Int) -> Int {
  split.passed * length / slide.length
}

// The number of questions at which a checkpoint may give this cause, or none if the cause is
// untrue.
spec fn place_for(cause: Cause, slide: Slide?, length: Int) -> Int? {
  match (cause, slide) {
    (:halfway, none) => length / 2
    (:slowed, some(last)) => scaled(last.start, last, length)
    (:fell_behind(lag), some(last)) if lag == last.behind.lag =>
      max(1, scaled(last.behind, last, length))
    (:furthest_behind(lag), some(last)) if lag == last.worst.lag =>
      max(1, scaled(last.worst, last, length))
    else => none
  }
}

// The checkpoints for a new paper. They come as far through it as the slide's three points came
// through the last one. Without a slide, there's just one at halfway.
pub fn checkpoints(slide: Slide?, length: Size, limit: Size) -> List<Checkpoint> {
  require limit > 0

  // An even pace meets each one exactly, with time still on the clock.
  claim every point in result {
    2 <= point.question <= length
      and point.due == limit * (point.question - 1) / length
      and point.due < limit
  }

  claim every i in 1..result.size { result[i - 1].question < result[i].question }

  // Each is where its cause says.
  claim every point in result { place_for(point.cause, slide, length) == point.question - 1 }
  claim if slide is none { result.size == Int(length >= 2) }

  // If she fell behind, the last of them is as far through this paper as her worst point was. The
  // other two points have one as well, unless she began to slow at the very start.
  claim if slide is some(last) and length >= 2 {
    result.last()?.cause == Cause.furthest_behind(last.worst.lag)
      and result.any(point => point.question - 1 == max(1, scaled(last.behind, last, length)))
      and (scaled(last.start, last, length) == 0
        or result.any(point => point.question - 1 == scaled(last.start, last, length)))
  }

  prove if slide is some(last) and length >= 1 {
    0
      <= scaled(last.start, last, length)
      <= scaled(last.behind, last, length)
      <= scaled(last.worst, last, length)
      < length
  }

  var points = List<Checkpoint>()
  for (passed, cause) in places(slide, length) {
    if not 0 < passed < length { continue }

    // Where two fall together, the later has the more useful warning.
    if points.last() is some(last) and last.question > passed {
      points[points.size - 1].cause = cause
    } else {
      points.push(Checkpoint { question: passed + 1, due: limit * passed / length, cause })
    }
  }

  points
}

fn places(slide: Slide?, length: Int) -> List<(Int, Cause)> {
  last = slide else return [(length / 2, :halfway)]
  [
    (last.start.passed * length / last.length, :slowed),
    (max(1, last.behind.passed * length / last.length), :fell_behind(last.behind.lag)),
    (max(1, last.worst.passed * length / last.length), :furthest_behind(last.worst.lag)),
  ]
}

// How late she was for a checkpoint, which is negative if she was early, and none until she has
// done that many questions.
pub fn lateness(sitting: Sitting, checkpoint: Checkpoint) -> Millis? {
  spec needed = checkpoint.question - 1
  claim (result is not none) == (1 <= needed <= done_at(sitting).size)
  claim if result is some(late) { checkpoint.due + late == done_at(sitting)[needed - 1] }

  // However she moves about, she has had to work on that many different questions.
  claim if result is not none { questions_worked_on(sitting) >= needed }

  proof only_work_is_progress(sitting)
  (try progress(sitting).get(checkpoint.count() - 1)) - checkpoint.due
}

// Skipping a question changes no checkpoint's result.
pub proof fn a_skip_meets_no_checkpoint(before: Sitting, after: Sitting, checkpoint: Checkpoint) {
  require is_skip(before, after)
  claim lateness(after, checkpoint) == lateness(before, checkpoint)

  a_skip_gets_nothing_done(before, after)
}

// Nor does it make her worst point look better.
pub proof fn a_skip_hides_no_slide(before: Sitting, after: Sitting) {
  require is_skip(before, after)
  claim if worst_slide(before) is some(earlier) {
    worst_slide(after) is some(later) and later.worst.lag >= earlier.worst.lag
  }

  a_skip_gets_nothing_done(before, after)
  if worst_slide(before) is some(earlier) {
    prove lag_at(after, earlier.worst.passed) >= lag_at(before, earlier.worst.passed)
  }
}

// A part answer does nothing that a blank wouldn't. Her scores and weak spots are worked out from
// the outcomes alone.
pub proof fn a_part_answer_is_a_blank(sitting: Sitting, blanked: Sitting, checkpoint: Checkpoint) {
  require blanked.paper == sitting.paper and blanked.ended == sitting.ended
  require is_blanked(sitting.log, blanked.log)
  claim mark(blanked) == mark(sitting)
  claim done_at(blanked) == done_at(sitting)
  claim lateness(blanked, checkpoint) == lateness(sitting, checkpoint)
  claim lags(blanked) == lags(sitting)

  blanking_keeps_visits(sitting.log, blanked.log, sitting.length())
  prove every i in 0..sitting.paper.questions.size { mark(blanked)[i] == mark(sitting)[i] } by {
    blanking_keeps_answer(sitting.log, blanked.log, i, sitting.length())
    blanking_keeps_decisions(sitting.log, blanked.log, i)
  }
}

// The percentage of the paper's marks that the clock didn't cost her.
pub fn pacing_score(outcomes: [Outcome]) -> Int {
  require outcomes.size > 0
  claim if any outcome in outcomes { not outcome.is_reached } { result < 100 }
  claim if any outcome in outcomes { outcome.verdict() == :rushed } { result < 100 }

  // Each such question costs its part, no other costs anything, and the rest is rounded down.
  spec kept = outcomes.count(outcome => outcome.is_reached and outcome.verdict() != :rushed)
  claim result * outcomes.size <= 100 * kept < (result + 1) * outcomes.size

  lost = tally(outcomes, :rushed) + tally(outcomes, :unreached)
  prove outcomes.size - lost == kept
  100 * (outcomes.size - lost) / outcomes.size
}
