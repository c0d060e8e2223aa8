import ./fixtures { paper_of, sat, skipped_until_bell, skipping_steps }
import ./knowledge { Knowledge }
import ./marking { mark }
import ./sitting { Act }

// She opens the second question and those after it at these seconds, on a paper of ten minutes.
fn opened_at(seconds: [Int], end_second: Int) -> Sitting {
  sat(paper_of(10), List.filled_by(seconds.size, i => (seconds[i], i + 1, Act.open)), end_second)
}

// The same, but she answers each question as she leaves it.
fn answered_at(seconds: [Int], end_second: Int) -> Sitting {
  var steps = List<(Int, Int, Act)>()
  for i, second in seconds {
    steps.extend([(second, i, :choose(0)), (second, i + 1, :open)])
  }

  sat(paper_of(10), steps, end_second)
}

fn earned(sitting: Sitting, length: Size) -> List<(Int, Millis, Cause)> {
  checkpoints(worst_slide(sitting), length, length * 60_000)
    .map(it => (it.count(), it.due, it.cause))
}

test "a paper that kept pace earns just the halfway checkpoint" {
  sitting = answered_at([50, 179, 180, 200, 250, 300, 350, 400, 450], 600)
  expect earned(sitting, 10) == [(5, 300_000, :halfway)]
  expect earned(sitting, 1).is_empty()
}

test "the checkpoints mark where she slowed, fell behind and was furthest behind" {
  sitting = answered_at([50, 110, 220, 310, 450, 460, 470, 480, 490], 500)
  expect earned(sitting, 10) == [
    (2, 120_000, :slowed), (4, 240_000, :fell_behind(70_000)),
    (5, 300_000, :furthest_behind(150_000)),
  ]
  expect earned(sitting, 20).map(it => it.0) == [4, 8, 10]
  expect earned(sitting, 2) == [(1, 60_000, :furthest_behind(150_000))]
}

test "a slow start that she made up gives way to a worse slide" {
  sitting = answered_at([130, 140, 150, 160, 400, 410, 420, 430, 440], 500)
  expect earned(sitting, 10) == [(4, 240_000, :slowed), (5, 300_000, :furthest_behind(100_000))]
}

test "getting stuck until the time runs out is falling behind" {
  expect earned(answered_at([50, 100], 600), 10)
    == [(2, 120_000, :slowed), (3, 180_000, :furthest_behind(420_000))]
}

test "jumping to a checkpoint's question doesn't meet it" {
  checkpoint = Checkpoint { question: 3, due: 120_000, cause: :halfway }
  expect lateness(sat(paper_of(10), [(5, 2, :open), (6, 0, :open)], 9), checkpoint) is none
  expect lateness(answered_at([50, 100], 600), checkpoint) == -20_000
}

test "rushed and unreached questions count against pacing, and ignorance doesn't" {
  expect pacing_score(mark(opened_at([50, 51, 100, 150, 200, 250], 300))) == 60
}

const five_by_five_minutes = checkpoints(none, 10, 600_000)[0]

test "skipping every other question doesn't hide falling behind" {
  sitting = skipped_until_bell()
  expect worst_slide(sitting)?.worst == Split { passed: 5, lag: 290_000 }
  expect lateness(sitting, five_by_five_minutes) == 290_000
  expect earned(sitting, 10)
    == [(2, 120_000, :fell_behind(116_000)), (5, 300_000, :furthest_behind(290_000))]
}

test "skipping isn't falling behind if the other questions are done in time" {
  expect worst_slide(sat(paper_of(10), skipping_steps(50), 300)) is none
}

test "glancing through the paper first meets no checkpoint" {
  var sitting = Sitting(1, paper_of(10), Moment.epoch())
  for glance in 1..=10 { sitting.record(glance % 10, :open, glance * 2000) }
  expect lateness(sitting, five_by_five_minutes) is none

  for number in 1..=5 {
    sitting.record(number - 1, :choose(0), 20_000 + number * 115_000)
    sitting.record(number, :open, 20_000 + number * 115_000)
  }

  sitting.finish(600_000)
  expect earned(sitting, 10)
    == [(1, 60_000, :fell_behind(75_000)), (5, 300_000, :furthest_behind(295_000))]
}

test "a blank that had just an even share is done, and isn't rushed" {
  var steps = List<(Int, Int, Act)>()
  for position in 0..10 {
    steps.push((position * 60, position, :open))
    if position is not 2 | 3 { steps.push((position * 60 + 59, position, :choose(0))) }
  }

  sitting = sat(paper_of(10), steps, 600)
  expect lateness(sitting, five_by_five_minutes) == 0 and worst_slide(sitting) is none
  expect tally(mark(sitting), :unknown) == 2 and pacing_score(mark(sitting)) == 100
  expect Knowledge(mark(sitting)).score(sitting.paper.questions) == 80
}

// On six questions in six minutes, she waits so many thirds of an even share, and then acts.
type Thirds = Int where 0 <= it <= 5
type Position = Int where 0 <= it < 6
type Deed = look | answer | erase | go_away
data Move { pause: Thirds, position: Position, deed: Deed }

fn played(moves: [Move], last_pause: Thirds?) -> Sitting {
  var sitting = Sitting(1, paper_of(6), Moment.epoch()), now = 0
  for move in moves {
    now += move.pause * 20_000
    sitting.record(move.position, [Act.open, :choose(1), :clear, :away][Int(move.deed)], now)
  }

  if last_pause is some(pause) { sitting.finish(now + pause * 20_000) }
  sitting
}

// A slow model of when each question came to be done, which looks back over the whole log each time
// that she leaves one.
fn model_done_times(sitting: Sitting) -> List<Millis> {
  log = sitting.log
  var done = Map<Int, Millis>()
  for i, event in log {
    if log.get(i + 1)?.position == event.position or done.has(event.position) { continue }
    left = log.get(i + 1)?.at else sitting.ended else continue
    on_screen = List
      .filled_by(left / 1000, second => log.last_where(it => it.at <= second * 1000))
      .filter(it => it?.act != Act.away)
      .map(it => it?.position)
    acts = log[..i + 1].filter(it => it.position == event.position).map(it => it.act)
    has_answer = acts.last_where(act => act is not :open | :away) is some(:choose(_))
    if has_answer or on_screen.count(it => it == event.position) >= 60 {
      done[event.position] = left
    }
  }

  done.values()
}

test "checkpoints and falling behind go by the questions done" (
  moves: List<Move>,
  last_pause: Thirds?,
) {
  sitting = played(moves, last_pause)
  times = model_done_times(sitting)
  for count in 1..6 {
    checkpoint = Checkpoint { question: count + 1, due: count * 60_000, cause: :halfway }
    expect lateness(sitting, checkpoint) == times.get(count - 1).map(time => time - checkpoint.due)
  }

  end = sitting.ended else return
  moments = (times + [end]).first_items(6)
  worst = List.filled_by(moments.size, i => moments[i] - (i + 1) * 60_000).max()
    else panic("there's the end")
  expect worst_slide(sitting)?.worst.lag == if worst >= 60_000 { some(worst) } else { none }
}
