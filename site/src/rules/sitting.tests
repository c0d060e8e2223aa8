import ./fixtures { paper_of, sat, set_of }
import ./marking { mark }
import ./timer { Timer, advance }

test "the sheet follows answers, changes and flags" {
  steps: List<(Int, Int, Act)> = [
    (5, 0, :choose(1)), (6, 0, :flag), (10, 1, :choose(2)), (20, 1, :clear), (30, 0, :unflag),
  ]
  sitting = sat(paper_of(3), steps, 40)
  expect sitting.sheet_at(10_000).map(it => it.choice) == [set_of("B"), set_of("C"), none]
  expect sitting.sheet_at(10_000)[0].is_flagged
  expect sitting.sheet() == [
    Standing { is_opened: true, choice: set_of("B") },
    Standing { is_opened: true },
    Standing {},
  ]
}

test "a return to a question is another visit" {
  sitting = sat(paper_of(3), [(5, 0, :flag), (10, 2, :open), (30, 0, :open)], 45)
  expect sitting.visits().map(it => (it.position, it.from, it.to))
    == [(0, 0, 10_000), (2, 10_000, 30_000), (0, 30_000, 45_000)]
}

test "an answer at the limit is too late, and the paper ends there" {
  sitting = sat(paper_of(2), [(119, 0, :choose(0)), (120, 1, :choose(0))], 500)
  expect sitting.sheet().map(it => it.choice) == [set_of("A"), none]
  expect sitting.ran_out() and sitting.length() == 120_000
}

test "a question or an option that isn't on the paper is ignored" {
  expect sat(paper_of(2), [(1, 2, :open), (2, 0, :choose(3))], 9).log.size == 1
}

test "a clock that goes back loses no answer, and ends no paper before its last one" {
  sitting = sat(paper_of(2), [(30, 0, :choose(1)), (10, 1, :choose(2))], 5)
  expect sitting.sheet().map(it => it.choice) == [set_of("B"), set_of("C")]
  expect sitting.ended == 30_000 and not sitting.ran_out()
}

type Position = Int where 0 <= it < 3
type Deed = look | choose_a | choose_b | erase | flag | unflag

test "the replay shows each moment as it was, whatever came later" (moves: List<(Position, Deed)>) {
  var sitting = Sitting(1, paper_of(3), Moment.epoch())
  var model: List<Standing> = [Standing { is_opened: true }, Standing {}, Standing {}]
  var snapshots: List<List<Standing>> = [model]
  for i, (position, deed) in moves {
    sitting.record(
      position,
      [Act.open, :choose(0), :choose(1), :clear, :flag, :unflag][Int(deed)],
      i + 1,
    )
    model[position].is_opened = true
    match deed {
      :look => {}
      :choose_a | :choose_b => model[position].choice = OptionSet.only(Int(deed == :choose_b))
      :erase => model[position].choice = none
      :flag | :unflag => model[position].is_flagged = deed == :flag
    }

    snapshots.push(model)
  }

  for moment, snapshot in snapshots { expect sitting.sheet_at(moment) == snapshot }
}

// The page reads the clock after so many seconds. Then she may open a question, and the timer may
// be lost.
type Gap = Int where 0 <= it <= 20
data Tick { gap: Gap, opens: Position?, loses_timer: Bool }

test "each second goes to the open question, or is away if it's in a long gap" (ticks: List<Tick>) {
  start = Moment.epoch()
  var sitting = Sitting(1, paper_of(3), start), saved: Timer? = none, now = 0

  // The model keeps the seconds at which the page is known to have run, and those of her moves.
  var ran: List<Int> = [0], moves: List<(Int, Int)> = [(0, 0)]
  for tick in ticks {
    now += tick.gap
    if now >= 180 { break }
    timer = advance(saved, start, start + 1s * now)
    ran.push(now)
    if tick.opens is some(position) {
      for absence in timer.absences { sitting.record_absence(absence) }
      sitting.record(position, :open, timer.used)
      moves.push((now, position))
    }

    saved = if tick.loses_timer { none } else { timer }
    if tick.loses_timer { ran.retain(second => second <= moves[moves.size - 1].0) }
  }

  // She hands in, or the bell rings.
  last = advance(saved, start, start + 1s * now)
  for absence in last.absences { sitting.record_absence(absence) }
  sitting.finish(last.used)
  ran.push(now)

  seconds = List.filled_by(min(now, 180), second => {
    next = ran.partition_point(it => it <= second)
    if ran[next] - ran[next - 1] > 5 { none } else { moves.last_where(it => it.0 <= second)?.1 }
  })

  expect sitting.length() == seconds.size * 1000
  expect sitting.time_away() == seconds.count(it => it is none) * 1000
  for outcome in mark(sitting) {
    expect outcome.spent == seconds.count(it => it == outcome.position) * 1000
  }
}
