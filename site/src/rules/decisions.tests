// Questions that have tick boxes. marking.tests has those with one right option.
import ./done { progress }
import ./fixtures { ports, ports_paper, set_of }
import ./knowledge { Knowledge }
import ./marking { Verdict, fair_time, mark, tally }
import ./pace { lateness, pacing_score }
import ./paper { Checkpoint, Paper }
import ./question { Question, letter, option_for }

// Each step gives its second, its question's position, and a letter, "clear" or "open".
fn ticked(steps: [(Int, Int, Str)], end_second: Int) -> Sitting {
  var made = Sitting(1, ports_paper(), Moment.epoch())
  for (second, position, pressed) in steps {
    if option_for(pressed) is some(option) {
      _ = made.pick(position, option, second * 1000)
    } else {
      made.record(position, if pressed == "clear" { :clear } else { :open }, second * 1000)
    }
  }

  made.finish(end_second * 1000)
  made
}

fn letters_of(answer: OptionSet?) -> Text {
  (answer else return "blank").list().map(letter).join("")
}

// The verdict on question 1 and its changes, if she hands in at 0:50.
fn story(steps: [(Int, Str)]) -> (Verdict, List<Text>) {
  outcome = mark(ticked(steps.map(it => (it.0, 0, it.1)), 50))[0]
  changes = outcome.changes()
    .map(it => "{it.at / 1000}: {letters_of(it.from)} to {letters_of(it.to)}, {it.marks}")
  (outcome.verdict(), changes)
}

expect fair_time(ports(1)) == 12_450

test "a change runs from one full set to the next, or to the blank that she ends with" {
  start: List<(Int, Str)> = [(10, "A"), (20, "C"), (30, "C")]
  expect story(start + [(40, "D")]) == (:second_guessed, ["40: AC to AD, -1"])
  expect story(start + [(40, "C")]) == (:right, [])
  expect story(start) == (:second_guessed, ["30: AC to blank, -1"])
  expect story([(5, "B"), (10, "D"), (20, "clear"), (30, "C"), (35, "A")])
    == (:right, ["35: BD to AC, 1"])
}

test "a set that's broken in under two seconds is ignored, even in timing a change to blank" {
  expect story([(10, "A"), (20, "C"), (21, "C"), (40, "D")]) == (:unknown, [])
  expect story([(10, "A"), (20, "C"), (22, "C")]) == (:second_guessed, ["22: AC to blank, -1"])
  expect story([(5, "A"), (10, "B"), (20, "B"), (21, "C"), (22, "C")])
    == (:unknown, ["20: AB to blank, 0"])
}

test "part answers are blanks for the verdicts, the scores and the checkpoints" {
  var steps = List<(Int, Int, Str)>()
  for position in 0..5 { steps.push((20 * position, position, "A")) }
  for position in 5..10 {
    for pressed in ["A", "C"] { steps.push((50 * position - 150, position, pressed)) }
  }

  (end, verdict, known, paced, late) =
    each((350, Verdict.unknown, 50, 100, 50_000), (600, Verdict.rushed, 100, 50, 300_000))
  sitting = ticked(steps, end)
  outcomes = mark(sitting)
  expect tally(outcomes, :right) == 5 and tally(outcomes, verdict) == 5
  expect Knowledge(outcomes).score(sitting.paper.questions) == known
    and pacing_score(outcomes) == paced
  expect lateness(sitting, Checkpoint { question: 6, due: 300_000, cause: :halfway }) == late
}

test "she has five seconds to think for each option" {
  steps: List<(Int, Int, Str)> = [
    (0, 0, "A"), (0, 0, "D"), (12, 1, "A"), (12, 1, "D"), (25, 2, "A"), (25, 2, "C"), (37, 3, "A"),
    (37, 3, "C"),
  ]
  outcomes = mark(ticked(steps, 50)).first_items(4)
  expect outcomes.map(it => it.verdict()) == [:rushed, :unknown, :right, :right]
  expect outcomes.map(it => Knowledge(outcomes).need(it.question).is_weak_spot())
    == [true, true, true, false]
}

type Pause = Int where 0 <= it <= 2
type TickBox = Int where 0 <= it <= 3

// A press of none is Clear. The model lists every full set with its two ends, and then drops the
// slips.
test "any run of ticks is marked as a plain model marks it" (presses: List<(Pause, TickBox?)>) {
  right = set_of(each("AC", "ABD"))
  var sitting = Sitting(
    1,
    Paper { questions: [Question { ..ports(1), answer: right }], limit: 9_000_000 },
    Moment.epoch(),
  )
  var now = 0, boxes = List<Int>(), sets = List<(List<Int>, Int, Int?)>()
  for (pause, pressed) in presses {
    now += pause * 1000
    was_full = boxes.size == right.count()
    if pressed is some(box) {
      expect sitting.pick(0, box, now) == (boxes.has(box) or not was_full)
      if boxes.has(box) { boxes.retain(it => it != box) } else if not was_full { boxes.push(box) }
    } else {
      sitting.record(0, :clear, now)
      boxes.clear()
    }

    is_full = boxes.size == right.count()
    if is_full and not was_full { sets.push((boxes.sorted(), now, none)) }
    if was_full and not is_full { sets[sets.size - 1].2 = now }
    expect sitting.sheet()[0].ticks().list() == boxes.sorted()
  }

  sets.retain(((_, from, to)) => to.map(it => it - from >= 2000) else true)
  var changes = List<(Int, List<Int>)>()
  for i in 1..sets.size {
    if sets[i].0 != sets[i - 1].0 { changes.push((sets[i].1, sets[i].0)) }
  }

  if sets.last() is some((_, _, some(to))) { changes.push((to, [])) }

  sitting.finish(now)
  outcome = mark(sitting)[0]
  is_right = boxes.sorted() == right.list()
  expect outcome.changes().map(it => (it.at, (it.to else OptionSet()).list())) == changes
  expect (outcome.verdict() == :right) == is_right
  expect (outcome.verdict() == :second_guessed)
    == (not is_right and sets.any(it => it.0 == right.list()))
  expect progress(sitting).size == Int(boxes.size == right.count())
}
