import ./fixtures { paper_of, question_on, sat, skipped_until_bell, skipping_steps }
import ./knowledge { Knowledge }
import ./pace { pacing_score }
import ./sitting { Act }

fn verdicts(steps: [(Int, Int, Act)], end_second: Int) -> List<Verdict> {
  mark(sat(paper_of(2), steps, end_second)).map(it => it.verdict())
}

// "Law 1", "yes", "no" and "maybe" have 15 characters.
expect fair_time(question_on("Law", "Law 1")) == 5750

test "a wrong answer is ignorance if she took her time, and rushing if she didn't" {
  expect verdicts([(5, 0, :choose(1)), (6, 1, :choose(1))], 11) == [:unknown, :rushed]
}

test "a blank is judged by its time too, over all its visits" {
  expect verdicts([(3, 1, :open), (4, 0, :open)], 7) == [:unknown, :rushed]
}

test "a quick right answer is still right, and an unopened question was never reached" {
  expect verdicts([(1, 0, :choose(0))], 2) == [:right, :unreached]
}

test "giving up a right answer is second-guessing, whether it's changed or cleared" {
  expect verdicts([(10, 0, :choose(0)), (12, 0, each(Act.choose(1), Act.clear))], 30)[0]
    == :second_guessed
}

test "a slip of the finger isn't second-guessing" {
  expect verdicts([(10, 0, :choose(0)), (11, 0, :choose(1))], 30)[0] == :unknown
}

test "choosing an answer again doesn't make it a slip" {
  expect verdicts([(10, 0, :choose(0)), (11, 0, :choose(0)), (12, 0, :choose(1))], 30)[0]
    == :second_guessed
}

test "a blank that the bell cut off isn't ignorance, unless it had an even share" {
  expect verdicts([(90, 1, :open)], 120) == [:unknown, :rushed]
  expect verdicts([(10, 1, :open), (110, 0, :open)], 120) == [:rushed, :unknown]
  expect verdicts([(60, 1, :open)], 120) == [:unknown, :unknown]
}

test "the bell doesn't make a wrong, a second-guessed or an unopened question rushed" {
  steps: List<(Int, Int, Act)> = [
    (10, 0, :choose(1)), (10, 1, :choose(0)), (20, 1, :clear), (20, 2, :open),
  ]
  expect mark(sat(paper_of(4), steps, 240)).map(it => it.verdict())
    == [:unknown, :second_guessed, :unknown, :unreached]
}

// How many were right, not known and rushed, and then her scores for knowledge and pacing.
fn figures(sitting: Sitting) -> (List<Int>, Int?, Int) {
  outcomes = mark(sitting)
  counts = [Verdict.right, :unknown, :rushed].map(verdict => tally(outcomes, verdict))
  (counts, Knowledge(outcomes).score(sitting.paper.questions), pacing_score(outcomes))
}

test "questions that she skipped, and had no time to go back to, are rushed" {
  expect figures(skipped_until_bell()) == ([5, 0, 5], 100, 50)
}

test "handing in makes them rushed only with less than an even share left" {
  expect figures(sat(paper_of(10), skipping_steps(50), each(300, 540))) == ([5, 5, 0], 50, 100)
  expect figures(sat(paper_of(10), skipping_steps(50), 541)) == ([5, 0, 5], 100, 50)
}

test "each change says what it gained or lost, and a slip that's put right isn't one" {
  steps: List<(Int, Int, Act)> = [
    (10, 0, :choose(1)), (20, 0, :choose(2)), (30, 0, :choose(0)), (40, 0, :choose(1)),
    (41, 0, :choose(0)), (50, 0, :clear),
  ]
  changes = mark(sat(paper_of(1), steps, 55))[0].changes()
  expect changes.map(it => (it.at, it.marks)) == [(20_000, 0), (30_000, 1), (50_000, -1)]
}

type Small = Int where 0 <= it <= 2

test "what's marked is what the sheet shows" (moves: List<(Small, Small, Small?)>) {
  var steps = List<(Int, Int, Act)>(), second = 0
  for (pause, position, option) in moves {
    second += pause
    steps.push((second, position, if option is some(chosen) { :choose(chosen) } else { :clear }))
  }

  sitting = sat(paper_of(3), steps, second + 1)
  expect mark(sitting).map(it => it.choice()) == sitting.sheet().map(it => it.choice)
  expect mark(sitting).sum(it => it.spent) == sitting.length()
}
