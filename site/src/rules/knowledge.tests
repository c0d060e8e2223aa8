import ./fixtures { bank_of, paper_of, sat, set_of }
import ./marking { mark, marked_again }
import ./paper { Paper }
import ./sitting { Act }

fn outcomes(steps: [(Int, Int, Act)], end_second: Int) -> List<Outcome> {
  mark(sat(paper_of(4), steps, end_second))
}

fn score_of(history: [Outcome]) -> Int? { Knowledge(history).score(paper_of(4).questions) }

test "one right, one wrong and two never reached is 50%" {
  expect score_of(outcomes([(1, 0, :choose(0)), (20, 1, :choose(1))], 40)) == 50
}

test "flicking past questions gives no score" {
  expect score_of(outcomes([(1, 1, :open), (2, 2, :open)], 3)) is none
}

test "a right answer that she gave up earns half" {
  expect score_of(outcomes([(1, 0, :choose(0)), (9, 0, :choose(1))], 40)) == 50
}

test "a hurried answer counts a quarter as much, right or wrong" {
  expect score_of(outcomes([(1, 0, :choose(0)), (20, 1, :choose(1))], 21)) == 80
  expect score_of(outcomes([(1, 0, :choose(1)), (20, 1, :choose(0))], 21)) == 20
}

test "a later attempt replaces an earlier one, but not reaching the question doesn't" {
  first = outcomes([(1, 0, :choose(1)), (20, 1, :choose(1))], 40)
  history = first + outcomes([(1, 0, :choose(0))], 40)
  expect score_of(first) == 0 and score_of(history) == 50
  expect paper_of(3).questions.map(it => Knowledge(history).need(it))
    == [:known, :unknown, :untried]
}

type Answer = right | wrong | blank | unreached

test "a question is a weak spot until she gets it right unhurried, or twice running" (
  papers: List<(Answer, Bool)>,
) {
  var history = List<Outcome>(), run = 0, expected = Need.untried
  for (answer, is_hurried) in papers {
    steps: List<(Int, Int, Act)> = match answer {
      :right => [(1, 1, :choose(0))]
      :wrong => [(1, 1, :choose(1))]
      :blank => [(1, 1, :open)]
      :unreached => []
    }

    history.extend(outcomes([(0, 0, Act.choose(0))] + steps, if is_hurried { 2 } else { 20 }))
    if answer is :right {
      run += 1
      expected = if is_hurried and run < 2 { :rushed } else { :known }
    } else if answer is :wrong or (answer is :blank and not is_hurried) {
      run = 0
      expected = if is_hurried { :rushed } else { :unknown }
    }

    expect Knowledge(history).need(paper_of(4).questions[1]) == expected
  }
}

test "her latest attempt is the last that asked for as many options as the bank does" {
  one = paper_of(1).questions[0]
  two = Question { ..one, answer: set_of("AB") }
  history = mark(sat(paper_of(1), [(1, 0, :choose(1))], 20))
    + mark(sat(Paper { questions: [two], limit: 60_000 }, [(1, 0, :full_set(two.answer))], 20))
  for (answer, need) in [("A", Need.unknown), ("B", :known), ("AB", :known), ("AC", :unknown)] {
    var bank = bank_of([])
    bank.add(Question { ..one, answer: set_of(answer) })
    expect Knowledge(marked_again(history, bank)).need(one) == need
  }
}
