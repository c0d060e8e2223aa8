import ./fixtures { bank_of, paper_of, sat }
import ./marking { mark }
import ./sitting { Act }

fn drawn(knowledge: Knowledge, length: Size, seed: Int) -> List<Text> {
  draw_questions(bank_of([("Law", 50, 6), ("Tax", 50, 6)]), knowledge, length, seed)
    .map(it => it.id)
}

test "within a topic's share, weak spots come first and recent successes last" (seed: u8) {
  // Law 1 and 2 are right, 3 is rushed, 4 second-guessed, 5 not known and 6 never reached.
  steps: List<(Int, Int, Act)> = [
    (1, 0, :choose(0)), (10, 1, :choose(0)), (20, 2, :choose(1)), (21, 3, :choose(0)),
    (30, 3, :choose(1)), (40, 4, :choose(1)),
  ]
  knowledge = Knowledge(mark(sat(paper_of(6), steps, 60)))
  by_need: List<Text> = ["Law 5", "Law 4", "Law 3", "Law 6", "Law 1", "Law 2"]
  for count in 1..=6 {
    on_law = drawn(knowledge, 2 * count, seed).filter(id => id.starts_with("Law"))
    expect on_law.sorted() == by_need[..count].sorted()
  }
}

test "another seed gives another order" {
  expect drawn(Knowledge([]), 12, 1) != drawn(Knowledge([]), 12, 2)
}
