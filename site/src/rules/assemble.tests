import ./bank { Share }
import ./fixtures { bank_of, paper_of, sat }
import ./marking { mark }
import ./pace { checkpoints, lateness, pacing_score, worst_slide }
import ./paper { Paper }
import ./plan { Refusal }
import ./sitting { Act, Sitting }

fn drawn(knowledge: Knowledge, length: Size, seed: Int) -> List<Text> {
  draw_questions(bank_of([("Law", 50, 6), ("Tax", 50, 6)]), knowledge, length, seed)
    .map(it => it.id)
}

test "within a topic's share, weak spots come first and recent successes last" (seed: u8) {
  // Law 1 and 2 are right, 3 is rushed, 4 second-guessed, 5 not known and 6 never reached.
  steps: List<(Int, Int, Act)> = [
    (1, 0, :choose(0)), (10, 1, :choose(0)), (20, 2, :choose(1)), (21, 3, :choose(0)),
    (30, 3, :choose(1)), (40, 4, :choose(1)),
  ]
  knowledge = Knowledge(mark(sat(paper_of(6), steps, 60)))
  by_need: List<Text> = ["Law 5", "Law 4", "Law 3", "Law 6", "Law 1", "Law 2"]
  for count in 1..=6 {
    on_law = drawn(knowledge, 2 * count, seed).filter(id => id.starts_with("Law"))
    expect on_law.sorted() == by_need[..count].sorted()
  }
}

test "another seed gives another order" {
  expect drawn(Knowledge([]), 12, 1) != drawn(Knowledge([]), 12, 2)
}

type Few = Int where 0 <= it <= 6
type Topics = List<(Share, Few)> where it.size <= 4
type Moves = List<(u16, Few, Act)> where it.size <= 20
data Round { extra_questions: Few, extra_time: u16, moves: Moves, end: u16 }
type Rounds = List<Round> where it.size <= 4

// The claims say nothing of a call that panics, so this makes all the calls that the page does. The
// clock jumps both ways, and many of the moves don't fit the paper.
test "any papers that she has sat lead to another, or to the true reason why not" (
  topics: Topics,
  rounds: Rounds,
) {
  names = ["Law", "Tax", "Art", "Music"]
  bank = bank_of(List.filled_by(topics.size, i => (names[i], topics[i].0, Int(topics[i].1))))
  examined = topics.filter(topic => topic.0 > 0)
  usable = examined.sum(topic => topic.1)
  var history = List<Sitting>()
  for number, round in rounds {
    (length, limit) = (1 + Int(round.extra_questions), 1 + Int(round.extra_time))
    questions = draw_questions(
      bank,
      Knowledge(history.flat_map(mark)),
      length,
      number,
    ) catch refusal {
      expect usable < length
      expect refusal
        == if examined.is_empty() { Refusal.no_shares } else { Refusal.too_few(usable) }
      continue
    }

    slide = if history.last() is some(last) { worst_slide(last) } else { none }
    made = Paper { questions, limit, checkpoints: checkpoints(slide, length, limit) }
    var next = Sitting(number, made, Moment.epoch())
    for (used, position, act) in round.moves { next.record(position, act, used) }
    next.finish(round.end)

    for point in made.checkpoints { _ = lateness(next, point) }
    for outcome in mark(next) { _ = outcome.changes() }
    expect questions.size == length and 0 <= pacing_score(mark(next)) <= 100
    history.push(next)
  }
}
