import ./bank { Share }
import ./fixtures { bank_of, paper_of, sat }
import ./marking { mark }
import ./pace { checkpoints, lateness, pacing_score, worst_slide }
import ./paper { Paper }
import ./plan { Refusal, crowded_topics }
import ./sitting { Act, Sitting }

fn drawn(knowledge: Knowledge, length: Size, seed: Int) -> List<Text> {
  draw_questions(bank_of([("Law", 50, 6), ("Tax", 50, 6)]), knowledge, length, seed)
    .map(it => it.id)
}

test "within a topic's share, weak spots come first and recent successes last" (seed: u8) {
  // Law 1 and 2 are right, 3 is rushed, 4 second-guessed, 5 not known and 6 never reached.
  steps: List<(Int, Int, Act)> = [
    (1, 0, :choose(0)), (10, 1, :choose(0)), (20, 2, :choose(1)), (21, 3, :choose(0)),
    (30, 3, :choose(1)), (40, 4, :choose(1)),
  ]
  knowledge = Knowledge(mark(sat(paper_of(6), steps, 60)))
  by_need: List<Text> = ["Law 5", "Law 4", "Law 3", "Law 6", "Law 1", "Law 2"]
  for count in 1..=6 {
    on_law = drawn(knowledge, 2 * count, seed).filter(id => id.starts_with("Law"))
    expect on_law.sorted() == by_need[..count].sorted()
  }
}

test "another seed gives another order" {
  expect drawn(Knowledge([]), 12, 1) != drawn(Knowledge([]), 12, 2)
}

test "with nothing pinned, a seed draws the paper that it did before there were pins" {
  bank = bank_of([("Law", 45, 6), ("Tax", 35, 6), ("Art", 20, 1)])
  steps: List<(Int, Int, Act)> = [(1, 0, :choose(1)), (20, 1, :choose(0)), (40, 2, :open)]
  knowledge = Knowledge(mark(sat(paper_of(3), steps, 40)))
  papers = [2, 4, 6, 11].map(length => draw_questions(bank, knowledge, length, 7))
  expect papers.map(paper => paper.map(it => it.id).join(", ")) == [
    "Tax 3, Art 1",
    "Law 1, Tax 3, Art 1, Tax 4",
    "Law 6, Law 1, Tax 3, Tax 2, Art 1, Tax 4",
    "Art 1, Law 3, Law 1, Law 5, Law 6, Tax 4, Law 4, Tax 1, Tax 5, Tax 2, Tax 3",
  ]
}

test "a pinned question can come anywhere on the paper" {
  var bank = bank_of([("Law", 100, 30)]), places = Set<Int?>()
  bank.pin("Law 7")
  for seed in 0..40 {
    places.add(draw_questions(bank, Knowledge([]), 4, seed).find_where(it => it.id == "Law 7"))
  }

  expect places == Set<Int?>.of([0, 1, 2, 3])
}

test "the plan counts the pins and the weak spots that the paper holds" (
  pins: [Bool; 6],
  seed: u8,
) {
  // Law 1 and 2 are right, 3 to 5 are weak spots, and 6 is never reached.
  steps = List.filled_by(5, i => (20 * i, i, Act.choose(Int(i >= 2))))
  knowledge = Knowledge(mark(sat(paper_of(6), steps, 100)))
  var bank = bank_of([("Law", 100, 6)])
  for i, is_pinned in pins {
    if is_pinned { bank.pin("Law {i + 1}") }
  }

  for length in 1..=6 {
    ids = draw_questions(bank, knowledge, length, seed).map(it => it.id)
    makeup = makeup_of(allot(bank, knowledge, length)[0], bank, knowledge)
    expect makeup.pinned == ids.count(id => bank.pins.has(id))
    expect makeup.pinned == min(bank.pins.size, length)
    expect makeup.weak_spots == ids.count(id => id is "Law 3" | "Law 4" | "Law 5")
  }
}

type Few = Int where 0 <= it <= 6
type Topics = List<(Share, Few)> where it.size <= 4
type Moves = List<(u16, Few, Act)> where it.size <= 20
data Round { extra_questions: Few, extra_time: u16, moves: Moves, end: u16 }
type Rounds = List<Round> where it.size <= 4

// The claims say nothing of a call that panics, so this makes all the calls that the page does. The
// clock jumps both ways, and many of the moves don't fit the paper.
test "any papers that she has sat lead to another, or to the true reason why not" (
  topics: Topics,
  rounds: Rounds,
  pins: List<(Few, Few)>,
) {
  names = ["Law", "Tax", "Art", "Music"]
  var bank = bank_of(List.filled_by(topics.size, i => (names[i], topics[i].0, Int(topics[i].1))))
  for (topic, number) in pins { bank.pin("{names[topic % 4]} {number}") }
  examined = topics.filter(topic => topic.0 > 0)
  usable = examined.sum(topic => topic.1)
  var history = List<Sitting>()
  for number, round in rounds {
    (length, limit) = (1 + Int(round.extra_questions), 1 + Int(round.extra_time))
    questions = draw_questions(
      bank,
      Knowledge(history.flat_map(mark)),
      length,
      number,
    ) catch refusal {
      expect usable < length
      expect refusal
        == if examined.is_empty() { Refusal.no_shares } else { Refusal.too_few(usable) }
      continue
    }

    // Each pin is on the paper, or is one of those that the plan says have to wait.
    crowded = crowded_topics(allot(bank, Knowledge(history.flat_map(mark)), length), bank)
    expect questions.count(it => bank.pins.has(it.id)) + crowded.sum(it => it.pinned - it.places)
      == bank.pins.size

    slide = if history.last() is some(last) { worst_slide(last) } else { none }
    made = Paper { questions, limit, checkpoints: checkpoints(slide, length, limit) }
    var next = Sitting(number, made, Moment.epoch())
    for (used, position, act) in round.moves { next.record(position, act, used) }
    next.finish(round.end)

    for point in made.checkpoints { _ = lateness(next, point) }
    for outcome in mark(next) { _ = outcome.changes() }
    expect questions.size == length and 0 <= pacing_score(mark(next)) <= 100
    bank.unpin(next.answered())
    history.push(next)
  }
}
