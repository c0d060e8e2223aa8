// Runs the page with a bank of thousands, and the longest paper that it allows.
import json
import test_tabs { BrowserTab, css, open_tab, role, wait }
import ./rules/fixtures { bank_of, paper_of, ports, sat, set_of }
import ./rules/paper { Paper }
import ./rules/sitting { Act, Sitting }
import ./rules/timer { advance }
import ./screens/steps {
  hand_in, ports_text, questions_text, return_with, saved_sitting, start_paper, table_rows,
}

with test_tabs

fn add_from_file(tab: BrowserTab, text: Str) {
  tab.add_file("exam.txt", "text/plain", text.bytes)
  tab.drop_files(css(".drop-zone"), ["exam.txt"])
  tab.click("Add to the bank")
}

test "a paper of 999 from a paste of 5,000 keeps its plan and its clock" {
  set_time_limit(5m)
  tab = open_tab("/#bank")
  text = questions_text("Law", 50, 2500) + questions_text("Tax", 30, 2400)
  add_from_file(tab, text + questions_text("Art", 20, 100))
  tab.reload()
  expect tab.is_visible("5,000 questions in 3 topics, kept in this browser.")

  tab.click("Next paper")
  tab.type(role(:field, "Questions"), "999")
  expect tab.texts(css(".shortage li")) == ["Art needs 199, and the bank has 100."]
  expect tab.texts(css(".topic-counts td:nth-child(3)")) == ["562", "337", "100"]

  start_paper(tab, 999, 999)
  drawn = saved_sitting(tab, 1).paper.questions
  expect Set.of(drawn.map(it => it.prompt)).size == 999
  expect ["Law", "Tax", "Art"].map(topic => drawn.count(it => it.topic == topic)) == [562, 337, 100]

  tab.click("Question 999, unseen")
  tab.press("a")
  wait(10s)
  tab.reload()
  expect tab.is_visible("16:38:50") and tab.is_visible("Question 999 of 999")
  hand_in(tab)
  expect tab.texts(css(".figures dd")) == ["1 of 999", "100%", "0%"]
}

// She gives 900 questions 1:06 each, and in turn gets one right, gets one wrong and second-guesses
// one. She flicks past 90 more, and is back on the first until the bell.
fn longest_sitting() -> Sitting {
  var steps = List<(Int, Int, Act)>()
  for position in 0..900 {
    start = position * 66
    (first, last) = [(0, 0), (1, 1), (0, 2)][position % 3]
    steps.push((start, position, :open))
    steps.extend([(start + 20, position, :choose(first)), (start + 40, position, :choose(last))])
  }

  for glance in 0..90 { steps.push((59_400 + glance, 900 + glance, :open)) }

  sat(paper_of(999), steps + [(59_490, 0, Act.open)], 999 * 60)
}

test "a paper of 999 that's sat to the bell is marked, and shapes the next" {
  set_time_limit(5m)
  tab = return_with(bank_of([("Law", 100, 5000)]), [longest_sitting()])
  tab.visit("/#paper-1")
  expect tab.texts(css(".figures dd")) == ["300 of 999", "50%", "90%"]
  expect tab.texts(css(".causes strong"))
    == ["300 Didn't know", "90 Rushed", "300 Second-guessed", "9 Never reached"]
  expect tab.count(css(".visit")) == 991

  tab.click("Plan your next paper")
  start_paper(tab, 999, 999)
  next = saved_sitting(tab, 2).paper
  expect next.checkpoints.map(it => (it.count(), it.cause))
    == [(10, :fell_behind(60_000)), (901, :furthest_behind(98 * 60_000))]

  // All 600 that she missed are back, and none that she got right.
  ids = Set.of(next.questions.map(it => it.id))
  for position in 0..900 { expect ids.has("Law {position + 1}") == (position % 3 != 0) }
}

test "a paste that's too large to save says so, stays in the box, and harms nothing that's saved" {
  set_time_limit(5m)
  tab = open_tab("/#bank")
  add_from_file(tab, questions_text("Tax", 50, 3))
  text = questions_text("Law", 50, 6000).replace("worse", "worse\nWhy: {"because ".repeat(100)}")
  add_from_file(tab, text)
  expect tab.is_visible("Added 3 questions.") and not tab.is_visible("Added 6,000 questions.")
  expect tab.has_text(css("body"), "These questions couldn't be saved")
  expect tab.value("Questions to add").size == text.size
  tab.reload()
  expect tab.is_visible("3 questions in 1 topic, kept in this browser.")
}

test "a paste of 5,000 in numbered topics, each with a label, a note and a list, goes in once" {
  set_time_limit(5m)
  var text = ""
  for number in 1..=5000 {
    if number % 100 == 1 { text.add("# 802.{number} Standards (2%)\n") }
    text.add("{number}. Read {number}.\nRationale: so\nIs it?\n*A) x\nB) y\nSee: page 4\n")
    text.add("Why:\n1. This.\n2. That.\n")
  }

  tab = open_tab("/#bank")
  add_from_file(tab, text)
  tab.click("Add to the bank")
  expect tab.is_visible("5000 will be left out")
  expect tab.is_visible("5,000 questions in 50 topics, kept in this browser.")
  expect tab.is_visible("These add up to 100%.")
}

test "after a paste that's too large, a small one is saved" {
  set_time_limit(5m)
  tab = open_tab("/#bank")
  add_from_file(tab, "Law?\n*A) x\nB) y\nWhy: {"because ".repeat(700_000)}")
  tab.type("Questions to add", questions_text("Tax", 50, 1))
  tab.click("Add to the bank")
  tab.reload()
  expect tab.is_visible("1 question in 1 topic, kept in this browser.")
}

test "a paper of 999 whose tab wakes just once a minute shows every stretch away" {
  set_time_limit(5m)
  tab = return_with(bank_of([("Law", 100, 999)]), [])
  start_paper(tab, 999, 999)
  started = saved_sitting(tab, 1).started
  var timer = advance(none, started, started)
  for minute in 1..=998 { timer = advance(timer, started, started + 1m * minute) }
  tab.store(:local, "timer", json.encode(timer))
  tab.press("b")
  wait(1s)
  hand_in(tab)
  expect tab.has_text(css(".time-away"), "16:38:00") and tab.count(css(".plot .away")) == 998
  expect tab.texts(css(".causes strong"))[1] == "1 Rushed"
}

test "a paste of 5,000 that's repeated with other answers has a warning for each" {
  set_time_limit(5m)
  tab = open_tab("/#bank")
  text = questions_text("Law", 100, 5000)
  tab.add_file(
    "exam.txt",
    "text/plain",
    "{text}{text.replace("*A", "A").replace("B)", "*B)")}".bytes,
  )
  tab.drop_files(css(".drop-zone"), ["exam.txt"])
  expect tab.texts(css(".found")) == ["Found 5,000 questions: Law 5000"]
  expect tab.count(css(".disputes li")) == 5000
}

test "a paper of 999 with tick boxes is marked, and the next is drawn from a paste of 5,000" {
  set_time_limit(5m)

  // She has each one right, and unticks C. Then in turn she ticks it again, ticks D, and moves on.
  var steps = List<(Int, Int, Act)>(), bank = bank_of([("Web", 100, 0)])
  for position in 0..999 {
    bank.add(ports(position))
    last = [Act.full_set(set_of("AC")), :full_set(set_of("AD")), :open][position % 3]
    for i, act in [
      Act.part_set(set_of("A")),
      :full_set(set_of("AC")),
      :part_set(set_of("A")),
      last,
    ] {
      steps.push((60 * position + 10 * i, position, act))
    }
  }

  tab = return_with(bank, [
    sat(Paper { questions: bank.questions.values(), limit: 999 * 60_000 }, steps, 999 * 60),
  ])
  tab.visit("/#paper-1")
  expect tab.texts(css(".figures dd")) == ["333 of 999", "67%", "100%"]
  expect tab.is_visible("Your 666 changes gained 0 marks and lost 666.")

  tab.click("Question bank")
  add_from_file(tab, ports_text(5000))
  expect tab.is_visible("Added 4,001 questions. Updated 999 that the bank already had.")
  tab.click("Next paper")
  start_paper(tab, 999, 999)
  for key in ["c", "a", "b"] { tab.press(key) }
  hand_in(tab)
  expect tab.texts(css(".figures dd"))[0] == "1 of 999"
}

test "a paper of 999 is drawn from thousands of pins, and takes off just those that she answers" {
  set_time_limit(5m)
  var bank = bank_of([("Law", 100, 5000)])
  for number in 1000..=5000 { bank.pin("Law {number}") }
  tab = return_with(bank, [longest_sitting()])
  tab.visit("/#paper-1")
  tab.click("Pin question 2")
  expect tab.count(css(".pin")) == 999 and tab.count(css(".pin[aria-pressed=true]")) == 1

  tab.click("Plan your next paper")
  tab.type(role(:field, "Questions"), "999")
  expect table_rows(tab, ".topic-counts") == ["Law|100%|999|999|1|50%"]
  expect tab.texts(css(".waiting-pins li"))
    == ["Law has 4002 pinned, and 999 places on this paper."]
  start_paper(tab, 999, 999)
  tab.press("b")
  hand_in(tab)
  expect tab.count(css(".pin[aria-pressed=true]")) == 998

  for control in ["Question bank", "Show answers"] { tab.click(control) }
  expect tab.texts(css(".questions td.answer"))[0] == "yes"
}
