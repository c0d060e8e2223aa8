import json
import test_tabs { BrowserTab, css, open_tab, wait }
import ../rules/fixtures { bank_of, question_on, set_of }
import ../rules/question { Question }
import ../rules/timer { Timer, advance }
import ../screens/steps {
  begin, hand_in, questions_text, return_with, return_with_bank, saved_sitting, start_paper,
}

with test_tabs

fn time_left(tab: BrowserTab) -> Text { tab.texts(css("[role=timer]")).join("") }

test "she can answer, flag, skip and come back, and a reload loses none of it" {
  tab = begin(4, 2)
  tab.click("B wrong")
  tab.click("Flag")
  tab.click("Next")
  tab.click("Skip")
  tab.reload()
  expect tab.is_visible("Question 3 of 4") and tab.is_visible("1 of 4 answered")
  expect tab.is_visible("Question 2, skipped") and tab.is_visible("Question 4, unseen")
  tab.click("Question 1, answered, flagged")
  expect tab.texts(css(".chosen .bubble")) == ["B"]
  tab.click("Clear")
  tab.click("Flag")
  expect tab.is_visible("Question 1, skipped")
}

test "the keys answer, flag and move, and stop at the paper's edges" {
  tab = begin(4, 2)
  for key in ["left", "c", "d", "m"] { tab.press(key) }
  expect tab.texts(css(".chosen .bubble")) == ["C"]
  for _ in 0..5 { tab.press("right") }
  expect tab.is_visible("Question 4 of 4") and tab.is_visible("Question 1, answered, flagged")
  tab.click("Finish")
  expect tab.is_visible("Hand in this paper?")
}

test "neither a reload, a closed tab nor a lost timer buys time" {
  tab = begin(4, 2)
  expect time_left(tab) == "2:00"
  wait(30s)
  tab.reload()
  expect time_left(tab) == "1:30"
  tab.close()
  wait(45s)
  again = open_tab("/")
  expect time_left(again) == "0:45"
  again.store(:local, "timer", none)
  again.reload()
  expect time_left(again) == "0:45"
}

test "a paper whose time ran out while the page was closed is over" {
  begin(4, 2).close()
  wait(3m)
  expect time_left(open_tab("/")) == ""
}

test "a second tab shows the same paper, whatever its address" {
  tab = begin(4, 2)
  wait(10s)
  other = open_tab("/#bank")
  expect time_left(other) == "1:50"
  other.click("A right")
  tab.click("Next")
  tab.click("C worse")
  wait(2s)
  expect other.is_visible("2 of 4 answered") and time_left(tab) == "1:48"
  hand_in(other)
  expect time_left(tab) == ""
}

test "the clock runs while she's asked about handing in, and the bell ends the question" {
  tab = begin(4, 2)
  tab.click("A right")
  tab.click("Flag")
  tab.click("Hand in")
  expect tab.is_visible("You have 3 unanswered and 1 flagged.")
  tab.click("Keep going")
  tab.click("Hand in")
  wait(119s)
  expect time_left(tab) == "0:01"
  wait(1s)
  expect time_left(tab) == "" and not tab.is_visible("Keep going")
}

test "a checkpoint counts down, falls overdue, and then keeps how late she was" {
  tab = begin(4, 2)
  wait(20s)
  expect tab.texts(css(".waiting > strong")) == ["2 questions done by 1:00"]
  expect tab.texts(css(".waiting > span")) == ["due in 0:40"]
  wait(45s)
  expect tab.texts(css(".missed > span")) == ["0:05 overdue"]
  for key in ["a", "right", "b", "right"] { tab.press(key) }
  wait(10s)
  expect tab.texts(css(".missed > span")) == ["0:05 late"]
}

test "a checkpoint is met by leaving answers, not by skipping, and says what she had to spare" {
  tab = begin(4, 2)
  wait(20s)
  for _ in 0..2 { tab.click("Skip") }
  for key in ["a", "right", "b"] { tab.press(key) }
  expect tab.texts(css(".waiting > span")) == ["due in 0:40"]
  tab.press("left")
  expect tab.texts(css(".met > span")) == ["0:40 to spare"]
}

test "a checkpoint is still due after a glance at every question" {
  tab = begin(10, 10)
  for _ in 0..10 {
    wait(2s)
    tab.press("right")
  }

  tab.click("Question 1, skipped")
  expect tab.texts(css(".waiting > strong, .waiting > span"))
    == ["5 questions done by 5:00", "due in 4:40"]
}

test "setting the device's clock back before a reload buys no time" {
  tab = begin(4, 2)

  // The timer last saw a clock that was a minute ahead of this one.
  saved = json.decode<Timer>(tab.stored(:local, "timer") else panic("the timer is saved"))
  tab.store(:local, "timer", json.encode(advance(saved, saved.started, saved.started + 1m)))
  tab.reload()
  wait(10s)
  expect time_left(tab) == "0:50"
}

test "a double click on Start neither starts two papers nor answers the first question" {
  tab = return_with_bank(questions_text("Law", 100, 20))
  tab.double_click("Start the clock")
  expect tab.is_visible("Paper 1") and tab.is_visible("0 of 20 answered")
}

test "neither a damaged timer nor another paper's buys time" {
  tab = begin(4, 2)
  later = saved_sitting(tab, 1).started + 25s
  wait(30s)
  for timer in ["not json", "{json.encode(advance(none, later, later))}"] {
    tab.store(:local, "timer", timer)
    tab.reload()
    expect time_left(tab) == "1:30"
  }
}

test "a browser that can save nothing more buys no time, and still rings the bell" {
  tab = begin(4, 2)
  tab.set_storage_full(true)
  wait(30s)
  expect time_left(tab) == "1:30"
  tab.reload()
  expect time_left(tab) == "1:30"
  wait(90s)
  expect tab.is_visible("The time ran out at 2:00.")
  tab.reload()
  expect tab.is_visible("The time ran out at 2:00.")
}

test "three tabs that tick and reach the bell together lose no answer and no time" {
  set_time_limit(120s)
  tabs = [begin(4, 2), open_tab("/"), open_tab("/")]
  for i, tab in tabs {
    tab.press(["a", "b", "c"][i])
    tab.press("right")
    wait(10s)
  }

  wait(89s)
  expect tabs.map(tab => time_left(tab)) == ["0:01", "0:01", "0:01"]
  wait(1s)
  expect tabs.map(tab => time_left(tab)) == ["", "", ""]
  saved = saved_sitting(tabs[0], 1)
  expect saved.ended == 120_000
    and saved.sheet().map(it => it.choice) == [set_of("A"), set_of("B"), set_of("C"), none]
}

test "time with the page closed doesn't go to the question that was open" {
  tab = begin(4, 2)
  wait(20s)
  tab.press("right")
  tab.close()
  wait(24h)
  expect open_tab("/").texts(css(".row-time")) == ["0:20", "0:00"]
}

test "an option keeps its line breaks, on the paper and in the report" {
  var bank = bank_of([("Code", 100, 0)])
  bank.add(Question { ..question_on("Code", "What is printed?"), options: ["1\n2\n3", "1 2 3"] })
  tab = return_with(bank, [])
  start_paper(tab, 1, 1)
  on_paper = tab.bounding_boxes(css(".option"))
  hand_in(tab)
  in_report = tab.bounding_boxes(css(".snapshot .option"))
  expect on_paper[0].height > 1.5 * on_paper[1].height
  expect in_report[0].height > 1.5 * in_report[1].height
}

test "what she does is timed by the clock, and not by its last tick" {
  tab = begin(4, 2)
  wait(1400ms)
  tab.press("a")
  wait(1300ms)
  hand_in(tab)
  saved = saved_sitting(tab, 1)
  expect saved.latest().at == 1400 and saved.ended == 2700
}

test "an answer after the limit is refused, though this tab hasn't yet heard the bell" {
  tab = begin(4, 2)
  started = saved_sitting(tab, 1).started
  tab.store(:local, "timer", json.encode(advance(none, started, started + 2m)), is_heard: false)
  tab.press("a")
  wait(1s)
  expect saved_sitting(tab, 1).log.map(it => it.act) == [:open, :away]
  expect tab.is_visible("The time ran out at 2:00.")
}
