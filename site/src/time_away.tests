// Closes the page in the middle of a paper, and reads what the report makes of that.
import json
import random
import test_tabs { BrowserTab, css, open_blank_tab, open_tab, wait }
import ./rules/marking { mark }
import ./rules/timer { advance }
import ./screens/steps { begin, hand_in, saved_sitting }

with test_tabs

fn close_for(tab: BrowserTab, time: Duration) -> BrowserTab {
  tab.close()
  wait(time)
  open_tab("/#paper-1")
}

// She gets question 1 right at 0:30, opens question 2, and closes the page a second later.
fn leave_question_2(time: Duration) -> BrowserTab {
  tab = begin(10, 10)
  wait(30s)
  for key in ["a", "right"] { tab.press(key) }
  wait(1s)
  close_for(tab, time)
}

test "a question that was open for a second before the page closed is rushed" {
  set_time_limit(120s)
  tab = leave_question_2(1h)
  expect tab.texts(css(".row-time")) == ["0:30", "0:01"]
  expect tab.texts(css(".causes strong"))
    == ["0 Didn't know", "1 Rushed", "0 Second-guessed", "8 Never reached"]
  expect tab.texts(css(".figures dd")) == ["1 of 10", "100%", "10%"]
  expect tab.texts(css(".time-away")) == ["Time away: 9:29, with the page closed or asleep."]
  expect tab.is_visible("At 10:00 · Away")
}

test "the clock and the checkpoints run through time away, which the replay shows" {
  set_time_limit(5m)
  tab = leave_question_2(4m)
  expect tab.texts(css("[role=timer]")) == ["5:29"]
  wait(1s)
  for _ in 0..8 {
    tab.press("right")
    wait(20s)
    tab.press("a")
  }

  hand_in(tab)
  expect tab.is_visible("Handed in after 7:12 of 10:00.")
  expect tab.texts(css(".row-time"))[1] == "0:02" and tab.texts(css(".verdict"))[1] == "Rushed"
  expect tab.texts(css(".time-away")) == ["Time away: 4:00, with the page closed or asleep."]
  expect tab.texts(css(".figures dd")) == ["9 of 10", "100%", "90%"]
  expect tab.texts(css(".checkpoints li > *")) == ["5 questions done by 5:00", "0:52 late"]

  // Question 2 has a bar of a second on each side of the band.
  expect tab.texts(css(".plot .away")) == ["Away"] and tab.count(css(".visit")) == 11
  expect tab.count(css(`.visit.is-rushed[width="1"]:is([x="30"], [x="271"])`)) == 2
  (band, plot) = (tab.bounding_box(css(".plot .away")), tab.bounding_box(css(".plot")))
  expect [band.x - plot.x, band.width].map(it => (432.0 * it / plot.width).round()) == [31.0, 240.0]
  for (second, shown) in [
    ("30", "0:30 · Question 2"), ("31", "0:31 · Away"), ("271", "4:31 · Question 2"),
  ] {
    tab.type("Time in the replay", second)
    expect tab.texts(css(".snapshot .eyebrow")) == ["At {shown}"]
  }
}

test "neither a reload nor closing one of two tabs is time away" {
  set_time_limit(120s)
  first = begin(10, 10)
  wait(20s)
  first.reload()
  tab = open_tab("/")
  first.close()
  wait(30s)
  tab.press("right")
  hand_in(tab)
  expect tab.texts(css(".row-time"))[0] == "0:50" and tab.texts(css(".verdict"))[0] == "Didn't know"
  expect tab.count(css(".time-away, .away")) == 0
}

type Step = stay(seconds: Int) | close(seconds: Int) | answer | move_on | reload | change_tabs

// A tab is slow to open, so this draws a few long runs. rules/sitting.tests draws many more.
test "however she comes and goes, a question has just the time that the page was running" {
  set_time_limit(5m)
  var steps = List<Step>(), rng = random.new(each(1..=3))
  for seconds in [1, 5, 6, 9] { steps.extend([:stay(seconds), :close(seconds), :move_on]) }
  steps.extend([:answer, :answer, :reload, :change_tabs])
  rng.shuffle(edit steps)

  var tab = begin(9, 2), spent = List.filled(9, 0), position = 0, taken = 0
  for step in steps {
    match step {
      :stay(seconds) => {
        wait(1s * seconds)
        spent[position] += seconds
        taken += seconds
      }
      :close(seconds) => {
        tab = close_for(tab, 1s * seconds)
        if seconds <= 5 { spent[position] += seconds }
        taken += seconds
      }
      :answer => tab.press("a")
      :move_on => {
        tab.press("right")
        position += 1
      }
      :reload => tab.reload()
      :change_tabs => replace(edit tab, open_tab("/")).close()
    }
  }

  hand_in(tab)
  saved = saved_sitting(tab, 1)
  expect mark(saved).map(it => it.spent) == spent.map(seconds => seconds * 1000)
  expect saved.length() == taken * 1000
}

test "five seconds are counted from when the page closed, and not from its last tick" {
  set_time_limit(120s)
  (closed, spent) = each((5000ms, 6900), (5001ms, 1900))
  first = begin(2, 2)
  wait(1900ms)
  tab = close_for(first, closed)
  hand_in(tab)
  expect mark(saved_sitting(tab, 1))[0].spent == spent
}

test "a paper that the last version began carries on, with its timer as that saved it" {
  set_time_limit(120s)
  first = begin(2, 2)
  started = saved_sitting(first, 1).started
  first.close()
  wait(1m)

  tab = open_blank_tab()
  times = "\"started\":{json.encode(started)},\"seen\":{json.encode(started + 20s)}"
  tab.store(:local, "timer", "\{{times},\"used\":20000}")
  tab.visit("/")
  expect tab.texts(css("[role=timer]")) == ["1:00"]
  wait(3s)
  hand_in(tab)
  expect tab.texts(css(".row-time")) == ["0:23"]
}

test "tabs that wake together count their sleep once, and save over no answer" {
  set_time_limit(120s)
  tabs = [begin(2, 2), open_tab("/")]
  before = saved_sitting(tabs[0], 1)
  wait(30s)

  // Neither has read the clock since 0:10.
  asleep = advance(
    advance(none, before.started, before.started + 5s),
    before.started,
    before.started + 10s,
  )
  tabs[0].store(:local, "timer", json.encode(asleep), is_heard: false)
  wait(3s)
  expect saved_sitting(tabs[0], 1) == before

  for tab in tabs { tab.press("a") }
  hand_in(tabs[0])
  expect saved_sitting(tabs[0], 1).visits().map(it => (it.to, it.is_away))
    == [(10_000, false), (31_000, true), (33_000, false)]
}

test "a page that's running isn't away, though it's hidden and can save nothing" {
  set_time_limit(120s)
  tab = begin(2, 2)
  tab.set_storage_full(true)
  tab.hide()
  wait(30s)
  tab.show()
  hand_in(tab)
  expect tab.texts(css(".row-time")) == ["0:30"]
}

test "a band's label is level where it fits, and runs down a narrow band" {
  set_time_limit(120s)
  tab = close_for(leave_question_2(4m), 6s)
  hand_in(tab)
  (labels, bands) =
    (tab.bounding_boxes(css(".plot .away span")), tab.bounding_boxes(css(".plot .away")))
  expect labels.map(it => it.width > it.height) == [true, false]
  expect labels[0].width < bands[0].width and labels[1].height > bands[1].width
}
