import test_tabs { BrowserTab, css, open_tab, wait }
import ../screens/steps { begin, hand_in }

with test_tabs

fn on_screen(tab: BrowserTab) -> List<Text> {
  tab.texts(css(".snapshot .eyebrow, .snapshot .chosen .bubble"))
}

test "the timeline draws each visit, and adds up each question's time" {
  tab = open_tab("/#example")
  expect tab.texts(css(".row-time"))
    == ["0:22", "1:18", "0:20", "2:21", "1:05", "1:05", "0:35", "0:40", "0:07", "0:07"]
  expect tab.texts(css(".tick")) == ["0:00", "2:00", "4:00", "6:00", "8:00"]
  expect tab.count(css(".visit")) == 12 and tab.count(css(".lane.unreached")) == 2

  // She went back to question 2 from 5:20 to 6:05.
  expect tab.count(css(`.visit.is-second_guessed[x="320"][width="45"][y="1.125"]`)) == 1
}

test "a changed answer is drawn on the visit in which she changed it" {
  tab = open_tab("/#example")
  expect tab.texts(css(".plot .change")) == ["−", "+"]
  lost = tab.bounding_box(css(".plot .change", text: "−"))
  expect lost.overlaps(tab.bounding_box(css(`.visit[x="320"]`)))
}

test "the slider and a click on a bar show the question as it stood then" {
  tab = open_tab("/#example")
  tab.type("Time in the replay", "30")
  expect on_screen(tab) == ["At 0:30 · Question 2"]
  tab.type("Time in the replay", "360")
  expect on_screen(tab) == ["At 6:00 · Question 2 · Flagged", "B"]
  tab.click(css(`.visit[x="320"]`))
  expect on_screen(tab)[1] == "C" and tab.has_text(css(".snapshot"), "Question 2")
}

test "the replay starts from the top, can be paused, and stops at the end" {
  set_time_limit(120s)
  tab = open_tab("/#example")
  tab.click("Replay")
  wait(1020ms)
  tab.click("Pause")
  wait(5s)
  expect on_screen(tab) == ["At 0:26 · Question 2"]
  tab.click("Replay")
  wait(18s)
  expect on_screen(tab) == ["At 8:00 · Question 4 · Flagged", "D"] and tab.is_visible("Replay")
}

test "the dashed line says that it takes the questions in order" {
  expect open_tab("/#example").texts(css(".legend li:has(.dashes)"))
    == ["Even pace, without skipping"]
}

test "the timeline labels and times each of 25 rows, and just labels every fifth of 26" {
  set_time_limit(120s)
  (length, labeled) = each((25, List.filled_by(25, i => i + 1)), (26, [5, 10, 15, 20, 25]))
  tab = begin(length, 10)
  wait(3s)
  hand_in(tab)
  expect tab.texts(css(".row-name")) == labeled.map(number => "Q{number}")
  expect tab.texts(css(".row-time")) == if length == 25 { ["0:03"] } else { [] }
}
