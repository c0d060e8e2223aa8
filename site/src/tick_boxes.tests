// Sits questions that have several right options.
import test_tabs { BrowserTab, css, open_tab, wait }
import ./screens/steps { add_paste, begin, hand_in, ports_text, table_rows }

with test_tabs

fn ticked(tab: BrowserTab) -> List<Text> {
  tab.texts(css("[role=checkbox][aria-checked=true] .bubble"))
}

// Each option that the report has a note on, as its letter and then the note.
fn notes(tab: BrowserTab, place: Str) -> List<Text> {
  tab.texts(css("{place} .option:has(small) :is(.bubble, small)"))
}

test "a third tick is refused, ticks survive a reload, and too few are a part answer" {
  set_time_limit(120s)
  tab = begin(10, 10, bank: ports_text(10))
  expect tab.texts(css(".ticks")) == ["Choose 2. You've ticked 0."]
  wait(10s)
  tab.click("A 22")
  wait(2s)
  tab.press("b")
  tab.click("D 80")
  expect tab.texts(css(".ticks")) == ["Choose 2. You've ticked 2. Untick one first."]
  tab.reload()
  expect ticked(tab) == ["A", "B"] and tab.is_visible("Question 1, answered")
  wait(8s)
  tab.click("B 25")
  expect tab.is_visible("Question 1, part answered") and tab.is_visible("0 of 10 answered")
  wait(10s)
  tab.click("Hand in")
  expect tab.is_visible("You have 9 unanswered, 1 part answered and 0 flagged.")

  tab.click("Hand it in")
  expect tab.texts(css(".changes :is(.badge, small, button)"))
    == ["±0", "22 and 25 → (blank)", "See 0:20"]
  tab.click("Didn't know (1)")
  expect notes(tab, ".entry") == ["A", "Yours, right", "C", "Right, missed"]
  expect tab.is_visible("You ticked 1 of the 2 that it asked for, which counts as a blank.")
  tab.type("Time in the replay", "15")
  expect notes(tab, ".snapshot") == ["A", "Yours, right", "B", "Yours, wrong", "C", "Right, missed"]
  tab.type("Time in the replay", "11")
  expect notes(tab, ".snapshot") == ["A", "Yours, right", "C", "Right, missed"]
}

test "the hint lasts until she unticks or moves, and Clear unticks all" {
  set_time_limit(120s)
  tab = begin(10, 10, bank: ports_text(10))
  for (key, letters, has_hint) in [
    ("c", "C", false), ("a", "AC", false), ("e", "AC", false), ("d", "AC", true), ("m", "AC", true),
    ("c", "A", false), ("d", "AD", false), ("b", "AD", true), ("right", "", false),
    ("b", "B", false),
  ] {
    tab.press(key)
    expect ticked(tab).join("") == letters and tab.is_visible("Untick one first.") == has_hint
  }

  for _ in 0..2 {
    tab.click("Clear")
    expect ticked(tab) == [] and tab.is_disabled("Clear")
    tab.press("left")
  }
}

test "two tabs add to one set, and can't take it past what's asked for" {
  set_time_limit(120s)
  tabs = [begin(10, 10, bank: ports_text(10)), open_tab("/")]
  for i, key in ["a", "b", "c", "d"] { tabs[i % 2].press(key) }
  wait(1s)
  expect tabs.map(tab => ticked(tab).join("")) == ["AB", "AB"]
}

test "a corrected set counts, unless it's of another size, and the old report stays as it was" {
  set_time_limit(120s)
  heading = "# Web (100%)\nWhich ports are encrypted?"
  tab = begin(1, 1, bank: "{heading}\n*A) 22\nB) 25\nC) 443\n*D) 80")
  for key in ["a", "c"] { tab.press(key) }
  wait(30s)
  hand_in(tab)
  expect tab.texts(css(".figures dd"))[0] == "0 of 1"
  for (options, scores) in [
    ("*A) 443\n*B) 22\nC) 80\nD) 25", "100%"),
    ("*A) 443\n*B) 22\n*C) 80\nD) 25", "No score"),
  ] {
    add_paste(tab, "{heading}\n{options}")
    tab.click("Next paper")
    expect table_rows(tab, ".topic-counts") == ["Web|100%|1|0|0|{scores}"]
    for control in ["Progress", "Paper 1"] { tab.click(control) }
    expect tab.texts(css(".figures dd"))[0] == "0 of 1"
  }
}

test "a key that's held down ticks once" {
  tab = begin(10, 10, bank: ports_text(10))
  tab.key_down("a")
  tab.key_repeat("a")
  tab.key_up("a")
  expect ticked(tab) == ["A"]
}
