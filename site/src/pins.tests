// Pins questions in a report, and follows them to the next paper.
import test_tabs { BrowserTab, css, open_tab, role, wait }
import ./rules/fixtures { as_saved, bank_of, skipped_until_bell }
import ./screens/steps {
  add_paste, hand_in, plan_for, ports_text, questions_text, return_with, return_with_bank,
  saved_sitting, sit, start_paper,
}

with test_tabs

// She gets all four of paper 1 right, and pins the second. Returns their wordings too.
fn pin_second() -> (BrowserTab, List<Text>) {
  tab = return_with_bank(questions_text("Law", 100, 30))
  first = sit(tab, ["a", "a", "a", "a"])
  tab.click("Pin question 2")
  (tab, first)
}

// The wordings that a paper's report shows as pinned.
fn pinned_in(tab: BrowserTab, number: Int) -> List<Text> {
  tab.click("Progress")
  tab.click("Paper {number}")
  tab.texts(css(".entry-row:has(.pin[aria-pressed=true]) summary .prompt"))
}

test "a pin shows without opening its question, outlasts a reload, and comes off again" {
  set_time_limit(120s)
  (tab, _) = pin_second()
  tab.reload()
  expect tab.texts(css(".pin")) == ["Pin", "Pinned", "Pin", "Pin"]
  expect tab.texts(css(".figures dd")) == ["4 of 4", "100%", "100%"]
  tab.click("Pin question 2")
  expect tab.count(css(".entry[open]")) == 0
  tab.reload()
  expect tab.texts(css(".pin")) == ["Pin", "Pin", "Pin", "Pin"]
}

test "a question of any verdict can be pinned, if it's in the bank" {
  set_time_limit(120s)
  tab = open_tab("/#example")
  expect tab.count(css(".entry")) == 12 and tab.count(css(".pin")) == 0
  for control in ["Next paper", "Try a 4-minute sample"] { tab.click(control) }
  tab.visit("/#example")
  for number in 1..=12 { tab.click("Pin question {number}") }
  expect tab.texts(css(".pin")) == List.filled(12, Text("Pinned"))
}

test "a question that's removed has no button, and isn't pinned when it's pasted back" {
  set_time_limit(120s)
  (tab, first) = pin_second()
  tab.click("Question bank")
  tab.type("Search", first[1])
  for control in ["Select {first[1]}", "Remove selected", "Remove"] { tab.click(control) }
  expect pinned_in(tab, 1) == [] and tab.count(css(".pin")) == 3
  expect not tab.is_visible("Pin question 2")
  add_paste(tab, questions_text("Law", 100, 30))
  expect pinned_in(tab, 1) == [] and tab.is_visible("Pin question 2")
}

test "starting over leaves no pin" {
  set_time_limit(120s)
  tab = return_with_bank(questions_text("Law", 100, 1))
  _ = sit(tab, ["a"])
  for control in ["Pin question 1", "Question bank", "Start over", "Erase everything"] {
    tab.click(control)
  }

  add_paste(tab, questions_text("Law", 100, 1))
  _ = sit(tab, ["m"])
  expect tab.texts(css(".pin")) == ["Pin"]
}

test "two tabs keep each other's pins" {
  set_time_limit(120s)
  (tab, _) = pin_second()
  other = open_tab("/#paper-1")
  other.click("Pin question 3")
  tab.click("Pin question 4")
  other.click("Pin question 2")
  for each_tab in [tab, other] {
    expect each_tab.texts(css(".pin")) == ["Pin", "Pin", "Pinned", "Pinned"]
  }
}

test "a pinned question that she knows is on the next paper, with three that she hasn't tried" {
  set_time_limit(120s)
  (tab, first) = pin_second()
  tab.reload()
  expect plan_for(tab, 4) == ["Law|100%|4|1|0|100%"]
  expect sit(tab, ["m", "m", "m", "m"]).filter(it => first.has(it)) == [first[1]]
}

// She gets the first three of paper 1 wrong, and gets the fourth right and pins it.
fn pin_fourth() -> (BrowserTab, List<Text>) {
  tab = return_with_bank(questions_text("Law", 100, 30))
  first = sit(tab, ["b", "b", "b", "a"])
  tab.click("Pin question 4")
  (tab, first)
}

test "a pin takes a weak spot's place" {
  set_time_limit(120s)
  (tab, first) = pin_fourth()
  expect plan_for(tab, 2) == ["Law|100%|2|1|1|25%"]
  second = sit(tab, ["m", "m"])
  expect second.has(first[3]) and second.count(it => first[..3].has(it)) == 1
}

test "unpinning gives the place back, and a pinned weak spot counts as both" {
  set_time_limit(120s)
  (tab, first) = pin_fourth()
  tab.click("Pin question 4")
  expect plan_for(tab, 2) == ["Law|100%|2|0|2|25%"]
  tab.back()
  tab.click("Pin question 1")
  expect plan_for(tab, 2) == ["Law|100%|2|1|2|25%"]
  expect sit(tab, ["m", "m"]).has(first[0])
}

test "a question that's pasted again stays pinned, and the paper has the new copy" {
  set_time_limit(120s)
  (tab, first) = pin_second()
  add_paste(tab, "{first[1]}\n*A) worse\nB) right\nC) wrong")
  expect pinned_in(tab, 1) == [first[1]]
  _ = sit(tab, ["m"])
  asked = saved_sitting(tab, 2).paper.questions[0]
  expect asked.prompt == first[1] and asked.options == ["worse", "right", "wrong"]
  expect asked.texts_of(asked.answer) == ["worse"]
}

fn delete_paper(tab: BrowserTab, number: Int) {
  for control in ["Progress", "Delete paper {number}"] { tab.click(control) }
  tab.click(role(:button, "Delete"))
}

test "a pin outlasts the paper that she pinned it from" {
  set_time_limit(120s)
  (tab, first) = pin_second()
  delete_paper(tab, 1)
  expect plan_for(tab, 1) == ["Law|100%|1|1|0|No score"]
  expect sit(tab, ["m"]) == [first[1]]
}

// Starts a paper of four, and moves on until she has this question open.
fn begin_at(tab: BrowserTab, prompt: Str) {
  tab.click("Next paper")
  start_paper(tab, 4, 4)
  for _ in 0..3 {
    if tab.texts(css(".prompt"))[0] != prompt { tab.press("right") }
  }

  expect tab.texts(css(".prompt"))[0] == prompt
}

test "an answer on a later paper takes a pin off for good, right or wrong" {
  set_time_limit(120s)
  (tab, first) = pin_second()
  begin_at(tab, first[1])
  tab.press(each("a", "b"))
  hand_in(tab)
  expect pinned_in(tab, 1) == [] and pinned_in(tab, 2) == []
  expect plan_for(tab, 4)[0].starts_with("Law|100%|4|0|")
  delete_paper(tab, 2)
  tab.reload()
  expect plan_for(tab, 4) == ["Law|100%|4|0|0|100%"] and pinned_in(tab, 1) == []
  tab.click("Pin question 2")
  expect sit(tab, ["m"]) == [first[1]]
}

test "she can pin a question again from the paper that took its pin off" {
  set_time_limit(120s)
  (tab, first) = pin_second()
  _ = sit(tab, ["a"])
  tab.click("Pin question 1")
  wait(2m)
  tab.reload()
  expect pinned_in(tab, 1) == [first[1]] and pinned_in(tab, 2) == [first[1]]
}

test "the bell takes a pin off too, even if the page was closed" {
  set_time_limit(120s)
  (tab, first) = pin_second()
  begin_at(tab, first[1])
  tab.press("b")
  tab.close()
  wait(1h)
  expect pinned_in(open_tab("/"), 2) == []
}

test "a pin stays if she leaves its question blank, or clears her answer" {
  set_time_limit(120s)
  (tab, first) = pin_second()
  begin_at(tab, first[1])
  if each(false, true) {
    tab.press("a")
    wait(10s)
    tab.click("Clear")
  }

  wait(30s)
  hand_in(tab)
  expect pinned_in(tab, 1) == [first[1]] and pinned_in(tab, 2) == [first[1]]
  expect sit(tab, ["m"]) == [first[1]]
}

test "a pin stays if the bell rings before she reaches its question" {
  set_time_limit(120s)
  (tab, first) = pin_second()
  tab.click("Pin question 3")
  tab.click("Next paper")
  start_paper(tab, 2, 1)
  tab.press("a")
  wait(1m)
  unreached = tab.texts(css(".entry.is-unreached summary .prompt"))
  expect unreached.size == 1 and first[1..3].has(unreached[0])
  expect pinned_in(tab, 1) == unreached and pinned_in(tab, 2) == unreached
  expect sit(tab, ["m"]) == unreached
}

test "a part answer leaves a pin, and a full set takes it off" {
  set_time_limit(120s)
  tab = return_with_bank(ports_text(30))
  first = sit(tab, ["m"])
  tab.click("Pin question 1")
  expect sit(tab, ["a"]) == first
  expect pinned_in(tab, 1) == first and pinned_in(tab, 2) == first
  begin_at(tab, first[0])
  for key in ["a", "b"] { tab.press(key) }
  hand_in(tab)
  expect pinned_in(tab, 3) == []
}

test "pinning changes nothing else in a report, in Progress or in the checkpoints" {
  set_time_limit(120s)
  tab = return_with(bank_of([("Law", 100, 10)]), [skipped_until_bell()])
  var seen = List<List<Text>>()
  for _ in 0..2 {
    _ = plan_for(tab, 10)
    var texts = tab.texts(css(".checkpoints li, .topic-counts td:last-child"))
    tab.click("Progress")
    texts.extend(tab.texts(css("main")))
    tab.click("Paper 1")
    seen.push(texts + tab.texts(css(".figures, .causes, .pace, .by-topic, .entry summary")))
    for number in 1..=3 { tab.click("Pin question {number}") }
  }

  expect seen[0] == seen[1] and seen[0].size > 10
}

test "a pinned question looks no different while she sits it" {
  set_time_limit(120s)
  tab = return_with_bank(questions_text("Law", 100, 1))
  var screens = List<Text>()
  for _ in 0..2 {
    start_paper(tab, 1, 1)
    screens.push(tab.screen())
    hand_in(tab)
    tab.click("Pin question 1")
    delete_paper(tab, 1)
    tab.click("Next paper")
  }

  expect screens[0] == screens[1]
}

test "a question that an earlier version misread keeps its attempt and its pin, paste after paste" {
  set_time_limit(120s)
  var bank = bank_of([("Web", 100, 0)])
  bank.add(as_saved("Web", "Which port?", "443 Ans: B", ""))
  tab = return_with(bank, [])
  _ = sit(tab, ["b"], time: 20s)
  tab.click("Pin question 1")
  for text in [
    "Which port?\nA) 80\n*B) 443\nAns: B",
    "Question,A,B,Answer,Explanation\n7. Which port?,80,443,B,So.",
  ] {
    add_paste(tab, text)
    tab.reload()
    expect tab.is_visible("1 question in 1 topic, kept in this browser.")
    expect plan_for(tab, 1) == ["Web|100%|1|1|0|100%"]
  }
}
