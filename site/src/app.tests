// Follows a candidate from one paper to the next.
import test_tabs { BrowserTab, css, open_tab, role, wait }
import ./screens/steps { hand_in, questions_text, return_with_bank, sit, start_paper, table_rows }

with test_tabs

const readme: Str = embed "../../README.md"
const exam = questions_text("Law", 50, 9) + questions_text("Tax", 50, 9)

// She spends these seconds on the questions, and gets only Law right. Returns those on Tax.
fn work_through(tab: BrowserTab, seconds: [Int]) -> List<Text> {
  var on_tax = List<Text>()
  for time in seconds {
    prompt = tab.texts(css(".prompt"))[0]
    if prompt.starts_with("Tax") { on_tax.push(prompt) }
    tab.press(if prompt.starts_with("Tax") { "b" } else { "a" })
    wait(1s * time)
    tab.press("right")
  }

  hand_in(tab)
  on_tax
}

test "the next paper keeps the shares, brings back her misses and marks where she fell behind" {
  set_time_limit(120s)
  tab = return_with_bank(exam)
  start_paper(tab, 4, 2)
  missed = work_through(tab, [10, 85, 10, 10])
  tab.click("Plan your next paper")
  expect table_rows(tab, ".topic-counts") == ["Law|50%|2|0|0|100%", "Tax|50%|2|0|2|0%"]
  expect tab.texts(css(".checkpoints li > *")) == [
    "1 question done by 0:30",
    "Last time you began to lose time here.",
    "2 questions done by 1:00",
    "Last time you were furthest behind here, by 0:35.",
  ]

  // With five questions, the odd one goes to her weaker topic.
  start_paper(tab, 5, 5)
  expect tab.texts(css(".waiting > strong, .waiting > span"))
    == ["1 question done by 1:00", "due in 1:00", "2 questions done by 2:00", "due in 2:00"]
  again = work_through(tab, [1; 5])
  expect again.size == 3 and missed.all(prompt => again.has(prompt))

  // She kept pace that time. She has now missed three on Tax, but only two will fit.
  tab.click("Plan your next paper")
  tab.type(role(:field, "Questions"), "4")
  expect table_rows(tab, ".topic-counts")[1] == "Tax|50%|2|0|2|0%"
  expect tab.texts(css(".checkpoints .muted")) == ["Halfway, at an even pace."]
}

test "progress lists her papers and scores, and a deleted paper stops counting" {
  set_time_limit(120s)
  tab = return_with_bank(exam)
  start_paper(tab, 4, 2)
  _ = work_through(tab, [10; 4])
  tab.click("Plan your next paper")
  start_paper(tab, 6, 2)
  hand_in(tab)
  tab.click("Progress")
  expect tab.texts(css(".result > *")) == ["0 of 6", "Pacing 0%", "2 of 4", "Pacing 100%"]
  expect tab.texts(css(".topics .figure, .topics small"))
    == ["100%", "2 of 9 tried", "0%", "2 of 9 tried"]
  tab.click("Delete paper 1")
  tab.click(role(:button, "Delete"))
  expect tab.texts(css(".papers a")) == ["Paper 2"] and tab.count(css(".topics .figure")) == 0
}

test "a newcomer can sit the sample, and then erase it to bring her own questions" {
  set_time_limit(120s)
  tab = open_tab("/")
  tab.click("Try a 4-minute sample")
  expect tab.texts(css(".topic-counts td:nth-child(3)")) == ["4", "4", "2", "2"]
  tab.click("Start the clock")
  expect tab.is_visible("4:00") and tab.is_visible("Question 1 of 12")
  hand_in(tab)
  tab.click("Question bank")
  tab.click("Start over")
  tab.click("Erase everything")
  tab.click("Progress")
  expect tab.is_visible("Your papers will be listed here once you've sat one.")
  tab.click("Next paper")
  expect tab.is_visible("Paste your questions")
}

test "README.md's exam can be pasted and sat just as its steps say" {
  set_time_limit(120s)
  example = readme.cut_text("```text\n").1?.cut_text("```").0 else panic("it has an example")
  tab = open_tab("/")
  tab.click("Paste your questions")
  tab.paste("Questions to add", example)
  expect tab.texts(css(".found, .paste .notice")) == ["Found 4 questions: Networking 2, Security 2"]
  for control in ["Add to the bank", "Plan a paper", "Shorten the paper to 4"] {
    tab.click(control)
  }

  expect tab.count(css(".notice")) == 0
  tab.click("Start the clock")
  for _ in 0..4 {
    prompt = tab.texts(css(".prompt"))[0]
    keys = if prompt.contains("two") { "ac" } else if prompt.contains("hash") { "a" } else { "b" }
    for key in keys.chars { tab.press("{key}") }
    tab.press("right")
  }

  hand_in(tab)
  expect tab.texts(css(".figures dd"))[0] == "4 of 4" and tab.is_visible("Plan your next paper")
}

test "a saved bank that's damaged is reported" {
  tab = open_tab("/")
  tab.store(:unsent, "bank", "not json")
  tab.reload()
  expect tab.is_visible("Some of what this browser saved couldn't be read, and isn't shown.")
}

test "every screen fits a phone" {
  set_time_limit(120s)
  tab = open_tab("/")
  tab.resize(360, 740)
  for control in [
    "Try a 4-minute sample",
    "Start the clock",
    "Hand in",
    "Hand it in",
    "Progress",
    "Question bank",
    "Next paper",
  ] {
    expect not tab.overflows_horizontally(css("html"))
    tab.click(control)
  }
}

test "clicking about at random breaks nothing" {
  set_time_limit(120s)
  tab = return_with_bank(exam)
  start_paper(tab, 3, 1)
  tab.run_random_steps(60)
}

test "one lucky guess doesn't clear a weak spot, and a second right answer does" {
  set_time_limit(120s)
  tab = return_with_bank(questions_text("Law", 100, 30))
  missed = sit(tab, ["b"; 4], time: 20s).sorted()
  expect tab.texts(css(".figures dd"))[0] == "0 of 4"
  for weak_spots in [4, 0] {
    expect sit(tab, ["a"; 4], time: 1s).sorted() == missed
    expect tab.texts(css(".figures dd"))[0] == "4 of 4"
    tab.click("Plan your next paper")
    expect table_rows(tab, ".topic-counts") == ["Law|100%|4|0|{weak_spots}|100%"]
    expect tab.texts(css(".topic-counts th"))[3..5] == ["Pinned", "Weak spots"]
  }

  expect sit(tab, ["a"; 4], time: 1s).all(prompt => not missed.has(prompt))
  expect tab.texts(css(".figures dd"))[0] == "4 of 4"
}
