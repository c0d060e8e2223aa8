import test_tabs { css, role }
import ../rules/fixtures { bank_of }
import ./steps {
  begin, hand_in, questions_text, return_with, return_with_bank, start_paper, table_rows,
}

with test_tabs

const exam =
  questions_text("Law", 60, 4) + questions_text("Tax", 40, 8) + questions_text("Art", 0, 9)

test "the plan shows each topic's count, the pace and a checkpoint" {
  tab = return_with_bank(exam)
  tab.type(role(:field, "Questions"), "5")
  tab.type("Minutes", "6")
  expect table_rows(tab, ".topic-counts") == ["Law|60%|3|0|0|No score", "Tax|40%|2|0|0|No score"]
  expect tab.is_visible("That's 1:12 for each question.")
  expect tab.is_visible("2 questions done by 2:24")
  expect tab.is_visible("Left out for having no share: Art.")
  expect tab.count(css(".shortage")) == 0
}

test "a topic's shortage is reported, with what stands in for it" {
  tab = return_with_bank(exam)
  tab.type(role(:field, "Questions"), "10")
  expect tab.texts(css(".shortage li")) == ["Law needs 6, and the bank has 4."]
  expect tab.is_visible("To keep its length, it takes 2 more from Tax.")
  expect table_rows(tab, ".topic-counts") == ["Law|60%|4|0|0|No score", "Tax|40%|6|0|0|No score"]
}

test "a bank that's too small is reported, and the paper can be shortened to fit" {
  tab = return_with_bank(exam)
  expect tab.is_visible("The bank is too small for this paper.")
  expect tab.is_disabled("Start the clock")
  tab.click("Shorten the paper to 12")
  expect table_rows(tab, ".topic-counts") == ["Law|60%|4|0|0|No score", "Tax|40%|8|0|0|No score"]
}

test "a bank with no shares asks for them" {
  tab = return_with_bank(questions_text("Law", 0, 30))
  expect tab.is_visible("No topic has a share of the exam yet.")
}

test "a topic with no questions is reported, though its share rounds down to none" {
  tab = return_with_bank(questions_text("Law", 96, 30) + questions_text("Tax", 4, 0))
  expect tab.texts(css(".shortage")) == ["The bank has no questions on Tax, which the exam covers."]
}

test "at any length, the notices name just the exam's topics that have no questions" {
  set_time_limit(120s)
  empty = questions_text("Tax", 20, 0) + questions_text("Art", 9, 0) + questions_text("Music", 1, 0)
  tab = return_with_bank(questions_text("Law", 70, 12) + empty)
  for length in 1..=12 {
    tab.type(role(:field, "Questions"), "{length}")
    said = tab.texts(css(".shortage li, p.shortage")).join(" ")
    expect ["Law", "Tax", "Art", "Music"].map(topic => said.contains(topic))
      == [false, true, true, true]
  }
}

test "a shortage is covered in proportion to the other topics' shares" {
  set_time_limit(120s)
  tab = return_with_bank(
    questions_text("Law", 50, 10)
      + questions_text("Tax", 45, 100)
      + questions_text("Ethics", 5, 100)
  )
  tab.type(role(:field, "Questions"), "100")
  expect tab.texts(css(".topic-counts td:nth-child(3)")) == ["10", "81", "9"]
  expect tab.is_visible("To keep its length, it takes 36 more from Tax and 4 more from Ethics.")
}

test "pins that the shares have no room for are reported, and wait for a later paper" {
  set_time_limit(120s)
  var bank = bank_of([("Law", 50, 9), ("Tax", 50, 9), ("Art", 0, 9)])
  for id in ["Law 1", "Law 2", "Law 3", "Tax 1", "Art 1"] { bank.pin(id) }
  tab = return_with(bank, [])
  tab.type(role(:field, "Questions"), "4")
  expect table_rows(tab, ".topic-counts") == ["Law|50%|2|2|0|No score", "Tax|50%|2|1|0|No score"]
  expect tab.texts(css(".waiting-pins :is(strong, li)")) == [
    "To keep the exam's shares, 2 pinned questions have to wait for a later paper.",
    "Law has 3 pinned, and 2 places on this paper.",
    "Art has 1 pinned, and 0 places on this paper.",
  ]

  start_paper(tab, 4, 4)
  for _ in 0..4 {
    for key in ["a", "right"] { tab.press(key) }
  }

  hand_in(tab)
  tab.click("Plan your next paper")
  expect tab.texts(css(".topic-counts td:nth-child(4)")) == ["1", "0"]
  expect tab.texts(css(".waiting-pins li")) == ["Art has 1 pinned, and 0 places on this paper."]
}

test "all of the plan's columns are in view on a tablet or a small laptop" {
  set_time_limit(120s)
  tab = return_with_bank(questions_text("Law", 100, 30))
  for width in [810, 1024, 1152, 1280] {
    tab.resize(width, 800)
    last = tab.bounding_box(css(".topic-counts th:last-child"))
    whole = tab.bounding_box(css(".topic-counts"))
    expect last.x + last.width <= whole.x + whole.width
  }
}

test "a length that isn't a whole number from 1 to 999 is refused" {
  set_time_limit(120s)
  tab = return_with_bank(exam)
  for typed in ["0", "1000", "2.5", ""] {
    tab.type(role(:field, "Questions"), "3")
    expect tab.is_enabled("Start the clock")
    tab.type(role(:field, "Questions"), typed)
    expect tab.is_visible("Give the questions and the minutes as whole numbers from 1 to 999.")
    expect tab.is_disabled("Start the clock")
  }
}

test "the plan offers her last paper's length and time" {
  set_time_limit(120s)
  tab = begin(3, 7)
  hand_in(tab)
  tab.reload()
  tab.click("Next paper")
  expect tab.value(role(:field, "Questions")) == "3" and tab.value("Minutes") == "7"
  expect tab.is_visible("That's 2:20 for each question.")
}
