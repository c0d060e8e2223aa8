import test_tabs { css, role }
import ./steps { add_paste, open_with_bank, plan_for, questions_text, return_with_bank }

with test_tabs

test "a typed share changes the total, unless it's out of range" {
  tab = open_with_bank(questions_text("Law", 60, 2) + questions_text("Tax", 40, 1))
  expect tab.is_visible("These add up to 100%.")
  for typed in ["12.5", "140"] {
    tab.type("Share of Tax", typed)
    tab.press("enter")
    expect tab.is_visible("These add up to 72.5%, so papers will take them in proportion.")
  }
}

test "a pasted outline replaces every share" {
  tab = open_with_bank(questions_text("Law", 60, 2) + questions_text("Tax", 40, 1))
  tab.click("Paste the exam's outline")
  tab.type("One topic on each line", "1. law (70%)\nArt: 30%\nGood luck")
  expect tab.texts(css(".outline li"))
    == ["law: 70%, with 2 in the bank", "Art: 30%, with 0 in the bank", "Not understood: Good luck"]
  tab.click("Replace the shares")
  expect ["Law", "Tax", "Art"].map(topic => tab.value("Share of {topic}"))
    == ["70.00", "0.00", "30.00"]
}

test "an outline's total takes no share of the paper" {
  set_time_limit(120s)
  topics = ["Concepts", "Threats", "Architecture", "Operations", "Management"]
  tab = return_with_bank(topics.map(topic => questions_text(topic, 0, 30)).join(""))
  tab.click("Question bank")
  tab.click("Paste the exam's outline")
  outline = """
    1.0 Concepts 12%
    2.0 Threats 22%
    3.0 Architecture 18%
    4.0 Operations 28%
    5.0 Management 20%
    Total 100%
    """
  tab.type("One topic on each line", outline)
  expect tab.count(css(".outline li")) == 5
  tab.click("Replace the shares")
  tab.click("Next paper")
  tab.type(role(:field, "Questions"), "100")
  expect tab.texts(css(".topic-counts td:nth-child(3)")) == ["12", "22", "18", "28", "20"]
  expect tab.count(css(".shortage")) == 0
}

test "an outline finds a topic that has the same number in the bank" {
  tab = open_with_bank("Topic,Question,A,B,Answer\n1.0 Concepts,Is it?,yes,no,B")
  tab.click("Paste the exam's outline")
  tab.type("One topic on each line", "1.0 Concepts 100%")
  tab.click("Replace the shares")
  expect tab.value("Share of 1.0 Concepts") == "100.00"
}

test "an outline finds each topic, however either of them numbers it" {
  set_time_limit(120s)
  forms: List<Text> = ["", "1. ", "2.0 ", "3) ", "4.1\t"]
  var questions = "", outline = ""
  for i, banked in forms {
    for j, outlined in forms {
      questions.add("# {banked}Area {i}{j}\nIs it {i}{j}?\n*A) yes\nB) no\n\n")
      outline.add("{outlined}AREA {i}{j}\t4%\n")
    }
  }

  tab = return_with_bank(questions)
  tab.click("Question bank")
  tab.click("Paste the exam's outline")
  tab.paste("One topic on each line", outline)
  expect tab.count(css(".outline li"), showing: "with 1 in the bank") == 25
  tab.click("Replace the shares")
  expect tab.is_visible("25 questions in 25 topics, kept in this browser.")
  expect tab.is_visible("These add up to 100%.")
}

test "headings that differ only in their numbers are different topics, in one paste or three" {
  set_time_limit(120s)
  texts = [("802.11 Standards", 60), ("802.3 Standards", 30), ("Routing", 10)].map(
    ((topic, share)) => questions_text(topic, share, 10)
  )
  tab = return_with_bank("")
  for text in each(texts, [texts.join("")]) { add_paste(tab, text) }
  expect plan_for(tab, 10) == [
    "802.11 Standards|60%|6|0|0|No score",
    "802.3 Standards|30%|3|0|0|No score",
    "Routing|10%|1|0|0|No score",
  ]
  expect tab.count(css(".shortage")) == 0
}

test "an outline finds the topics that a spreadsheet spelled the same way" {
  set_time_limit(120s)
  var rows = "Topic,Question,A,B,Answer"
  for topic in ["802.11 Standards", "802.3 Standards", "Law – Contracts"] {
    for number in 1..=10 { rows.add("\n{topic},{topic} {number}?,yes,no,A") }
  }

  tab = open_with_bank(rows)
  tab.click("Paste the exam's outline")
  tab.paste(
    "One topic on each line",
    "802.11 Standards 50%\n802.3 Standards 30%\nLaw – Contracts 20%",
  )
  tab.click("Replace the shares")
  expect plan_for(tab, 10) == [
    "802.11 Standards|50%|5|0|0|No score",
    "802.3 Standards|30%|3|0|0|No score",
    "Law – Contracts|20%|2|0|0|No score",
  ]
  expect tab.count(css(".shortage")) == 0
}

test "a numbered heading with a share finds the bank's topic that has no number" {
  set_time_limit(120s)
  text = questions_text("Law", 40, 10)
  tab = return_with_bank(text)
  add_paste(tab, text.replace("# Law (40%)", "# 2.0 Law (100%)"))
  expect tab.is_visible("10 questions in 1 topic, kept in this browser.")
  expect plan_for(tab, 10) == ["Law|100%|10|0|0|No score"] and tab.count(css(".shortage")) == 0
}

test "a topic remembers the numbered heading that found it, and another number is a new topic" {
  set_time_limit(120s)
  tab = open_with_bank("# Law (10%)\nOne?\n*A) x\nB) y")
  add_paste(tab, "# 2.0 Law (60%)\nTwo?\n*A) x\nB) y")
  tab.reload()
  add_paste(tab, "# 2.0 Law\nThree?\n*A) x\nB) y")
  add_paste(tab, "# 3.0 Law (40%)\nFour?\n*A) x\nB) y")
  expect tab.is_visible("4 questions in 2 topics, kept in this browser.")
  expect ["Law", "3.0 Law"].map(topic => tab.value("Share of {topic}")) == ["60.00", "40.00"]
  expect tab.texts(css(".shares small")) == ["3 questions", "1 question"]
}
