import json
import test_tabs { css, open_tab, role }
import ../rules/bank { Bank }
import ../rules/fixtures { bank_of }
import ./steps { open_with_bank, ports_text, questions_text, start_paper }

with test_tabs

test "pasted questions join the bank, and are there after a reload" {
  tab = open_with_bank(questions_text("Law", 60, 2) + questions_text("Tax", 40, 1))
  expect tab.value("Questions to add") == "" and tab.is_disabled("Add to the bank")
  tab.reload()
  expect tab.texts(css(".questions td.wrap")) == ["Law 1?", "Law 2?", "Tax 1?"]
  expect tab.is_visible("3 questions in 2 topics, kept in this browser.")
}

test "a paste with a mistake can be mended and added again, without repeats" {
  text = questions_text("Law", 100, 1) + "Oops?\nA) x\nB) y"
  tab = open_with_bank(text)
  expect tab.has_text(css(".problems"), "Line 8: Oops? No answer is marked.")
  tab.type("Questions to add", "{text}\nAnswer: B")
  expect tab.texts(css(".found")) == ["Found 2 questions: Law 2"]
  tab.click("Add to the bank")
  expect tab.is_visible("Added 1 question. Updated 1 that the bank already had.")
  expect tab.texts(css(".questions td.wrap")) == ["Law 1?", "Oops?"]
}

test "a dropped file is read into the box" {
  tab = open_tab("/#bank")
  tab.add_file("law.txt", "text/plain", questions_text("Law", 100, 3).bytes)
  tab.drop_files(css(".drop-zone"), ["law.txt"])
  expect tab.texts(css(".found")) == ["Found 3 questions: Law 3"]
}

test "questions are removed only once she has confirmed it" {
  tab = open_with_bank(questions_text("Law", 100, 2))
  tab.click("Select Law 1?")
  tab.click("Remove selected")
  tab.click("Cancel")
  expect tab.count(css(".questions td.wrap")) == 2
  tab.click("Remove selected")
  tab.click("Remove")
  expect tab.texts(css(".questions td.wrap")) == ["Law 2?"]
}

test "rows from a spreadsheet are understood too" {
  tab = open_with_bank("Topic\tQuestion\tA\tB\tAnswer\nLaw\tIs it?\tyes\tno\tB")
  expect tab.texts(css(".questions td.wrap")) == ["Is it?"]
}

test "a paste that can't be saved leaves the bank as it was, whatever it would have changed" {
  set_time_limit(120s)
  tab = open_with_bank(questions_text("Law", 100, 1))
  saved = tab.stored(:unsent, "bank")
  tab.set_storage_full(true)
  first = questions_text("Law", 100, 1)
  for text in [
    questions_text("Law", 40, 2),
    questions_text("Tax", 10, 1),
    first.replace("# Law", "# Another"),
    "{first}Why: It is.",
  ] {
    tab.type("Questions to add", text)
    tab.click("Add to the bank")
    expect tab.is_visible("1 question in 1 topic, kept in this browser.")
    expect tab.value("Share of Law") == "100.00" and tab.value("Questions to add") == text
  }

  // Nothing of those pastes comes back with the next save.
  tab.set_storage_full(false)
  tab.type("Questions to add", first)
  tab.click("Add to the bank")
  expect tab.stored(:unsent, "bank") == saved
}

test "taking a paste back doesn't undo what another tab has just saved" {
  tab = open_with_bank(questions_text("Law", 100, 1))
  tab.store(:unsent, "bank", json.encode(bank_of([("Law", 100, 3)])), is_heard: false)
  tab.set_storage_full(true)
  tab.type("Questions to add", questions_text("Tax", 10, 1))
  tab.click("Add to the bank")
  expect tab.is_visible("3 questions in 1 topic, kept in this browser.")
}

test "a browser that saves nothing still lets her try the sample, with a warning" {
  tab = open_tab("/")
  tab.set_storage_full(true)
  tab.click("Try a 4-minute sample")
  expect tab.is_visible("These questions couldn't be saved, and will be gone after a reload.")
  expect tab.is_enabled("Start the clock")
}

test "two copies of a question are found as one, with a warning if their answers differ" {
  tab = open_tab("/#bank")
  first = "What does ls -r do?\n*A) Reverses the order\nB) Lists recursively\n\nWhat does ls -R do?"
  tab.type("Questions to add", "{first}\nA) Reverses the order\n*B) Lists recursively")
  expect tab.texts(css(".found")) == ["Found 1 question: General 1"]
  expect tab.texts(css(".disputes li")) == [
    "What does ls -R do? Its copies disagree, and the later is kept. Its answer is Lists recursively.",
  ]

  tab.type("Questions to add", "{first}\nA) Lists recursively\n*B) Reverses the order")
  expect tab.texts(css(".found")) == ["Found 1 question: General 1"]
  expect tab.count(css(".paste .notice")) == 0
}

test "however a question is repeated, the page says just what the bank will get" {
  set_time_limit(5m)

  // Each copy is a row, with its right answer.
  copies = [
    ("Law,Is it N?,yes,no,A", "yes"),
    (",IS IT N?,No,Yes,B", "yes"),
    ("Tax,7. Is  it N?,no,yes,A", "no"),
  ]
  tab = open_tab("/#bank")
  for mix in 0..27 {
    pasted = [mix % 3, mix / 3 % 3, mix / 9].map(i => copies[i])
    rows = pasted.map(it => it.0.replace("N?", "{mix}?")).join("\n")
    tab.type("Questions to add", "Topic,Question,A,B,Answer\n{rows}")
    (found, warnings) = (tab.texts(css(".found")), tab.count(css(".disputes li")))
    tab.click("Add to the bank")

    bank = json.decode<Bank>(tab.stored(:unsent, "bank") else panic("the bank is saved"))
    added = bank.questions.values()[mix..].list()
    expect found == ["Found {added.size} question: {added[0].topic} 1"]
    expect added[0].texts_of(added[0].answer).map(it => it.lower_ascii()) == [pasted[2].1]
    expect warnings == Int(pasted.any(it => it.1 != pasted[2].1))
    expect not tab.has_text(css("body"), "that the bank already had")
  }
}

test "the bank, and the warning about copies that disagree, name every right option" {
  tab = open_tab("/#bank")
  mistaken = ports_text(1).replace("*C", "C").replace("D)", "*D)")
  tab.type("Questions to add", mistaken + ports_text(1) + questions_text("Law", 0, 1))
  expect tab.texts(css(".disputes q"))[1] == "22 and 443"
  tab.click("Add to the bank")
  tab.reload()
  tab.click("Show answers")
  expect tab.texts(css(".questions td.answer")) == ["22 and 443", "right"]
}

test "the answers are hidden each time that she opens the bank, on a wide screen or a phone" {
  set_time_limit(120s)
  tab = open_with_bank("Which ports are encrypted? (Choose two.)\n*A) 22\nB) 25\n*C) 443")
  tab.resize(each(1280, 390), 800)
  expect tab.is_visible("Which ports are encrypted? (Choose two.)")
  expect not tab.has_text(css(".questions"), "443")
  tab.click("Show answers")
  expect tab.is_visible("22 and 443") and tab.has_text(css(".questions"), "443")
  expect not tab.overflows_horizontally(css("html"))
  tab.click("Show answers")
  expect not tab.has_text(css(".questions"), "443")

  for control in ["Show answers", "Plan a paper", "Question bank"] { tab.click(control) }
  expect not tab.has_text(css(".questions"), "443") and not tab.is_checked("Show answers")
  tab.click("Show answers")
  tab.reload()
  expect not tab.has_text(css(".questions"), "443") and not tab.is_checked("Show answers")
}

test "Show answers brings back answers that she hid from the Columns button" {
  tab = open_with_bank(ports_text(1))
  for control in ["Show answers", "Columns"] { tab.click(control) }
  tab.click(role(:checkbox, "Right answer"))
  tab.press("escape")
  expect not tab.is_visible("22 and 443") and not tab.is_checked("Show answers")
  tab.click("Show answers")
  expect tab.is_visible("22 and 443")
}

test "a note under an option is reported by its line, and the paper doesn't show it" {
  set_time_limit(120s)
  tab = open_with_bank(
    "# Web (100%)\nRead this.\nRationale: TLS\nWhich port?\nA) 80\nB) 443\nReference: chapter 4\nAns: B"
  )
  expect tab.texts(css(".found")) == ["Found 1 question: Web 1"]
  expect tab.has_text(css(".problems"), "Line 7: Reference: chapter 4 This looks like a note")
  tab.click("Next paper")
  start_paper(tab, 1, 1)
  expect tab.texts(css(".prompt, .option"))
    == ["Read this. Rationale: TLS Which port?", "A 80", "B 443"]
}

test "a paste waits while she looks at another screen, and lists its first eight problems" {
  set_time_limit(120s)
  text = "Good?\n*A) x\nB) y" + "\n\nOops?\nA) x\nB) y".repeat(9)
  tab = open_tab("/#bank")
  tab.paste("Questions to add", text)
  for control in ["Progress", "Question bank"] { tab.click(control) }
  expect tab.value("Questions to add") == text
  expect tab.texts(css(".found, .paste .notice > :is(strong, p)"))
    == ["Found 1 question: General 1", "9 will be left out", "The others are marked in the text."]
  expect tab.texts(css(".problems li")).map(it => "{it.cut(':').0}")
    == [5, 9, 13, 17, 21, 25, 29, 33].map(line => "Line {line}")
}
