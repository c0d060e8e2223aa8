// Steps for the page tests to share.
import json
import test_tabs { BrowserTab, css, open_tab, role, wait }
import ../paste/steps { paste_into }
import ../rules/bank { Bank }
import ../rules/sitting { Sitting }

// Each question is named as "Law 1?" is, and has the options "right", "wrong" and "worse".
pub fn questions_text(topic: Str, share: Int, count: Int) -> Text {
  var text = "# {topic} ({share}%)\n\n"
  for number in 1..=count {
    text.add("{topic} {number}?\n*A) right\nB) wrong\nC) worse\n\n")
  }

  text
}

// Each question has the options 22, 25, 443 and 80, of which A and C are right.
pub fn ports_text(count: Int) -> Text {
  var text = "# Web (100%)\n\n"
  for number in 0..count {
    text.add("Which ports are encrypted{number} (Choose two.)\n*A) 22\nB) 25\n*C) 443\nD) 80\n\n")
  }

  text
}

pub fn open_with_bank(text: Str) -> BrowserTab {
  tab = open_tab("/#bank")
  add_paste(tab, text)
  tab
}

// Opens the first screen in a browser that has already saved these questions.
pub fn return_with_bank(text: Str) -> BrowserTab {
  var saved = Bank()
  paste_into(edit saved, text)
  return_with(saved, [])
}

// The same for a bank, and the papers that she has sat.
pub fn return_with(saved: Bank, history: [Sitting]) -> BrowserTab {
  tab = open_tab("/")
  tab.store(:unsent, "bank", json.encode(saved))
  for past in history {
    tab.store_file("sittings/{past.number}", json.encode(past).bytes)
  }

  tab.reload()
  tab
}

pub fn saved_sitting(tab: BrowserTab, number: Int) -> Sitting {
  file = tab.stored_file("sittings/{number}") else panic("paper {number} is saved")
  json.decode<Sitting>(file.text())
}

// The text of each row of a table, with its cells divided by bars.
pub fn table_rows(tab: BrowserTab, table: Str) -> List<Text> {
  width = tab.count(css("{table} thead th"))
  tab.texts(css("{table} tbody td")).chunks(width).list().map(cells => cells.join("|"))
}

pub fn add_paste(tab: BrowserTab, text: Str) {
  tab.click("Question bank")
  tab.paste("Questions to add", text)
  tab.click("Add to the bank")
}

// Each row has the topic, its share, its questions, pinned, weak spots and knowledge.
pub fn plan_for(tab: BrowserTab, length: Int) -> List<Text> {
  tab.click("Next paper")
  tab.type(role(:field, "Questions"), "{length}")
  table_rows(tab, ".topic-counts")
}

// Opens the page with a paper under way. Its questions are on Law, unless `bank` gives others.
pub fn begin(length: Int, minutes: Int, bank: Str? = none) -> BrowserTab {
  tab = return_with_bank(bank else questions_text("Law", 100, length))
  start_paper(tab, length, minutes)
  tab
}

pub fn start_paper(tab: BrowserTab, length: Int, minutes: Int) {
  tab.type(role(:field, "Questions"), "{length}")
  tab.type("Minutes", "{minutes}")
  tab.click("Start the clock")
}

pub fn hand_in(tab: BrowserTab) {
  tab.click("Hand in")
  tab.click("Hand it in")
}

// She sits a paper that has a question and a minute for each key. She presses the key once she has
// had its question open for `time`, and hands in. Returns the wordings, in the paper's order.
pub fn sit(tab: BrowserTab, keys: [Str], time: Duration = 30s) -> List<Text> {
  tab.click("Next paper")
  start_paper(tab, keys.size, keys.size)
  var prompts = List<Text>()
  for key in keys {
    prompts.extend(tab.texts(css(".prompt")))
    wait(time)
    tab.press(key)
    tab.press("right")
  }

  hand_in(tab)
  prompts
}
