// Steps for the page tests to share.
import test_tabs { BrowserTab, css, open_tab }

// Each question is named as "Law 1?" is, and has the options "right", "wrong" and "worse".
pub fn questions_text(topic: Str, share: Int, count: Int) -> Text {
  var text = "# {topic} ({share}%)\n\n"
  for number in 1..=count {
    text.add("{topic} {number}?\n*A) right\nB) wrong\nC) worse\n\n")
  }

  text
}

pub fn open_with_bank(text: Str) -> BrowserTab {
  tab = open_tab("/#bank")
  tab.type("Questions to add", text)
  tab.click("Add to the bank")
  tab
}
