// Closes the page in the middle of a paper, and reads what the report makes of that.
import test_tabs { BrowserTab, css, open_tab, wait }
import ./rules/marking { mark }
import ./screens/steps { hand_in, questions_text, return_with_bank, saved_sitting, start_paper }

with test_tabs

fn begin(length: Int, minutes: Int) -> BrowserTab {
  tab = return_with_bank(questions_text("Law", 100, length))
  start_paper(tab, length, minutes)
  tab
}

fn close_for(tab: BrowserTab, time: Duration) -> BrowserTab {
  tab.close()
  wait(time)
  open_tab("/#paper-1")
}

// She gets question 1 right at 0:30, opens question 2, and closes the page a second later.
fn leave_question_2(time: Duration) -> BrowserTab {
  tab = begin(10, 10)
  wait(30s)
  for key in ["a", "right"] { tab.press(key) }
  wait(1s)
  close_for(tab, time)
}

test "a question that was open for a second before the page closed is rushed" {
  set_time_limit(120s)
  tab = leave_question_2(1h)
  expect tab.texts(css(".row-time")) == ["0:30", "0:01"]
  expect tab.texts(css(".causes strong"))
    == ["0 Didn't know", "1 Rushed", "0 Second-guessed", "8 Never reached"]
  expect tab.texts(css(".figures dd")) == ["1 of 10", "100%", "10%"]
}

type Seconds = Int where 1 <= it <= 9
type Step = stay(Seconds) | close(Seconds) | answer | move_on | reload | change_tabs
type Steps = List<Step> where it.size <= 8

test "however she comes and goes, a question has just the time that the page was running" (
  steps: Steps,
) {
  set_time_limit(5m)
  var tab = begin(9, 2), spent = List.filled(9, 0), position = 0, taken = 0
  for step in steps {
    match step {
      :stay(seconds) => {
        wait(1s * seconds)
        spent[position] += seconds
        taken += seconds
      }
      :close(seconds) => {
        tab = close_for(tab, 1s * seconds)
        if seconds <= 5 { spent[position] += seconds }
        taken += seconds
      }
      :answer => tab.press("a")
      :move_on => {
        tab.press("right")
        position += 1
      }
      :reload => tab.reload()
      :change_tabs => replace(edit tab, open_tab("/")).close()
    }
  }

  hand_in(tab)
  saved = saved_sitting(tab, 1)
  expect mark(saved).map(it => it.spent) == spent.map(seconds => seconds * 1000)
  expect saved.length() == taken * 1000
}
