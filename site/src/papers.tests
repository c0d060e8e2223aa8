import json
import test_tabs { css, open_tab, role, wait }
import ./rules/fixtures { bank_of, paper_of, question_on, sat, set_of }
import ./rules/option_set { OptionSet }
import ./rules/question { Question }
import ./screens/steps { return_with, saved_sitting, start_paper, table_rows }

with test_tabs

// On a paper of two questions, she answers the first, and stays on it until she hands in.
fn answered(number: Int, option: Int, end_second: Int) -> Sitting {
  var made = Sitting(number, paper_of(2), Moment.epoch())
  made.record(0, :choose(option), 10_000)
  made.finish(end_second * 1000)
  made
}

test "paper 10 is later than paper 9, for what she knows and for where she fell behind" {
  tab = return_with(bank_of([("Law", 100, 2)]), [answered(10, 1, 120), answered(9, 0, 20)])
  tab.type(role(:field, "Questions"), "2")
  expect table_rows(tab, ".topic-counts") == ["Law|100%|2|0|1|0%"]
  expect tab.texts(css(".checkpoints .muted"))
    == ["Last time you were furthest behind here, by 1:00."]
}

test "a saved paper that can't be read is reported, and the next isn't saved over it" {
  tab = return_with(bank_of([("Law", 100, 2)]), [answered(1, 0, 20)])

  // Its answer comes after the bell.
  damaged = json.encode(answered(2, 0, 120)).replace(`"at":10000`, `"at":130000`)
  tab.store_file("sittings/2", damaged.bytes)
  tab.reload()
  expect tab.is_visible("Some of what this browser saved couldn't be read, and isn't shown.")
  start_paper(tab, 2, 2)
  expect tab.stored_file("sittings/2")?.text() == damaged
  expect tab.is_visible("Paper 3")
}

test "once a question's answer is corrected, the old one no longer counts as knowing it" {
  var bank = bank_of([("Law", 100, 2)])
  bank.add(Question { ..question_on("Law", "Law 1"), answer: set_of("B") })
  tab = return_with(bank, [answered(1, 0, 20)])
  tab.type(role(:field, "Questions"), "2")
  expect table_rows(tab, ".topic-counts") == ["Law|100%|2|0|1|0%"]
}

test "she knows a question just if she chose what the bank now calls right" {
  set_time_limit(120s)

  // Each mix of her choice, the corrected answer and the options' new order is a topic of its own.
  var bank = bank_of([])
  var asked = List<Question>()
  var steps = List<(Int, Int, Act)>()
  var scores = List<Text>()
  for mix in 0..27 {
    (chosen, right, shift) = (mix % 3, mix / 3 % 3, mix / 9)
    question = question_on("Topic {mix}", "Is it {mix}?")
    options = List.filled_by(3, i => question.options[(i + shift) % 3].upper_ascii())
    asked.push(question)
    steps.push((20 * mix, mix, :choose(chosen)))
    scores.push(
      if options[right] == question.options[chosen].upper_ascii() { "100%" } else { "0%" }
    )
    bank.set_share(question.topic, 1)
    bank.add(Question { ..question, options, answer: OptionSet.only(right) })
  }

  tab = return_with(bank, [sat(Paper { questions: asked, limit: 600_000 }, steps, 540)])
  tab.click("Progress")
  expect tab.texts(css(".topics .figure")) == scores

  // The paper's own report is as it was.
  expect tab.texts(css(".result strong")) == ["9 of 27"]
}

test "starting over erases a paper that can't be read" {
  tab = return_with(bank_of([("Law", 100, 2)]), [])
  tab.store_file("sittings/1", "damaged".bytes)
  for control in ["Question bank", "Start over", "Erase everything"] { tab.click(control) }
  expect tab.stored_file("sittings/1") is none
}

test "whatever is saved, she can start over, and then nothing is left" {
  set_time_limit(120s)
  (has_paper, has_bad_paper, has_bad_bank) =
    (each(true, false), each(true, false), each(true, false))
  tab = return_with(bank_of([]), if has_paper { [answered(1, 0, 20)] } else { [] })
  if has_bad_paper { tab.store_file("sittings/odd", "damaged".bytes) }
  if has_bad_bank { tab.store(:unsent, "bank", "damaged") }
  tab.click("Question bank")
  expect tab.is_visible("Start over") == (has_paper or has_bad_paper or has_bad_bank)
  if not tab.is_visible("Start over") { return }

  tab.click("Start over")
  tab.click("Erase everything")
  tab.reload()
  expect tab.stored_file("sittings/1") is none and tab.stored_file("sittings/odd") is none
  expect tab.count(css(".notice")) == 0 and not tab.is_visible("Start over")
}

test "a bank and papers that were saved when an answer was a number carry on as they were" {
  set_time_limit(120s)
  question = `{"id":"1","topic":"Web","prompt":"Port?","options":["80","443"],"answer":1,"explanation":"So."}`
  bank = `{"shares":{"Web":100.00},"questions":{"1":QUESTION}}`
  sitting = `{"number":NUMBER,"paper":{"questions":[QUESTION],"limit":60000,"checkpoints":[]},`
    + `"started":"1970-01-01T00:00:00Z","log":[{"at":0,"position":0,"act":"open"},`
    + `{"at":5000,"position":0,"act":{"choose":0}},{"at":9000,"position":0,"act":{"choose":1}}]}`
  tab = open_tab("/")
  tab.store(:unsent, "bank", bank.replace("QUESTION", question))

  // The second was left under way.
  for i, number in [`1,"ended":20000`, "2"] {
    tab.store_file(
      "sittings/{i + 1}",
      sitting.replace("QUESTION", question).replace("NUMBER", number).bytes,
    )
  }

  tab.visit("/#progress")
  expect tab.texts(css(".result strong, .topics .figure")) == ["1 of 1", "1 of 1", "100%"]
  tab.click("Paper 1")
  expect tab.texts(css(".changes .badge, .changes small")) == ["+1", "80 → 443"]
  expect tab.texts(css(".pin")) == ["Pin"]
  tab.click("Pin question 1")
  tab.reload()
  expect tab.texts(css(".pin")) == ["Pinned"]
}

test "a page that couldn't save an answer doesn't end a paper that another tab has ended" {
  set_time_limit(120s)
  tab = return_with(bank_of([("Law", 100, 2)]), [])
  start_paper(tab, 2, 1)
  var theirs = saved_sitting(tab, 1)
  tab.set_storage_full(true)
  tab.press("b")
  wait(5s)
  tab.set_storage_full(false)

  for position in 0..2 { theirs.record(position, :choose(0), 3000) }
  theirs.finish(4000)
  tab.store_file("sittings/1", json.encode(theirs).bytes)
  wait(1m)
  expect saved_sitting(tab, 1) == theirs and tab.is_visible("Handed in after 0:04 of 1:00.")
}
