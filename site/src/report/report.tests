import json
import test_tabs { css, open_tab, role, wait }
import ../rules/fixtures { skipped_until_bell }
import ../screens/steps { begin, hand_in, questions_text, return_with_bank, sit, table_rows }

with test_tabs

test "the example's marks are divided by cause" {
  tab = open_tab("/#example")
  expect tab.is_visible("You lost 6 marks: 1 to not knowing, and 5 to technique.")
  expect tab.texts(css(".causes strong"))
    == ["1 Didn't know", "2 Rushed", "1 Second-guessed", "2 Never reached"]
  expect tab.texts(css(".marks span")) == ["6", "1", "2", "1", "2"]
  widths = tab.bounding_boxes(css(".marks span")).map(box => box.width)
  expect widths.map(width => (width / widths[1]).round()) == [6.0, 1.0, 2.0, 1.0, 2.0]

  // Knowledge is six and a half, out of eight considered answers and two quarters for hurried ones.
  expect tab.texts(css(".figures dd")) == ["6 of 12", "76%", "66%"]
}

test "questions that she never reached cost pacing, and not knowledge" {
  tab = begin(4, 1)
  tab.click("A right")
  wait(1m)
  expect tab.is_visible("The time ran out at 1:00.")
  expect tab.texts(css(".figures dd")) == ["1 of 4", "100%", "25%"]
}

test "a saved paper on which she skipped is put down to pacing, and shapes the next" {
  set_time_limit(120s)

  // The checkpoint is written out as every version has saved it.
  saved = json.encode(skipped_until_bell())
    .replace(`"checkpoints":[]`, `"checkpoints":[{"question":6,"due":300000,"cause":"halfway"}]`)
  tab = return_with_bank(questions_text("Law", 100, 10))
  tab.store_file("sittings/1", saved.bytes)
  tab.visit("/#paper-1")
  expect tab.is_visible("You lost 5 marks to technique, and none to not knowing.")
  expect tab.texts(css(".figures dd")) == ["5 of 10", "100%", "50%"]
  expect tab.has_text(css(".causes .is-rushed"), "still blank when the time ran short")
  expect tab.has_text(css(".pace"), "You were furthest behind it after 5 questions, by 4:50.")
  expect tab.texts(css(".checkpoints li > *")) == ["5 questions done by 5:00", "4:50 late"]
  tab.click("Rushed (5)")
  expect tab.texts(css(".account"))[0]
    == "Law. You gave it 0:20, and it was still blank when the time ran short."

  tab.click("Plan your next paper")
  tab.type(role(:field, "Questions"), "10")
  tab.type("Minutes", "10")
  expect tab.texts(css(".checkpoints li > *")) == [
    "2 questions done by 2:00",
    "Last time you were 1:56 behind by here.",
    "5 questions done by 5:00",
    "Last time you were furthest behind here, by 4:50.",
  ]
}

test "a paper that's handed in at once still has a report" {
  tab = begin(1, 1)
  hand_in(tab)
  tab.reload()
  expect tab.is_visible("Handed in after 0:00 of 1:00.")
  expect tab.texts(css(".figures dd")) == ["0 of 1", "None", "0%"]

  // The even pace still aims at the time limit.
  expect tab.attribute(css(".even-pace"), "x2") == "60"
}

test "an address for a paper that isn't here says so" {
  expect open_tab("/#paper-7").is_visible("This browser has no paper 7.")
}

test "each changed answer says what it did, and leads to its moment in the replay" {
  tab = open_tab("/#example")
  expect tab.is_visible("Your 2 changes gained 1 mark and lost 1.")
  expect tab.texts(css(".changes .badge, .changes strong, .changes small")) == [
    "+1", "Question 5", "Her private key → His public key",
    "−1", "Question 2", "Availability → Integrity",
  ]
  tab.click("See 4:05")
  expect tab.is_visible("At 4:05 · Question 5")
}

test "the pace notes say where she fell behind, and what took longest" {
  // She had six done at 5:20 and seven at 6:40, which were due at 4:00 and 4:40.
  expect open_tab("/#example").texts(css(".pace p, .pace li")) == [
    "An even pace was 0:40 a question. You were furthest behind it after 7 questions, by 2:00.",
    "You spent longest on question 4 (2:21), question 2 (1:18), and question 5 (1:05).",
    "In all, 3:53 went to questions that earned no mark.",
    "6 questions done by 4:00 1:20 late",
  ]
}

test "each topic has its marks and its knowledge score" {
  expect table_rows(open_tab("/#example"), ".by-topic") == [
    "Databases|1|0|1|0|0|80%", "Hardware|1|0|1|0|0|80%", "Networking|2|1|0|0|1|67%",
    "Security|2|0|0|1|1|83%",
  ]
}

test "the review can show just one kind of question, with the reason for each verdict" {
  tab = open_tab("/#example")
  expect tab.count(css(".entry")) == 12
  tab.click("Rushed (2)")
  expect tab.texts(css(".entry summary .bubble")) == ["9", "10"]
  expect tab.texts(css(".entry .chosen .bubble")) == ["D", "A"]
  expect tab.texts(css(".entry .correct .bubble")) == ["C", "B"]
  expect tab.texts(css(".account"))[0] == "Hardware. You gave it 0:07, and it needed about 0:09."
}

test "a steady paper's report says so, with full marks or with one lost to not knowing" {
  set_time_limit(120s)
  (key, headline, wasted) = each(
    ("a", "Full marks.", List<Text>()),
    (
      "b",
      "You lost 1 mark to not knowing, and none to technique.",
      ["In all, 0:30 went to questions that earned no mark."],
    ),
  )
  tab = return_with_bank(questions_text("Law", 100, 2))
  _ = sit(tab, ["a", key], time: 30s)
  expect tab.texts(css("h2"))[0] == headline
  expect tab.has_text(css(".changes"), "You stood by every answer.")
  expect tab.texts(css(".pace p"))
    == ["An even pace was 1:00 a question. You were never a whole question behind it."] + wasted
}
