import ../rules/question { id_for }
import ./plain_text { read_plain_text }

// A bank as an earlier version may have saved it, with any number left in the wording.
fn bank_with(prompts: [Str]) -> Bank {
  options: List<Text> = ["80", "443"]
  var bank = Bank()
  for prompt in prompts {
    bank.add(Question { id: id_for(prompt, options), topic: "Web", prompt, options, answer: 0 })
  }

  bank
}

test "a question that was banked with its number isn't added again" {
  var bank = bank_with(["Question 1\nWhich port?"])
  read_plain_text("# Web\nQuestion 1\nWhich port?\nA) 80\n*B) 443").add_to(edit bank)
  expect bank.questions.map((_, it) => (it.prompt, it.answer)) == [("Which port?", 1)]
}
