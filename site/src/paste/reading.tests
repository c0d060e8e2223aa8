import ../rules/question { id_for }
import ./plain_text { read_plain_text }

// A bank as an earlier version may have saved it, with any number left in the wording.
fn bank_with(prompts: [Str]) -> Bank {
  options: List<Text> = ["80", "443"]
  var bank = Bank()
  for prompt in prompts {
    bank.add(Question { id: id_for(prompt, options), topic: "Web", prompt, options, answer: 0 })
  }

  bank
}

test "a question that was banked with its number isn't added again" {
  var bank = bank_with(["Question 1\nWhich port?"])
  read_plain_text("# Web\nQuestion 1\nWhich port?\nA) 80\n*B) 443").add_to(edit bank)
  expect bank.questions.map((_, it) => (it.prompt, it.answer)) == [("Which port?", 1)]
}

test "pasting a bank's questions again keeps their ids, and so her attempts at them" (
  numbers: List<u8?>,
) {
  form = each("N. ", "QN: ", "Question #N) ", "Question N\n", "qN\n\n")
  var prompts = List<Text>(), text = "# Web\n"
  for i, number in numbers {
    label = number.map(it => form.replace("N", "{it}")) else ""
    prompts.push("{label}Port {i}?")
    text.add("{label}Port {i}?\nA) 80\n*B) 443\n\n")
  }

  var bank = bank_with(prompts.map(it => it[..]))
  ids = bank.questions.keys()
  read_plain_text(text).add_to(edit bank)
  expect bank.questions.keys() == ids and bank.questions.all((_, it) => it.answer == 1)
}
