// Steps for the tests of pasting to share.
import ../rules/bank { Bank }
import ../rules/fixtures { set_of }
import ../rules/question { Question, id_for }
import ./paste { read_paste }
import ./reading { Reading }

// Reads a paste for a bank that's empty.
pub fn read_first(text: Str) -> Reading { read_paste(text, Bank()) }

// Adds a paste as the page does, and checks how many problems it reports.
pub fn paste_into(edit bank: Bank, text: Str, problems: Int = 0) {
  found = read_paste(text, bank)
  expect found.problems.size == problems
  found.add_to(edit bank)
}

// A bank as an earlier version may have saved it, with any number left in the wording.
pub fn bank_with(prompts: [Str]) -> Bank {
  options: List<Text> = ["80", "443"]
  var bank = Bank()
  for prompt in prompts {
    bank.add(Question {
      id: id_for(prompt, options),
      topic: "Web",
      prompt,
      options,
      answer: set_of("A"),
    })
  }

  bank
}
