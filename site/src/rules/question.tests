expect id_for("Is it  red?", ["Yes", "No"]) == id_for("is it\nred?", ["no", "yes "])
expect id_for("Which is true?", ["a", "b"]) != id_for("Which is true?", ["a", "c"])
expect id_for("Is it red?", ["Yes", "No"]) != id_for("Is it blue?", ["Yes", "No"])

test "every option has a letter that reads back" {
  option = each(0..max_options)
  expect option_for(letter(option).lower_ascii()) == option
}

test "an option is found in an older copy that has another kind of space" {
  option = "TCP{each("\u{a0}", "\u{202f}", "  ")}443"
  older = Question { id: "", topic: "Web", prompt: "Port?", options: ["TCP 80", option], answer: 0 }
  expect older.position_of("tcp 443") == 1
}
