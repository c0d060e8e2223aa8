expect id_for("Is it  red?", ["Yes", "No"]) == id_for("is it\nred?", ["no", "yes "])
expect id_for("Which is true?", ["a", "b"]) != id_for("Which is true?", ["a", "c"])
expect id_for("Is it red?", ["Yes", "No"]) != id_for("Is it blue?", ["Yes", "No"])

test "every option has a letter that reads back" {
  option = each(0..max_options)
  expect option_for(letter(option).lower_ascii()) == option
}
