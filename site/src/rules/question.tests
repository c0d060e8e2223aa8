import ./fixtures { set_of }

expect id_for("Is it  red?", ["Yes", "No"]) == id_for("is it\nred?", ["no", "yes "])
expect id_for("Which is true?", ["a", "b"]) != id_for("Which is true?", ["a", "c"])
expect id_for("Is it red?", ["Yes", "No"]) != id_for("Is it blue?", ["Yes", "No"])

test "every option has a letter that reads back" {
  option = each(0..max_options)
  expect option_for(letter(option).lower_ascii()) == option
}

test "an option is found in an older copy that has another kind of space" {
  option = "TCP{each("\u{a0}", "\u{202f}", "  ")}443"
  older = Question {
    id: "",
    topic: "Web",
    prompt: "Port?",
    options: ["TCP 80", option],
    answer: set_of("A"),
  }

  expect older.position_of("tcp 443") == 1
}

test "another copy's right options are each found once, even if two read alike" {
  own = Question {
    id: "",
    topic: "",
    prompt: "?",
    options: ["x", "x", "y", "z"],
    answer: set_of("BC"),
  }

  (marked, found) = each(("BC", "BC"), ("AB", "CD"), ("CD", "AB"), ("B", "C"), ("BCD", "ABC"))
  other = Question { ..own, options: ["Z", "y", "x", "x"], answer: set_of(marked) }
  expect own.answer_from(other) == set_of(found)
  expect own.agrees_with(other) == (marked == "BC")
}
