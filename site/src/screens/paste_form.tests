import ../paste/steps { read_first }

test "the help's example reads cleanly" {
  found = read_first(example)
  expect found.problems == []
  expect found.questions.map(it => it.texts_of(it.answer).join("+"))
    == ["443", "SHA-256", "AES+RSA"]
}
