test "the help's example reads cleanly" {
  found = read_plain_text(example)
  expect found.problems == []
  expect found.questions.map(it => it.texts_of(it.answer).join("+"))
    == ["443", "SHA-256", "AES+RSA"]
}
