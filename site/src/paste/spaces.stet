// Text from a web page or a word processor has no-break spaces and others that look like plain
// ones. Each reader begins by making them plain.
import unicode

pub fn with_plain_spaces(text: Str) -> Text {
  unicode.split_where(text, char => char > '\u{7f}' and char.is_space()).join(" ")
}

expect with_plain_spaces("\u{a0}\u{a0}é\u{2003}\tb\n\u{a0}") == "  é \tb\n "
