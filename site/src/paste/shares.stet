// Reads the topic shares from an exam's outline.
import unicode
import ../rules/bank {
  Bank, Percent, Share, marks, with_plain_dashes, without_marks, without_numbering,
}
import ./spaces { with_plain_spaces }

const digits = ascii_set("0123456789.")

pub data TopicShare { topic: Text, share: Share }

// Reads "Law: 30%", "2. Law (25-35%)" or "30% Law". A range stands for its middle.
pub fn read_share(line: Str, bank: Bank) -> TopicShare? {
  written = unicode.trim(line)

  // The bank may have a topic such as "The 4% rule" or "Windows 11".
  if bank.shares.has(written) and not ends_with_share(written) { return none }
  (name, share) = try split_share(written)
  topic = bank.name_in(name)
  if topic.is_empty() { none } else { TopicShare { topic, share } }
}

// The name that a line gives a share to, going by the line alone.
fn name_with_share(line: Str) -> Str? {
  name = without_marks((try split_share(unicode.trim(line))).0)
  if name.is_empty() { none } else { name }
}

// The name still has its own dashes, and any marks around it.
fn split_share(written: Str) -> (Str, Share)? {
  var plain = with_plain_dashes(written)

  // "25%-35" doesn't end at its sign.
  if plain.cut_last('%').1?.starts_with("-") == true { plain = plain.replace("%-", "-") }
  (before, share) = try trailing_range(plain.cut_last('%').0.trim())
  if before.is_blank() { return (written.cut_last('%').1 else "", share) }

  // `before` is the start of `plain`, which has a character for each of `written`, though fewer
  // bytes. The exception is a name that has a "%-" of its own before "25%-35", and is cut too soon.
  (written.first_chars(before.char_count()), share)
}

// Whether it's a topic and then just its share in brackets, as "Law (30%)" is.
pub fn ends_with_share(line: Str) -> Bool {
  plain = with_plain_dashes(line)
  inside = plain.strip_suffix(")")?.cut_last('(').1 else return false
  figures = inside.trim().strip_suffix("%") else return false
  trailing_range(figures.trim()) is some(("", _)) and name_with_share(line) is not none
}

fn trailing_range(text: Str) -> (Str, Share)? {
  (rest, high) = try trailing_number(text)
  if range_start(rest) is some((name, low)) and low <= high {
    return (name, try Share.of(Percent.units((low.units + high.units) / 2)))
  }

  (rest, high)
}

// Reads the "25-" or "25% to" that ends this text. With spaces, a bare number may end a name, as in
// "Part 2 - 30%", so it has to be set off from it, as in "Law (25 - 35%)".
fn range_start(text: Str) -> (Str, Share)? {
  if text.strip_suffix("-") is some(tight) and trailing_number(tight) is some(found) {
    return found
  }

  lower =
    (try (text.trim_end().strip_suffix("-") else text.trim_end().strip_suffix(" to"))).trim_end()
  (name, low) = try trailing_number(lower.trim_suffix("%").trim_end())
  is_set_off = name.trim_suffix(" ").bytes.last() is none | some('(' | ':' | '\t')
  if lower.ends_with("%") or is_set_off { (name, low) } else { none }
}

fn trailing_number(text: Str) -> (Str, Share)? {
  rest = text.trim_end_chars(digits)

  // The 6 of "IPv6" and the 5 of "12,5" aren't numbers of their own.
  if not rest.is_empty() and rest.trim_end_chars(marks) == rest { return none }
  if rest.strip_suffix(",")?.bytes.last() is some('0'..='9') { return none }
  (rest, try Share.of(try Percent.read(text[rest.size..])))
}

// `topic` is spelled as the bank has it, and `label` is what she's shown.
pub data OutlineShare { topic: Text, label: Text, share: Share }
pub data Outline { shares: List<OutlineShare>, unread: List<Text> }

pub fn read_outline(text: Str, bank: Bank) -> Outline {
  plain = with_plain_spaces(text)
  is_total_a_topic = bank.count_in(bank.spelling_of("Total")) > 0
  lines =
    plain.lines().filter(line => not line.is_blank() and (is_total_a_topic or not is_total(line)))
  written = lines.filter_map(line => read_share(line, bank))
  topics = bank.match_outline(written.map(entry => entry.topic))
  Outline {
    shares: List.filled_by(written.size, i => OutlineShare {
      topic: topics[i].topic,
      label: topics[i].label,
      share: written[i].share,
    }),
    unread: lines.filter(line => read_share(line, bank) is none).map(line => "{line.trim()}"),
  }
}

// A total may have no figure, or one that isn't a share, such as 100.1%. Then its name is its
// letters.
fn is_total(line: Str) -> Bool {
  name: Text =
    name_with_share(line) else line.char_list().filter(unicode.is_letter).map(it => "{it}").join("")
  without_numbering(unicode.trim(name)).equals_no_case_ascii("total")
}
