// Reads the topic shares from an exam's outline.
import unicode
import ../rules/bank { Bank, Percent, Share, with_plain_dashes }
import ./spaces { with_plain_spaces }
import ./topics { topics_for_outline, without_numbering }

const digits = ascii_set("0123456789.")
const separators = ascii_set(" \t:=,;|(-*")

pub data TopicShare { topic: Text, share: Share }

// Reads "Law: 30%", "2. Law (25-35%)" or "30% Law". A range stands for its middle.
pub fn read_share(line: Str, bank: Bank) -> TopicShare? {
  written = unicode.trim(line)

  // The bank may have a topic such as "The 4% rule" or "Windows 11".
  if bank.shares.has(written) and not ends_with_share(written) { return none }
  var plain = with_plain_dashes(written)

  // "25%-35" doesn't end at its sign.
  if plain.cut_last('%').1?.starts_with("-") == true { plain = plain.replace("%-", "-") }
  (rest, share) = try trailing_range(plain.cut_last('%').0.trim())
  name = if rest.is_blank() {
    written.cut_last('%').1 else ""
  } else {
    written.first_chars(rest.char_count())
  }

  topic = topic_in(name, bank)
  if topic.is_empty() { none } else { TopicShare { topic, share } }
}

// Drops the marks around a name, unless the bank's topic has them, as "A*" does.
fn topic_in(text: Str, bank: Bank) -> Text {
  bare = without_marks(text)
  bank.shares
      .filter((topic, _) => text.contains(topic) and without_marks(topic) == bare)
      .keys()
      .max_by(topic => topic.size)
    else bare
}

fn without_marks(text: Str) -> Str {
  unicode.trim_where(text, char => separators.has(with_plain_dashes("{char}")[0]))
}

// Whether it's a topic and then just its share in brackets, as "Law (30%)" is.
pub fn ends_with_share(line: Str) -> Bool {
  plain = with_plain_dashes(line)
  inside = plain.strip_suffix(")")?.cut_last('(').1 else return false
  figures = inside.trim().strip_suffix("%") else return false
  trailing_range(figures.trim()) is some(("", _)) and read_share(line, Bank()) is not none
}

fn trailing_range(text: Str) -> (Str, Share)? {
  (rest, high) = try trailing_number(text)
  if range_start(rest) is some((name, low)) and low <= high {
    return (name, try Share.of(Percent.units((low.units + high.units) / 2)))
  }

  (rest, high)
}

// Reads the "25-" or "25% to" that ends this text. With spaces, a bare number may end a name, as in
// "Part 2 - 30%", so it has to be set off from it, as in "Law (25 - 35%)".
fn range_start(text: Str) -> (Str, Share)? {
  if text.strip_suffix("-") is some(tight) and trailing_number(tight) is some(found) {
    return found
  }

  lower =
    (try (text.trim_end().strip_suffix("-") else text.trim_end().strip_suffix(" to"))).trim_end()
  (name, low) = try trailing_number(lower.trim_suffix("%").trim_end())
  is_set_off = name.trim_suffix(" ").bytes.last() is none | some('(' | ':' | '\t')
  if lower.ends_with("%") or is_set_off { (name, low) } else { none }
}

fn trailing_number(text: Str) -> (Str, Share)? {
  rest = text.trim_end_chars(digits)

  // The 6 of "IPv6" and the 5 of "12,5" aren't numbers of their own.
  if not rest.is_empty() and rest.trim_end_chars(separators) == rest { return none }
  if rest.strip_suffix(",")?.bytes.last() is some('0'..='9') { return none }
  (rest, try Share.of(try Percent.read(text[rest.size..])))
}

pub data Outline { shares: List<TopicShare>, unread: List<Text> }

pub fn read_outline(text: Str, bank: Bank) -> Outline {
  plain = with_plain_spaces(text)
  is_total_a_topic = bank.count_in(bank.spelling_of("Total")) > 0
  lines =
    plain.lines().filter(line => not line.is_blank() and (is_total_a_topic or not is_total(line)))
  written = lines.filter_map(line => read_share(line, bank))
  topics = topics_for_outline(written.map(entry => entry.topic), bank)
  Outline {
    shares: List.filled_by(written.size, i => TopicShare { ..written[i], topic: topics[i] }),
    unread: lines.filter(line => read_share(line, bank) is none).map(line => "{line.trim()}"),
  }
}

// A total may have no figure, or one that isn't a share, such as 100.1%. Then its name is its
// letters.
fn is_total(line: Str) -> Bool {
  name = read_share(line, Bank())?.topic
    else line.char_list().filter(unicode.is_letter).map(it => "{it}").join("")
  without_numbering(unicode.trim(name)).equals_no_case_ascii("total")
}
