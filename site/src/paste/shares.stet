// Reads the topic shares from an exam's outline.
import unicode
import ../rules/bank { Bank, Percent, Share }
import ./spaces { with_plain_spaces }

const digits = ascii_set("0123456789.")
const separators = ascii_set(" \t:=,;|(-*")

pub data TopicShare { topic: Text, share: Share }

// Reads "Law: 30%", "2. Law (25-35%)" or "30% Law". A range stands for its middle.
pub fn read_share(line: Str) -> TopicShare? {
  var plain = with_plain_dashes(unicode.trim(line))

  // "25%-35" doesn't end at its sign.
  if plain.cut_last('%').1?.starts_with("-") == true { plain = plain.replace("%-", "-") }
  (before, after) = plain.cut_last('%')
  (rest, share) = try trailing_range(before.trim())
  name = if rest.is_blank() { after else "" } else { rest }
  topic = without_numbering(name.trim_chars(separators))
  if topic.is_empty() { none } else { TopicShare { topic, share } }
}

// Whether it's a topic and then just its share in brackets, as "Law (30%)" is.
pub fn ends_with_share(line: Str) -> Bool {
  plain = with_plain_dashes(line)
  inside = plain.strip_suffix(")")?.cut_last('(').1 else return false
  figures = inside.trim().strip_suffix("%") else return false
  trailing_range(figures.trim()) is some(("", _)) and read_share(line) is not none
}

fn with_plain_dashes(text: Str) -> Text {
  text.replace("–", "-").replace("—", "-").replace("•", "-")
}

fn trailing_range(text: Str) -> (Str, Share)? {
  (rest, high) = try trailing_number(text)
  if range_start(rest) is some((name, low)) and low <= high {
    return (name, try Share.of(Percent.units((low.units + high.units) / 2)))
  }

  (rest, high)
}

// Reads the "25-" or "25% to" that ends this text. With spaces, a bare number may end a name, as in
// "Part 2 - 30%", so it has to be set off from it, as in "Law (25 - 35%)".
fn range_start(text: Str) -> (Str, Share)? {
  if text.strip_suffix("-") is some(tight) and trailing_number(tight) is some(found) {
    return found
  }

  lower =
    (try (text.trim_end().strip_suffix("-") else text.trim_end().strip_suffix(" to"))).trim_end()
  (name, low) = try trailing_number(lower.trim_suffix("%").trim_end())
  is_set_off = name.trim_suffix(" ").bytes.last() is none | some('(' | ':' | '\t')
  if lower.ends_with("%") or is_set_off { (name, low) } else { none }
}

fn trailing_number(text: Str) -> (Str, Share)? {
  rest = text.trim_end_chars(digits)

  // The 6 of "IPv6" and the 5 of "12,5" aren't numbers of their own.
  if not rest.is_empty() and rest.trim_end_chars(separators) == rest { return none }
  if rest.strip_suffix(",")?.bytes.last() is some('0'..='9') { return none }
  (rest, try Share.of(try Percent.read(text[rest.size..])))
}

// Drops the "2.", "2)" or "2.0" that an outline puts before a topic.
fn without_numbering(name: Str) -> Str {
  (first, some(rest)) = name.cut_in(ascii_set(" \t")) else return name
  is_number = first.trim_suffix(")").trim_chars(digits).is_empty() and first.to_int() is none
  if is_number { rest.trim() } else { name }
}

// The bank's topic may have a number in front, which the outline's has lost. If two would fit,
// neither is guessed at.
pub fn TopicShare.matched_to(self, bank: Bank) -> TopicShare {
  wanted = unicode.name_key(@topic)
  fitting = bank.shares.keys()
    .filter(name => unicode.name_key(without_numbering(name)) == wanted and bank.count_in(name) > 0)
  if fitting is [topic] and without_numbering(topic) != topic {
    TopicShare { topic, share: @share }
  } else {
    self
  }
}

pub data Outline { shares: List<TopicShare>, unread: List<Text> }

pub fn read_outline(text: Str) -> Outline {
  plain = with_plain_spaces(text)
  lines = plain.lines().filter(line => not line.is_blank() and not is_total(line))
  Outline {
    shares: lines.filter_map(line => read_share(line)),
    unread: lines.filter(line => read_share(line) is none).map(line => "{line.trim()}"),
  }
}

// A total may have no figure, or one that isn't a share, such as 100.1%. Then its name is its
// letters.
fn is_total(line: Str) -> Bool {
  name = read_share(line)?.topic
    else line.char_list().filter(unicode.is_letter).map(it => "{it}").join("")
  unicode.trim(name).equals_no_case_ascii("total")
}
