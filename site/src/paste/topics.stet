// Finds the bank's topic for a name that's numbered differently. A number may be just an outline's,
// as in "2.0 Law", or may tell two topics apart, as in "802.3 Standards". So it's passed over only
// where just one name fits on each side.
import ../rules/bank { Bank, topic_key }

// Drops the "2.", "2)" or "2.0" that an outline puts before a topic.
pub fn without_numbering(name: Str) -> Str {
  (first, some(rest)) = name.cut_in(ascii_set(" \t")) else return name
  is_number = first.trim_suffix(")").trim_chars(ascii_set("0123456789.")).is_empty()
  if is_number and first.to_int() is none { rest.trim() } else { name }
}

pub fn stem(name: Str) -> Text { topic_key(without_numbering(name)) }

// Each name once, with those that differ only in their numbers together.
fn by_stem(names: [Text]) -> Map<Text, List<Text>> {
  Map.of(names, name => (topic_key(name), name)).values().group_by(name => stem(name))
}

// The topic for each of an outline's names. One that's new to the bank loses its number, unless
// that tells it from another.
pub fn topics_for_outline(names: [Text], bank: Bank) -> List<Text> {
  (listed, banked) = (by_stem(names), by_stem(bank.shares.keys()))
  names.map(name => {
    if bank.has_topic(name) { return name }
    if found_before(name, listed, bank) is some(topic) { return topic }
    if listed[stem(name)].size > 1 { return name }
    match (banked.get(stem(name)) else []).filter(topic => bank.count_in(topic) > 0) {
      [topic] if without_numbering(topic) != topic => topic
      [] | [_] => "{without_numbering(name)}"
      else => name
    }
  })
}

// Of a paste's names, those that stand for a topic which has no number in the bank, by their keys.
// `shared` has those that came with a share.
pub fn topics_for_headings(names: [Text], shared: [Text], bank: Bank) -> Map<Text, Text> {
  (listed, banked) = (by_stem(names), by_stem(bank.shares.keys()))
  with_share = Set.of(shared.map(name => topic_key(name)))
  var found = Map<Text, Text>()
  for name in names {
    fitting = banked.get(stem(name)) else continue
    if bank.has_topic(name) { continue }
    if found_before(name, listed, bank) is some(topic) {
      found[topic_key(name)] = topic
    } else if fitting is [topic] and listed[stem(name)].size == 1 {
      is_free = without_numbering(topic) == topic and not bank.headings.has(topic)
      if is_free and with_share.has(topic_key(name)) { found[topic_key(name)] = topic }
    }
  }

  found
}

// The topic that this heading found in an earlier paste, unless that's now listed beside it.
fn found_before(name: Str, listed: Map<Text, List<Text>>, bank: Bank) -> Text? {
  key = topic_key(name)
  if listed[stem(name)].any(other => without_numbering(other) == other) { return none }
  bank.headings.filter((_, heading) => heading == key).keys().first()
}
