part of bank

// Finds a topic by its name. Capitals and dashes never tell topics apart. A number in front may be
// just an outline's, as in "2.0 Law", or may tell two apart, as in "802.3 Standards". So it's
// passed over only where just one name fits on each side.

// What may come between a name and its share, or around them.
pub const marks = ascii_set(" \t:=,;|(-*")

// "security" and "Security" are one topic, which keeps the spelling that it came with.
pub fn Bank.spelling_of(self, topic: Str) -> Text {
  if @shares.has(topic) { return topic }
  wanted = topic_key(topic)
  @shares.keys().first_where(name => topic_key(name) == wanted) else topic
}

fn Bank.has_topic(self, name: Str) -> Bool { @shares.has(@spelling_of(name)) }

// Drops the marks around a name, unless the bank's topic has them, as "A*" does.
pub fn Bank.name_in(self, text: Str) -> Text {
  bare = without_marks(text)
  @shares
      .filter((topic, _) => text.contains(topic) and without_marks(topic) == bare)
      .keys()
      .max_by(topic => topic.size)
    else bare
}

// `topic` is spelled as the bank has it. `label` is for showing her, and may keep her own capitals.
pub data OutlineTopic { topic: Text, label: Text }

// The topic for each of an outline's names. One that's new to the bank loses its number, unless
// that tells it from another.
pub fn Bank.match_outline(self, names: [Text]) -> List<OutlineTopic> {
  (listed, banked) = (by_stem(names), by_stem(@shares.keys()))
  labels = names.map(name => {
    if @has_topic(name) { return name }
    if @found_before(name, listed) is some(topic) { return topic }
    if listed[stem(name)].size > 1 { return name }
    match (banked.get(stem(name)) else []).filter(topic => @count_in(topic) > 0) {
      [topic] if without_numbering(topic) != topic => topic
      [] | [_] => "{without_numbering(name)}"
      else => name
    }
  })

  labels.map(label => OutlineTopic { topic: @spelling_of(label), label })
}

// The numbered headings of a paste that stand for topics which have no number in the bank.
pub type HeadingMatches { topic_by_key: Map<Text, Text> = Map() }

pub fn HeadingMatches.new() -> HeadingMatches { HeadingMatches {} }

pub fn HeadingMatches.topic_for(self, heading: Str) -> Text? {
  if @topic_by_key.is_empty() { none } else { @topic_by_key.get(topic_key(heading)) }
}

// `shared` has the headings that came with a share, and `named` those that have questions.
pub fn Bank.match_headings(self, shared: [Text], named: [Text]) -> HeadingMatches {
  names = shared + named
  (listed, banked) = (by_stem(names), by_stem(@shares.keys()))
  with_share = Set.of(shared.map(name => topic_key(name)))
  var topic_by_key = Map<Text, Text>()
  for name in names {
    fitting = banked.get(stem(name)) else continue
    if @has_topic(name) { continue }
    if @found_before(name, listed) is some(topic) {
      topic_by_key[topic_key(name)] = topic
    } else if fitting is [topic] and listed[stem(name)].size == 1 {
      is_free = without_numbering(topic) == topic and not @headings.has(topic)
      if is_free and with_share.has(topic_key(name)) { topic_by_key[topic_key(name)] = topic }
    }
  }

  HeadingMatches { topic_by_key }
}

// From now on each of these headings finds its topic, and one with another number doesn't.
pub fn Bank.remember(edit self, matches: HeadingMatches) {
  claim identical(self, Bank { ..old self, headings: @headings })

  for key, topic in matches.topic_by_key { @headings[topic] = key }
}

// The topic that this heading found in an earlier paste, unless that's now listed beside it.
fn Bank.found_before(self, name: Str, listed: Map<Text, List<Text>>) -> Text? {
  key = topic_key(name)
  if listed[stem(name)].any(other => without_numbering(other) == other) { return none }
  @headings.filter((_, heading) => heading == key).keys().first()
}

// Each name once, with those that differ only in their numbers together.
fn by_stem(names: [Text]) -> Map<Text, List<Text>> {
  Map.of(names, name => (topic_key(name), name)).values().group_by(name => stem(name))
}

// Two names have the same stem if they differ in no more than their numbers.
pub fn stem(name: Str) -> Text { topic_key(without_numbering(name)) }

// Earlier versions saved a heading's dashes as hyphens, so those don't tell topics apart.
fn topic_key(name: Str) -> Text { unicode.name_key(with_plain_dashes(name)) }

// Drops the "2.", "2)" or "2.0" that an outline puts before a topic.
pub fn without_numbering(name: Str) -> Str {
  (first, some(rest)) = name.cut_in(ascii_set(" \t")) else return name
  is_number = first.trim_suffix(")").trim_chars(ascii_set("0123456789.")).is_empty()
  if is_number and first.to_int() is none { rest.trim() } else { name }
}

pub fn without_marks(text: Str) -> Str {
  unicode.trim_where(text, char => marks.has(with_plain_dashes("{char}")[0]))
}

// Each is swapped for one character, so the others keep their places.
pub fn with_plain_dashes(text: Str) -> Text {
  text.replace("–", "-").replace("—", "-").replace("•", "-")
}
