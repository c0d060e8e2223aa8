// Whatever she calls her topics, each keeps its own questions and its own share.
import ../rules/bank { Bank, Percent, Share }
import ./shares { read_outline }
import ./steps { paste_into }

// The bank's name for each topic of an outline, and its share.
fn outlined(bank: Bank, text: Str) -> List<(Text, Share)> {
  read_outline(text, bank).shares.map(it => (it.topic, it.share))
}

fn under(heading: Str, prompt: Str) -> Text { "# {heading}\n{prompt}\n*A) x\nB) y\n\n" }

// Has one question in each topic.
fn from_spreadsheet(names: [Text]) -> Bank {
  var bank = Bank()
  rows = names.map(name => "\n{name}\tOn {name}?\tx\ty\tA")
  paste_into(edit bank, "Topic\tQuestion\tA\tB\tAnswer{rows.join("")}")
  bank
}

fn share_for(place: Int) -> Share { Share.of(Percent.units(100 * place + 100)) else panic("few") }

table Name   | written: Str {
  plain      | "Standards"
  decimal    | "802.11 Standards"
  other      | "802.3 Standards"
  stop       | "2. Standards"
  bracket    | "3) Standards"
  short_dash | "Law – Contracts"
  long_dash  | "4.0 Law—Torts"
  bullet     | "Risk • Cost"
  letter     | "A"
  star       | "A*"
  brackets   | "(ISC)² Ethics"
  percent    | "The 4% rule"
  version    | "Windows 11"
  total      | "Total"
}

test "a name that's spelled as the bank has it is always that topic" (drawn: Set<Name>) {
  names = drawn.keys().map(it => "{it.written}")
  bank = from_spreadsheet(names)
  for place, name in names {
    share = share_for(place)
    var corrected = copy bank
    paste_into(edit corrected, under(name, "On {name}?"))
    expect corrected == bank
    paste_into(edit corrected, under("{name} ({share}%)", "On {name}?"))
    expect corrected.questions == bank.questions and corrected.shares.keys() == names
    expect corrected.shares[name] == share and corrected.total_share() == share

    for form in ["NAME: SHARE%", "NAME (SHARE%)", "• NAME — SHARE%", "NAME\tSHARE%"] {
      line = form.replace("NAME", name).replace("SHARE", "{share}")
      expect outlined(bank, line) == [(name, share)]
    }
  }
}

table Number | written: Str {
  decimal    | "802.11"
  other      | "802.3"
  stop       | "2."
  bracket    | "3)"
  deep       | "4.1.2"
}

test "headings with different numbers share no topic, however they're pasted, and again" (
  drawn: Map<Number, Bool>,
) {
  var pastes: List<Text> = [""]
  for place, number in drawn.keys() {
    if drawn[number] { pastes.push("") }
    heading = "{number.written} Standards ({share_for(place)}%)"
    pastes[pastes.size - 1].add(under(heading, "Is {place}?"))
  }

  // The bank may have the topic with no number, and a question in it.
  var bank = from_spreadsheet(each([], ["Standards"]))
  for text in pastes + pastes { paste_into(edit bank, text) }
  shares = List.filled_by(drawn.size, share_for)
  topics = bank.questions.values().filter(it => it.prompt.starts_with("Is")).map(it => it.topic)
  expect topics.map(topic => bank.shares[topic]) == shares
  expect bank.shares.values().filter(share => share > 0).sorted() == shares

  outline = drawn.keys().map(number => "{number.written} Standards 10%").join("\n")
  expect outlined(bank, outline).map(it => it.0) == topics
}

test "an outline never gives one topic two shares" (banked: Set<Name>, listed: Set<Name>) {
  bank = from_spreadsheet(banked.keys().map(it => "{it.written}"))
  names = listed.keys().filter(it => it is not :star | :total).map(it => "{it.written} (5%)")
  expect Set.of(outlined(bank, names.join("\n")).map(it => it.0)).size == names.size
}

test "a heading's number is passed over only with a share, and where one name fits on each side" {
  for (banked, headings, expected) in [
    ("Law", "2.0 Law (5%)", "Law"),
    ("Law", "2.0 Law (5%)|2.0 LAW", "Law|Law"),
    ("Law", "2.0 Law", "2.0 Law"),
    ("Law", "2.0 Law (5%)|3.0 Law", "2.0 Law|3.0 Law"),
    ("Law", "2.0 Law (5%)|Law (5%)", "2.0 Law|Law"),
    ("Law|1.0 Law", "2.0 Law (5%)", "2.0 Law"),
    ("1.0 Law", "2.0 Law (5%)", "2.0 Law"),
    ("1.0 Law", "Law (5%)", "Law"),
  ] {
    var bank = from_spreadsheet(banked.split('|').list().map(it => "{it}"))
    known = bank.questions.size
    paste_into(edit bank, headings.split('|').list().map(it => under(it, "Under {it}?")).join(""))
    expect bank.questions.values()[known..].map(it => it.topic).join("|") == expected
  }
}

test "an outline's number is passed over only where one name fits on each side" {
  for (banked, listed, expected) in [
    ("1.0 Law", "2. Law", "1.0 Law"),
    ("1.0 Law", "2. Law|3. Law", "2. Law|3. Law"),
    ("1.0 Law|2.0 Law", "Law", "Law"),
    ("Law|2.0 Law", "3.0 Law", "3.0 Law"),
    ("Law|2.0 Law", "2.0 Law|law", "2.0 Law|Law"),
    ("Tax", "2.0 Law", "Law"),
  ] {
    bank = from_spreadsheet(banked.split('|').list().map(it => "{it}"))
    expect outlined(bank, "{listed.replace("|", " 5%\n")} 5%").map(it => it.0).join("|") == expected
  }
}

test "a heading still finds the topic that an earlier version saved with a hyphen" {
  var bank = from_spreadsheet(["Law - Contracts"])
  paste_into(edit bank, under("Law – Contracts (100%)", "Is it?"))
  expect bank.shares.keys() == ["Law - Contracts"] and bank.total_share() == 100
}
