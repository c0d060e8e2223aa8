test "a share is read as outlines write it" {
  line = each(
    "Tax law: 30%",
    "Tax law\t30",
    "2. Tax law (25–35%)",
    "2.0 Tax law 30 %",
    "30% Tax law",
    "• Tax law — 30%",
    "Tax law (30% of scored content)",
    "Tax law,30",
    "Tax law 25%-35%",
    "Tax law 25%-35",
  )
  expect read_outline(line, Bank()).shares
    == [OutlineShare { topic: "Tax law", label: "Tax law", share: 30 }]
}

expect read_share("IPv6 12.5%", Bank()) == TopicShare { topic: "IPv6", share: 12.5 }
expect read_share("3 phase power: 5", Bank()) == TopicShare { topic: "3 phase power", share: 5 }

test "a line that lacks a topic or a share from 0 to 100 is handed back" {
  outline = read_outline("Law 30%\n\nTax\n40%\nArt 101%\nIPv6\nMusic 12,5%", Bank())
  expect outline.shares.size == 1
    and outline.unread == ["Tax", "40%", "Art 101%", "IPv6", "Music 12,5%"]
}

test "an outline reads the same with a total as without one" (
  shares: List<Share>,
  total: u8,
  place: u8,
) {
  form = each(
    "NAME N%",
    "NAME: N",
    "NAME\tN.5 %",
    "N% NAME",
    "• NAME — N%",
    "6. NAME (N%)",
    "| **NAME** | N% |",
    "NAME N,0\u{a0}%",
    "NAME:",
    "NAME",
  )
  line = form.replace("NAME", each("Total", "TOTAL", "total")).replace("N", "{total}")
  topic = "Total rewards"
  topics = shares.map(share => OutlineShare { topic, label: topic, share })
  var lines = topics.map(it => "{it.topic} {it.share}%") + ["Total nonsense"]
  lines.insert(Int(place) % (lines.size + 1), line)
  expect read_outline(lines.join("\n"), Bank())
    == Outline { shares: topics, unread: ["Total nonsense"] }
}

test "a range can have spaces around its dash" {
  expect read_share("Law (25% – 35%)", Bank()) == TopicShare { topic: "Law", share: 30 }
}

type Half = Int where 0 <= it <= 50

test "however a range is written, it stands for its middle" (one: Half, other: Half) {
  topic = each("Law", "Part 2")
  form = each(
    " L-H%",
    " L%–H%",
    " L% - H%",
    " L%- H%",
    " L % – H %",
    " L %-H %",
    " L% to H%",
    " (L – H%)",
    " (L to H%)",
    ": L - H%",
    "\tL - H%",
  )
  range = form.replace("L", "{2 * min(one, other)}").replace("H", "{2 * max(one, other)}")
  expect read_share("{topic}{range}", Bank()).map(it => (it.topic, it.share.units))
    == ("{topic}", 100 * (one + other))
}

test "a number that ends a topic's name doesn't begin a range" {
  (topic, dash) = each(("Part 2", " - "), ("Windows 11", "-"), ("Ages 0 to", " "))
  expect read_share("{topic}{dash}5%", Bank()) == TopicShare { topic, share: 5 }
}
