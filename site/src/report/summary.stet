// The top of a report: the score, and where the lost marks went.
import ../rules/knowledge { Knowledge }
import ../rules/marking { Outcome, Verdict, tally }
import ../rules/pace { pacing_score }

table meaning(verdict: Verdict) -> Str {
  :right          => ""
  :unknown        => "Wrong or blank, though you took the time to read it."
  :rushed         => "Wrong or blank, with too little time to read it and think. Or still blank when the time ran short, after less than an even share."
  :second_guessed => "You had the right answer, and gave it up."
  :unreached      => "Never opened. It counts against pacing, and not knowledge."
}

fn headline(outcomes: [Outcome]) -> Text {
  lost = outcomes.size - tally(outcomes, :right)
  unknown = tally(outcomes, :unknown)
  opening = "You lost {lost.with_noun("mark", "marks")}"
  if lost == 0 { return "Full marks." }
  if unknown == lost { return "{opening} to not knowing, and none to technique." }
  if unknown == 0 { return "{opening} to technique, and none to not knowing." }
  "{opening}: {unknown} to not knowing, and {lost - unknown} to technique."
}

pub view Summary(outcomes: [Outcome]) {
  live known = Knowledge(outcomes).score(outcomes.map(outcome => outcome.question))

  <section class="panel">
    <header>
      <h2>{headline(outcomes)}</h2>
      <dl class="figures">
        <div><dt>"Score"</dt><dd>"{tally(outcomes, :right)} of {outcomes.size}"</dd></div>
        <div>
          <dt>"Knowledge"</dt>
          <dd>
            if @known is some(percent) { "{percent}%" } else { "None" }
          </dd>
        </div>
        <div><dt>"Pacing"</dt><dd>"{pacing_score(outcomes)}%"</dd></div>
      </dl>
    </header>
    <MarksBar outcomes={outcomes}/>
    <ul class="causes">
      for verdict in Verdict.all if verdict != :right {
        count = tally(outcomes, verdict)
        <li class="is-{verdict.name}" class.none={count == 0}>
          <strong><span>"{count}"</span>" {verdict.label}"</strong>
          <small>{meaning(verdict)}</small>
        </li>
      }
    </ul>
  </section>
}

// All of a paper's marks, divided by what became of them.
pub view MarksBar(outcomes: [Outcome]) {
  live words = Verdict.all.map(verdict => "{verdict.label} {tally(outcomes, verdict)}").join(", ")

  <div class="marks" role="img" aria-label={@words}>
    for verdict in Verdict.all {
      count = tally(outcomes, verdict)
      if count > 0 {
        <span class="is-{verdict.name}" style.flex-grow="{count}">"{count}"</span>
      }
    }
  </div>
}

pub view VerdictKey() {
  for verdict in Verdict.all {
    <li><span class="swatch is-{verdict.name}"></span>{verdict.label}</li>
  }
}
