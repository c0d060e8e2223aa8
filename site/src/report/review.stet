// Every question of a paper with its answer, and the reason for its verdict.
import icons { Icon }
import widgets/tabs
import ../rules/marking { Outcome, Verdict, fair_time, tally }
import ../rules/sitting { Standing }
import ../store
import ../wording { clock, countdown }
import ./marked_options { MarkedOptions }

pub view Review(outcomes: [Outcome], sheet: [Standing]) {
  var only: Verdict? = none
  live filters: List<Verdict?> =
    [none] + Verdict.all.filter(it => tally(outcomes, it) > 0).map(it => some(it))

  <section class="panel">
    <h2>"Go over the questions"</h2>
    <tabs.Tabs
      id="review"
      aria-label="Which questions"
      items={@filters}
      selected={@only}
      on.select={@only = value}
    >
      view label(filter) {
        if filter is some(verdict) {
          "{verdict.label} ({tally(outcomes, verdict)})"
        } else {
          "All ({outcomes.size})"
        }
      }
    </tabs.Tabs>
    <tabs.Panel id="review">
      for outcome in outcomes if @only is none or @only == outcome.verdict() {
        <div class="entry-row">
          <Entry
            key={@only is none}
            outcome={outcome}
            standing={sheet[outcome.position]}
            starts_open={@only is not none}
          />
          <PinButton id={outcome.question.id} number={outcome.position + 1}/>
        </div>
      }
    </tabs.Panel>
  </section>
}

view Entry(outcome: Outcome, standing: Standing, starts_open: Bool) {
  <details class="entry is-{outcome.verdict().name}" open={starts_open}>
    <summary>
      <span class="bubble">"{outcome.position + 1}"</span>
      <span class="prompt">{outcome.question.prompt}</span>
      <span class="verdict">{outcome.verdict().label}</span>
    </summary>
    <div class="body">
      <MarkedOptions question={outcome.question} chosen={standing.ticks()}/>
      <div class="stack">
        if not outcome.question.explanation.is_empty() { <p>{outcome.question.explanation}</p> }
        <p class="muted account">"{outcome.question.topic}. {account_of(outcome)}"</p>
        if standing.part is some(ticks) {
          <p class="muted">
            "You ticked {ticks.count()} of the {outcome.question.asks_for()} that it asked for, which counts as a blank."
          </p>
        }
      </div>
    </div>
  </details>
}

view PinButton(id: Text, number: Int) {
  live is_in_bank = store.bank.questions.has(id)
  live is_pinned = store.bank.pins.has(id)

  if @is_in_bank {
    <button
      class="pin small"
      aria-label="Pin question {number}"
      aria-pressed={@is_pinned}
      on.click={if @is_pinned { store.unpin(Set.of([id])) } else { store.pin(id) }}
    >
      <Icon name={icons.pin}/>
      if @is_pinned { "Pinned" } else { "Pin" }
    </button>
  }
}

fn account_of(outcome: Outcome) -> Text {
  gave = "You gave it {clock(outcome.spent)}"
  match outcome.verdict() {
    :right | :unknown => "{gave}."
    :rushed if outcome.is_hurried() =>
      "{gave}, and it needed about {countdown(fair_time(outcome.question))}."
    :rushed => "{gave}, and it was still blank when the time ran short."
    :second_guessed => "{gave}, and had the right answer for a while."
    :unreached => "You never opened it."
  }
}
