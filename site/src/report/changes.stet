// Which changed answers gained or lost marks.
import locale
import ../rules/marking { Outcome }
import ../rules/option_set { OptionSet }
import ../rules/question { Question }
import ../rules/timer { Millis }
import ../wording { clock }

pub view Changes(outcomes: [Outcome], on.show: Millis) {
  live changes = outcomes.flat_map(outcome => outcome.changes()).sorted_by(change => change.at)
  live gained = @changes.count(change => change.marks > 0)
  live lost = @changes.count(change => change.marks < 0)

  <section class="panel changes">
    <h2>"Changed answers"</h2>
    <p>
      if @changes.is_empty() {
        "You stood by every answer. A correction within two seconds isn't counted as a change."
      } else {
        "Your {@changes.size.with_noun("change", "changes")} gained {@gained.with_noun("mark", "marks")} and lost {@lost}."
      }
    </p>
    <ul class="list">
      for i, change in @changes key i {
        question = outcomes[change.position].question
        <li>
          <span class="badge" class.success={change.marks > 0} class.danger={change.marks < 0}>
            if change.marks > 0 { "+1" } else if change.marks < 0 { "−1" } else { "±0" }
          </span>
          <div>
            <strong>"Question {change.position + 1}"</strong>
            <small>"{text_of(question, change.from)} → {text_of(question, change.to)}"</small>
          </div>
          <button class="ghost small" on.click={on.show(change.at)}>
            "See {clock(change.at)}"
          </button>
        </li>
      }
    </ul>
  </section>
}

fn text_of(question: Question, answer: OptionSet?) -> Text {
  locale.list(question.texts_of(answer else return "(blank)"))
}
