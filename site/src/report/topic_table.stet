// One paper's marks, topic by topic.
import fields
import extra/data_table { column }
import ../rules/knowledge { Knowledge }
import ../rules/marking { Outcome, Verdict, tally }
import ../screens/score_meter { ScoreMeter }

pub data TopicRow {
  topic: Text,
  right: Int,
  unknown: Int,
  rushed: Int,
  second_guessed: Int,
  unreached: Int,
  score: Int?,
}

pub TopicRow is fields.Fields

fn row_for(topic: Str, outcomes: [Outcome]) -> TopicRow {
  TopicRow {
    topic,
    right: tally(outcomes, :right),
    unknown: tally(outcomes, :unknown),
    rushed: tally(outcomes, :rushed),
    second_guessed: tally(outcomes, :second_guessed),
    unreached: tally(outcomes, :unreached),
    score: Knowledge(outcomes).score(outcomes.map(outcome => outcome.question)),
  }
}

pub view TopicTable(outcomes: [Outcome]) {
  live rows =
    outcomes.group_by(it => it.question.topic).map((topic, group) => row_for(topic, group))
  live columns = [column("topic", "Topic", cell_class: "wrap")]
    + Verdict.all.map(verdict => column(verdict.name, verdict.label))
    + [column("score", "Knowledge")]
  live table =
    data_table.table(@rows, row => row.topic, @columns, default_sort: "topic", is_paged: false)

  <section class="panel">
    <h2>"By topic"</h2>
    <data_table.Table table={@table} label="Marks by topic" class="by-topic">
      view cell(row, field) {
        if field == "score" {
          <ScoreMeter score={row.score}/>
        } else {
          "{@table.cell_text(row, field)}"
        }
      }
    </data_table.Table>
  </section>
}
