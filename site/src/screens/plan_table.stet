// The next paper's topic counts, and any shortage in the bank.
import fields
import locale
import extra/data_table { column }
import ../papers
import ../rules/assemble { makeup_of }
import ../rules/bank { Percent }
import ../rules/plan { Allotment, Crowding, crowded_topics }
import ../store
import ../wording { percent }
import ./score_meter { ScoreMeter }

pub data PlanRow {
  topic: Text,
  share: Percent,
  score: Int?,
  count: Int,
  pinned: Int,
  weak_spots: Int,
}

pub PlanRow is fields.Fields

fn row_for(allotment: Allotment) -> PlanRow {
  questions = store.bank.questions_in(allotment.topic)
  makeup = makeup_of(allotment, store.bank, papers.knowledge)
  PlanRow {
    topic: allotment.topic,
    share: allotment.share,
    score: papers.knowledge.score(questions),
    count: allotment.count,
    pinned: makeup.pinned,
    weak_spots: makeup.weak_spots,
  }
}

pub view PlanTable(allotments: [Allotment]) {
  live columns = [
    column("topic", "Topic", cell_class: "wrap"),
    column("share", "Exam share"),
    column("count", "Questions", width: 108),
    column("pinned", "Pinned", width: 88),
    column("weak_spots", "Weak spots"),
    column("score", "Knowledge"),
  ]
  live table =
    data_table.table(allotments.map(it => row_for(it)), row => row.topic, @columns, is_paged: false)
  live missing = allotments.filter(row => row.is_missing()).map(row => row.topic)
  live left_out = store.bank.shares.filter((_, share) => share == 0).keys()

  <section class="panel">
    <h2>"What's on it"</h2>
    <Shortages allotments={allotments}/>
    if not @missing.is_empty() {
      <p class="notice shortage" role="alert">
        "The bank has no questions on {locale.list(@missing)}, which the exam covers."
      </p>
    }
    <WaitingPins topics={crowded_topics(allotments, store.bank)}/>
    <data_table.Table table={@table} label="Topics on the paper" class="topic-counts">
      view cell(row, field) {
        match field {
          "share" => "{percent(row.share)}"
          "score" => <ScoreMeter score={row.score}/>
          else => "{@table.cell_text(row, field)}"
        }
      }
    </data_table.Table>
    if not @left_out.is_empty() {
      <p class="muted">"Left out for having no share: {locale.list(@left_out)}."</p>
    }
  </section>
}

view Shortages(allotments: [Allotment]) {
  if not allotments.any(row => row.is_short()) { return }

  extras = allotments
    .filter(row => row.count > row.due)
    .map(row => "{row.count - row.due} more from {row.topic}")

  <div class="notice shortage" role="alert">
    <strong>"The bank is short, so this paper can't keep the exam's shares."</strong>
    <ul>
      for row in allotments if row.is_short() {
        <li>"{row.topic} needs {row.due}, and the bank has {row.available}."</li>
      }
    </ul>
    <p>"To keep its length, it takes {locale.list(extras)}."</p>
  </div>
}

view WaitingPins(topics: [Crowding]) {
  if topics.is_empty() { return }

  waiting = topics.sum(it => it.pinned - it.places)

  <div class="notice waiting-pins" role="alert">
    <strong>
      "To keep the exam's shares, {waiting.with_noun("pinned question has", "pinned questions have")} to wait for a later paper."
    </strong>
    <ul>
      for it in topics {
        <li>
          "{it.topic} has {it.pinned} pinned, and {it.places.with_noun("place", "places")} on this paper."
        </li>
      }
    </ul>
  </div>
}
