// The screen that shows how the next paper will be made up, before she starts it.
import ../papers
import ../rules/pace { checkpoints }
import ../rules/paper { Checkpoint }
import ../rules/plan { Allotment, Refusal, allot }
import ../store { Format, Length, Minutes }
import ../wording { clock, goal_of, reason_for }
import ./plan_table { PlanTable }

type Preview = incomplete | refused(Refusal) | ready(List<Allotment>, List<Checkpoint>)

fn preview_of(format: Format) -> Preview {
  rows = allot(store.bank, papers.knowledge, format.length) catch refusal {
    return :refused(refusal)
  }

  :ready(rows, checkpoints(papers.last_slide, format.length, format.limit()))
}

pub view NextPaper() {
  var length: Length? = store.format.length
  var minutes: Minutes? = store.format.minutes
  live format = if @length is some(length) and @minutes is some(minutes) {
    some(Format { length, minutes })
  } else {
    none
  }

  live preview = @format.map(it => preview_of(it)) else :incomplete

  <title>"Next paper · Mock Exam"</title>
  <header>
    <hgroup>
      <h1>"Paper {papers.next_number}"</h1>
      <p>
        if not store.bank.pins.is_empty() {
          "It keeps the exam's shares, and fills each topic with your pins first, then your weak spots."
        } else if papers.finished.is_empty() {
          "Your first paper follows the exam's shares. The next ones will favor your weak spots too."
        } else {
          "It keeps the exam's shares, and fills each topic with your weak spots first."
        }
      </p>
    </hgroup>
  </header>
  <div class="plan">
    <section class="panel">
      <h2>"Length and time"</h2>
      <div class="format">
        <label>"Questions" <input inputmode="numeric" value={edit @length}/></label>
        <label>"Minutes" <input inputmode="numeric" value={edit @minutes}/></label>
      </div>
      if @format is some(format) {
        <p>"That's {clock(format.limit() / format.length)} for each question."</p>
      }
      <button
        class="primary start"
        disabled={@preview is not :ready(_, _)}
        on.click={if @format is some(format) { papers.start(format) }}
      >
        "Start the clock"
      </button>
      <p class="muted">"There's no pause. The clock runs on if you reload or close the page."</p>
    </section>
    <div class="stack">
      match @preview {
        :incomplete => <p class="notice">
          "Give the questions and the minutes as whole numbers from 1 to 999."
        </p>
        :refused(refusal) => <Refused refusal={refusal} length={edit @length}/>
        :ready(rows, points) => {
          <PlanTable allotments={rows}/>
          <Checkpoints points={points}/>
        }
      }
    </div>
  </div>
}

view Refused(refusal: Refusal, edit length: Length?) {
  <div class="notice" role="alert">
    match refusal {
      :no_shares => {
        <p>"No topic has a share of the exam yet."</p>
        <a class="button" href="#bank">"Set the shares"</a>
      }
      :too_few(usable) => {
        <strong>"The bank is too small for this paper."</strong>
        <p>
          "It has {usable.with_noun("question", "questions")} on the exam's topics, and none is ever repeated."
        </p>
        <div class="row">
          if usable > 0 {
            <button on.click={@length = Length.of(usable)}>"Shorten the paper to {usable}"</button>
          }
          <a href="#bank">"Add questions"</a>
        </div>
      }
    }
  </div>
}

view Checkpoints(points: [Checkpoint]) {
  if points.is_empty() { return }
  <section class="panel">
    <h2>"Pace checkpoints"</h2>
    <ol class="checkpoints">
      for point in points {
        <li>
          <strong>{goal_of(point)}</strong> " "
          <span class="muted">{reason_for(point.cause)}</span>
        </li>
      }
    </ol>
    <small class="muted">
      "A question is done once you leave it with an answer, or having given it an even share of the time."
    </small>
  </section>
}
