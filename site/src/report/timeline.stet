// Draws a sitting, with time running across and a row for each question.
import ../rules/marking { Outcome }
import ../rules/paper { Paper }
import ../rules/sitting { Sitting }
import ../rules/timer { Millis }
import ../wording { clock }
import ./summary { VerdictKey }

// A longer paper's rows are too thin for each to have a label.
const max_labeled_rows = 25

fn seconds(time: Millis) -> F64 { F64(time) / 1000.0 }

// The chart ends where the sitting did, so a paper that's handed in early still fills it.
fn span(sitting: Sitting) -> Millis { max(sitting.length(), 1000) }

fn percent_across(sitting: Sitting, time: Millis) -> F64 { 100.0 * F64(time) / F64(span(sitting)) }

fn percent_down(paper: Paper, position: Int) -> F64 {
  100.0 * (F64(position) + 0.5) / F64(paper.questions.size)
}

// At most seven round times, from 0 up to the limit.
fn ticks(limit: Millis) -> List<Millis> {
  steps = [1, 5, 15, 30, 60, 120, 300, 600, 900, 1800, 3600, 7200].map(second => second * 1000)
  step = steps.first_where(it => it * 6 >= limit) else 10_800_000
  List.filled_by(limit / step + 1, i => i * step)
}

// What comes after `moment` is veiled.
pub view Timeline(sitting: Sitting, outcomes: [Outcome], moment: Millis, on.seek: Millis) {
  live length = outcomes.size
  live label_step = if @length <= max_labeled_rows { 1 } else { 5 * @length.ceil_div(75) }

  <div class="timeline" style.height="{(@length * 26).clamp(78, 460)}px">
    <div
      class="plot"
      role="presentation"
      on.click={on.seek(
        (event.x / event.width * F64(span(sitting))).to_int_clamped(0, sitting.length())
      )}
    >
      <Bars sitting={sitting} outcomes={outcomes}/>
      <Absences sitting={sitting}/>
      for outcome in outcomes {
        top = percent_down(sitting.paper, outcome.position)
        if (outcome.position + 1) % @label_step == 0 {
          <span class="row-name" style.top="{top}%">"Q{outcome.position + 1}"</span>
        }
        if @label_step == 1 and outcome.is_reached {
          <span class="row-time" style.top="{top}%">{clock(outcome.spent)}</span>
        }
        for i, change in outcome.changes() key i {
          <span
            class="change"
            style.top="{top}%"
            style.left="{percent_across(sitting, change.at)}%"
          >
            if change.marks > 0 { "+" } else if change.marks < 0 { "−" } else { "=" }
          </span>
        }
      }
      for tick in ticks(span(sitting)) {
        <span class="tick" style.left="{percent_across(sitting, tick)}%">{clock(tick)}</span>
      }
      <div class="veil" style.left="{percent_across(sitting, moment)}%"></div>
    </div>
  </div>
}

// Its units are seconds across and questions down.
view Bars(sitting: Sitting, outcomes: [Outcome]) {
  live width = seconds(span(sitting))

  <svg
    viewBox="0 0 {@width} {outcomes.size}"
    preserveAspectRatio="none"
    role="img"
    aria-label="The time spent on each question"
  >
    for outcome in outcomes {
      <rect
        class="lane"
        class.unreached={not outcome.is_reached}
        y={F64(outcome.position) + 0.125}
        width={@width}
        height="0.75"
      />
    }
    for i, visit in sitting.visits() key i {
      if visit.is_away { continue }
      <rect
        class="visit is-{outcomes[visit.position].verdict().name}"
        x={seconds(visit.from)}
        y={F64(visit.position) + 0.125}
        width={seconds(visit.to - visit.from)}
        height="0.75"
      />
    }
    <line class="even-pace" x1="0" y1="0" x2={seconds(sitting.paper.limit)} y2={outcomes.size}/>
  </svg>
}

// Time away is no question's, so each stretch is a band across all the rows.
view Absences(sitting: Sitting) {
  for i, visit in sitting.visits().filter(it => it.is_away) key i {
    <div
      class="away"
      style.left="{percent_across(sitting, visit.from)}%"
      style.width="{percent_across(sitting, visit.to - visit.from)}%"
    >
      <span>"Away"</span>
    </div>
  }
}

pub view TimelineKey(sitting: Sitting) {
  <ul class="legend">
    <VerdictKey/>
    if sitting.time_away() > 0 { <li><span class="swatch away"></span>"Away"</li> }
    <li><span class="dashes"></span>"Even pace, without skipping"</li>
    <li><span class="change">"±"</span>"Changed answer"</li>
  </ul>
}
