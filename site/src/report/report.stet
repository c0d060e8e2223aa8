// The report on a paper that's over.
import icons { Icon }
import ../papers
import ../rules/marking { mark }
import ../rules/sitting { Sitting }
import ../wording { clock }
import ./replay { Replay }
import ./review { Review }
import ./summary { Summary }
import ./topic_table { TopicTable }
import ./changes { Changes }
import ./pace_notes { PaceNotes }

pub view SavedReport(number: Int) {
  if papers.finished.first_where(it => it.number == number) is some(found) {
    <Report title="Paper {number}" sitting={found}/>
  } else {
    <p class="empty">"This browser has no paper {number}."</p>
  }
}

pub view Report(title: Str, sitting: Sitting) {
  var moment = sitting.length()
  live outcomes = mark(sitting)
  live away = sitting.time_away()

  <title>"{title} · Mock Exam"</title>
  <header>
    <hgroup>
      <h1>"{title}, marked"</h1>
      <p>
        if sitting.ran_out() {
          "The time ran out at {clock(sitting.paper.limit)}."
        } else {
          "Handed in after {clock(sitting.length())} of {clock(sitting.paper.limit)}."
        }
      </p>
      if @away > 0 {
        <p class="time-away">"Time away: {clock(@away)}, with the page closed or asleep."</p>
      }
    </hgroup>
    <a class="button primary" href="#next">
      "Plan your next paper"<Icon name={icons.arrow_right}/>
    </a>
  </header>
  <Summary outcomes={@outcomes}/>
  <Replay sitting={sitting} outcomes={@outcomes} moment={edit @moment}/>
  <div class="pair">
    <Changes
      outcomes={@outcomes}
      on.show={
        @moment = value
        Window.scroll_to("replay")
      }
    />
    <PaceNotes sitting={sitting} outcomes={@outcomes}/>
  </div>
  <TopicTable outcomes={@outcomes}/>
  <Review outcomes={@outcomes} sheet={sitting.sheet()}/>
}
