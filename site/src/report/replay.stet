// Plays a sitting back, showing what was on her screen at each moment.
import icons { Icon }
import ../rules/marking { Outcome }
import ../rules/sitting { Act, Sitting }
import ../rules/timer { Millis }
import ../wording { clock }
import ./marked_options { MarkedOptions }
import ./timeline { Timeline, TimelineKey }

// Playback moves every 40 ms, and gives the average visit a second and a half. It never takes
// much over a minute.
const frame = 40ms
const frames_per_visit = 38
const max_frames = 1500

pub view Replay(sitting: Sitting, outcomes: [Outcome], edit moment: Millis) {
  var is_playing = false

  task play {
    run while @is_playing

    step = max(1, sitting.length() / min(sitting.visits().size * frames_per_visit, max_frames))
    if @moment >= sitting.length() { @moment = 0 }
    while @moment < sitting.length() {
      await sleep(frame)
      @moment = min(@moment + step, sitting.length())
    }

    @is_playing = false
  }

  fn seek(time: Millis) {
    @is_playing = false
    @moment = min(time, sitting.length())
  }

  <section class="panel" id="replay">
    <header>
      <h2>"Where the minutes went"</h2>
      <button on.click={@is_playing = not @is_playing}>
        if @is_playing {
          <Icon name={icons.pause}/>"Pause"
        } else {
          <Icon name={icons.play}/>"Replay"
        }
      </button>
    </header>
    <div class="replay">
      <div class="chart">
        <Timeline sitting={sitting} outcomes={outcomes} moment={@moment} on.seek={seek(value)}/>
        <input
          type="range"
          aria-label="Time in the replay"
          aria-valuetext={clock(@moment)}
          min="0"
          max={sitting.length().ceil_div(1000)}
          value={@moment.ceil_div(1000)}
          on.input={seek(value * 1000)}
        />
      </div>
      <Snapshot sitting={sitting} moment={@moment}/>
    </div>
    <TimelineKey sitting={sitting}/>
  </section>
}

view Snapshot(sitting: Sitting, moment: Millis) {
  live latest = sitting.log.last_where(event => event.at <= moment)
  live position = @latest?.position else 0
  live standing = sitting.sheet_at(moment)[@position]
  live question = sitting.paper.questions[@position]

  <div class="snapshot">
    if @latest?.act == Act.away {
      <p class="eyebrow">"At {clock(moment)} · Away"</p>
      <p>"The page was closed or asleep. The clock ran on, but this time went to no question."</p>
    } else {
      <p class="eyebrow">
        "At {clock(moment)} · Question {@position + 1}" if @standing.is_flagged { " · Flagged" }
      </p>
      <p class="prompt">{@question.prompt}</p>
      <MarkedOptions question={@question} chosen={@standing.ticks()}/>
    }
  </div>
}
