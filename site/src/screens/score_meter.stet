// A knowledge score, which is none until there's something to go on.
pub view ScoreMeter(score: Int?) {
  if score is some(percent) {
    <span class="score">
      <span class="track"><span style.width="{percent}%"></span></span>
      <span class="figure">"{percent}%"</span>
    </span>
  } else {
    <span class="muted">"No score"</span>
  }
}
