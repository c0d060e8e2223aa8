// Where she fell behind, and how she did against the paper's checkpoints.
import locale
import ../room/checkpoint_list { CheckpointList }
import ../rules/marking { Outcome }
import ../rules/pace { worst_slide }
import ../rules/sitting { Sitting }
import ../wording { clock }

pub view PaceNotes(sitting: Sitting, outcomes: [Outcome]) {
  live even_share = sitting.paper.time_for(1)
  live wasted = outcomes.filter(it => it.verdict() != :right).sum(it => it.spent)
  live slowest = outcomes.filter(it => it.spent > @even_share).sorted_by(it => -it.spent)

  <section class="panel pace">
    <h2>"Pace"</h2>
    <p>
      "An even pace was {clock(@even_share)} a question. "
      if worst_slide(sitting) is some(slide) {
        "You were furthest behind it after {slide.worst.passed.with_noun("question", "questions")}, by {clock(slide.worst.lag)}."
      } else {
        "You were never a whole question behind it."
      }
    </p>
    if not @slowest.is_empty() {
      names = @slowest.first_items(3).map(it => "question {it.position + 1} ({clock(it.spent)})")
      <p>"You spent longest on {locale.list(names)}."</p>
    }
    if @wasted >= 1000 {
      <p>"In all, {clock(@wasted)} went to questions that earned no mark."</p>
    }
    if not sitting.paper.checkpoints.is_empty() {
      <h3 class="eyebrow">"This paper's checkpoints"</h3>
      <CheckpointList sitting={sitting} used={sitting.length()}/>
    }
  </section>
}
