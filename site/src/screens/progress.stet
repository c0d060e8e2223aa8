// The screen that lists her papers, and what they show that she knows.
import icons { Icon }
import locale
import widgets/dialog
import ../papers
import ../report/summary { MarksBar, VerdictKey }
import ../rules/marking { mark, tally }
import ../rules/pace { pacing_score }
import ../rules/sitting { Sitting }
import ../store
import ./score_meter { ScoreMeter }

action ask_to_delete(number: Int) {
  skip if running

  detail = "It will no longer count toward your scores or your next paper."
  if await dialog.confirm(
    "Delete paper {number}?",
    detail: detail,
    accept: "Delete",
    is_destructive: true,
  ) {
    papers.delete(number)
  }
}

pub view Progress() {
  <title>"Progress · Mock Exam"</title>
  <header><h1>"Progress"</h1></header>
  if papers.finished.is_empty() {
    <section class="panel">
      <p>"Your papers will be listed here once you've sat one."</p>
      <a href="#example">"See an example report"</a>
    </section>
  } else {
    <section class="panel">
      <h2>"Your papers"</h2>
      <ol class="papers" tabindex="-1">
        for sitting in papers.finished.reversed() key sitting.number {
          <PaperRow sitting={sitting}/>
        }
      </ol>
      <ul class="legend"><VerdictKey/></ul>
    </section>
    <TopicScores/>
  }
}

view PaperRow(sitting: Sitting) {
  live outcomes = mark(sitting)

  <li>
    <div>
      <a href="#paper-{sitting.number}">"Paper {sitting.number}"</a>
      <small class="muted">{locale.date_time(sitting.started)}</small>
    </div>
    <MarksBar outcomes={@outcomes}/>
    <div class="result">
      <strong>"{tally(@outcomes, :right)} of {@outcomes.size}"</strong>
      <small class="muted">"Pacing {pacing_score(@outcomes)}%"</small>
    </div>
    <button
      class="ghost icon"
      aria-label="Delete paper {sitting.number}"
      on.click={ask_to_delete(sitting.number)}
    >
      <Icon name={icons.trash}/>
    </button>
  </li>
}

view TopicScores() {
  <section class="panel">
    <h2>"What you know"</h2>
    <ul class="topics">
      for topic in store.bank.examined_topics() {
        questions = store.bank.questions_in(topic)
        tried = questions.count(question => papers.knowledge.need(question) != :untried)
        <li>
          <strong>{topic}</strong>
          <ScoreMeter score={papers.knowledge.score(questions)}/>
          <small class="muted">"{tried} of {questions.size} tried"</small>
        </li>
      }
    </ul>
    <p class="muted">
      "Each question counts by your latest attempt. A right answer that you gave up earns half, "
      "a hurried answer counts a quarter as much, and a question you never reached doesn't count."
    </p>
  </section>
}
