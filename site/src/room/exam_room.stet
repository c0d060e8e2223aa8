// The screen on which she sits a paper.
import widgets/dialog
import widgets/shortcuts { Command }
import ../papers
import ../rules/paper { Paper }
import ../rules/question { letter, max_options }
import ../rules/sitting { Act, Sitting, Standing }
import ../wording { countdown }
import ./checkpoint_list { CheckpointList }
import ./question_card { QuestionCard }

const last_minute = 60_000

fn commands(position: Int, standing: Standing) -> List<Command<(Int, Act)>> {
  choices = List.filled_by(max_options, option => Command {
    id: (position, Act.choose(option)),
    label: "Choose {letter(option)}",
    keys: letter(option).lower_ascii(),
  })

  choices + [
    Command { id: (position - 1, Act.open), label: "Previous", keys: "left" },
    Command { id: (position + 1, Act.open), label: "Next", keys: "right" },
    Command { id: (position, standing.flag_toggle()), label: "Flag", keys: "m" },
  ]
}

action ask_to_hand_in(sheet: List<Standing>) {
  skip if running

  blank = sheet.count(standing => standing.ticks().count() == 0)
  parts = sheet.count(standing => standing.part is not none)
  flagged = sheet.count(standing => standing.is_flagged)
  part_answered = if parts > 0 { ", {parts} part answered" } else { "" }
  detail = "You have {blank} unanswered{part_answered} and {flagged} flagged."
  if await dialog.confirm(
    "Hand in this paper?",
    detail: detail,
    accept: "Hand it in",
    decline: "Keep going",
  ) {
    papers.hand_in()
  }
}

// While she's being asked, the time may run out, or another tab hand the paper in and start the
// next.
task withdraw_question {
  restart on papers.current?.started

  ask_to_hand_in.stop()
}

pub view ExamRoom(sitting: Sitting) {
  var listener = shortcuts.Listener()
  var was_refused = false
  live position = sitting.latest().position
  live sheet = sitting.sheet()
  live ticks = @sheet[@position].ticks()
  live left = sitting.paper.limit - papers.used

  // On a phone, the answer sheet and the buttons may be a screen below the question.
  task show_question {
    restart on @position

    Window.scroll_to("room")
  }

  task withdraw_hint {
    restart on @position, @ticks

    @was_refused = false
  }

  fn pick(option: Int) {
    if not papers.pick(@position, option) { @was_refused = true }
  }

  <div
    id="room"
    class="room"
    on.keydown={match @listener.press(event, commands(@position, @sheet[@position])) {
      // A key that's held down would tick and untick over and over.
      some((_, :choose(_)))
        if event.repeat and sitting.paper.questions[@position].has_tick_boxes() => {}
      some((_, :choose(option))) => pick(option)
      some((target, act)) => papers.record(target, act)
      none => {}
    }}
  >
    <title>"Paper {sitting.number} · Mock Exam"</title>
    <header>
      <h1>"Paper {sitting.number}"</h1>
      <p role="timer" aria-label="Time left" class.danger={@left <= last_minute}>
        {countdown(@left)}
      </p>
      <button on.click={ask_to_hand_in(@sheet)}>"Hand in"</button>
      <TimeBar paper={sitting.paper}/>
    </header>
    <main>
      <QuestionCard
        paper={sitting.paper}
        position={@position}
        standing={@sheet[@position]}
        was_refused={@was_refused}
        on.pick={pick(value)}
        on.finish={ask_to_hand_in(@sheet)}
      />
      <aside class="stack">
        if not sitting.paper.checkpoints.is_empty() {
          <section class="panel">
            <strong>"Pace checkpoints"</strong>
            <CheckpointList sitting={sitting} used={papers.used}/>
          </section>
        }
        <AnswerSheet sheet={@sheet} current={@position}/>
      </aside>
    </main>
  </div>
}

view TimeBar(paper: Paper) {
  <div class="time-bar">
    <span style.width="{100.0 * F64(papers.used) / F64(paper.limit)}%"></span>
    for point in paper.checkpoints {
      <span class="notch" style.left="{100.0 * F64(point.due) / F64(paper.limit)}%"></span>
    }
  </div>
}

view AnswerSheet(sheet: [Standing], current: Int) {
  <nav class="panel" aria-label="Answer sheet">
    <strong>
      "{sheet.count(standing => standing.choice is not none)} of {sheet.size} answered"
    </strong>
    <div class="sheet" class.long={sheet.size > 30}>
      for position, standing in sheet key position {
        <button
          class="plain bubble {state_of(standing)}"
          class.flagged={standing.is_flagged}
          aria-label="Question {position + 1}, {state_of(standing).replace("-", " ")}{if standing.is_flagged { ", flagged" } else { "" }}"
          aria-current={if position == current { "step" }}
          on.click={papers.record(position, :open)}
        >
          "{position + 1}"
        </button>
      }
    </div>
    <ul class="legend">
      <li><span class="bubble answered"></span>"Answered"</li>
      if sheet.any(standing => standing.part is not none) {
        <li><span class="bubble part-answered"></span>"Part answered"</li>
      }
      <li><span class="bubble skipped"></span>"Skipped"</li>
      <li><span class="bubble flagged"></span>"Flagged"</li>
    </ul>
  </nav>
}

fn state_of(standing: Standing) -> Literal {
  if standing.choice is not none {
    "answered"
  } else if standing.part is not none {
    "part-answered"
  } else if standing.is_opened {
    "skipped"
  } else {
    "unseen"
  }
}
