// The first screen, while the bank is empty.
import ../report/timeline { Timeline, TimelineKey }
import ../rules/marking { mark }
import ../sample/sample
import ../store { Format }
import ./paste_form { add_or_warn }

fn load_sample() {
  store.remember_format(Format { length: 12, minutes: 4 })
  _ = add_or_warn(sample.questions())
}

pub view Welcome() {
  live example = sample.example_sitting()

  <title>"Mock Exam With Pacing"</title>
  <div class="hero">
    <div class="stack">
      <h1>"Not every lost mark is something you didn't know."</h1>
      <p class="lead">
        "Sit a timed paper from your own questions. See which marks went to not knowing, "
        "which to rushing and which to second-guessing. Then get a paper that works on them."
      </p>
      <div class="row">
        <a class="button primary" href="#bank">"Paste your questions"</a>
        <button on.click={load_sample()}>"Try a 4-minute sample"</button>
      </div>
      <small class="muted">"There's no account, and nothing leaves this browser."</small>
    </div>
    <section class="panel">
      <header>
        <h2>"Where one paper's minutes went"</h2>
        <a href="#example">"See its report"</a>
      </header>
      <Timeline sitting={@example} outcomes={mark(@example)} moment={@example.length()}/>
      <TimelineKey sitting={@example}/>
    </section>
  </div>
  <ol class="steps">
    <Step number={1} title="Paste">
      "Bring multiple-choice questions, their topics and the exam's share for each topic."
    </Step>
    <Step number={2} title="Sit">
      "Flag, skip and go back as you like. The clock doesn't stop, even for a reload."
    </Step>
    <Step number={3} title="Replay">
      "Watch where the time went, and which changed answers gained or lost marks."
    </Step>
    <Step number={4} title="Go again">
      "The next paper favors your weak spots, with checkpoints where you fell behind."
    </Step>
  </ol>
}

view Step(number: Int, title: Str, children: view()) {
  <li>
    <h2><span class="bubble">"{number}"</span>{title}</h2>
    <p class="muted">children()</p>
  </li>
}
