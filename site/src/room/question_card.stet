// The question that she's on, with its options and the ways to move on.
import icons { Icon }
import widgets/shortcuts { KeyCaps }
import ../papers { record }
import ../rules/paper { Paper }
import ../rules/question { letter }
import ../rules/sitting { Standing }

pub view QuestionCard(
  paper: Paper,
  position: Int,
  standing: Standing,
  was_refused: Bool,
  on.pick: Int,
  on.finish,
) {
  live is_last = position == paper.questions.size - 1
  live shown = paper.questions[position]
  live has_boxes = @shown.has_tick_boxes()
  live ticks = standing.ticks()

  <section class="panel">
    <header>
      <p class="eyebrow">"Question {position + 1} of {paper.questions.size}"</p>
      <button
        class="flag"
        aria-pressed={standing.is_flagged}
        on.click={record(position, standing.flag_toggle())}
      >
        <Icon name={icons.flag}/>"Flag"
      </button>
    </header>
    <h2 class="prompt" aria-live="polite">{@shown.prompt}</h2>
    if @has_boxes {
      <p class="ticks" role="status">
        <strong>"Choose {@shown.asks_for()}. You've ticked {@ticks.count()}."</strong>
        if was_refused { " " <span class="refusal">"Untick one first."</span> }
      </p>
    }
    <div class="options" key={position} role="group" aria-label="Options">
      for option, text in @shown.options key option {
        <button
          class="plain option"
          class.chosen={@ticks.has(option)}
          role={if @has_boxes { "checkbox" }}
          aria-checked={if @has_boxes { @ticks.has(option) }}
          aria-pressed={if not @has_boxes { @ticks.has(option) }}
          on.click={on.pick(option)}
        >
          if @has_boxes { <span class="tick-box"><Icon name={icons.check}/></span> }
          <span class="bubble">{letter(option)}</span>
          " "
          <span>{text}</span>
        </button>
      }
    </div>
    <div class="row">
      <button disabled={position == 0} on.click={record(position - 1, :open)}>
        <Icon name={icons.arrow_left}/>"Back"
      </button>
      <button class="ghost" disabled={@ticks.count() == 0} on.click={record(position, :clear)}>
        "Clear"
      </button>
      <button
        class="end"
        class.primary={standing.choice is not none}
        on.click={if @is_last { on.finish() } else { record(position + 1, :open) }}
      >
        if @is_last { "Finish" } else if standing.choice is none { "Skip" } else { "Next" }
        <Icon name={icons.arrow_right}/>
      </button>
    </div>
    <ul class="legend">
      <li>
        <KeyCaps keys="a"/>
        "to"
        <KeyCaps keys={letter(@shown.options.size - 1).lower_ascii()}/>
        if @has_boxes { "Tick or untick" } else { "Answer" }
      </li>
      <li><KeyCaps keys="left"/><KeyCaps keys="right"/>"Move"</li>
      <li><KeyCaps keys="m"/>"Flag"</li>
    </ul>
  </section>
}
