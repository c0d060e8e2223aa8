import ../rules/option_set { OptionSet }
import ../rules/question { Question, letter }

// A question's options, showing the right ones and those that she chose.
pub view MarkedOptions(question: Question, chosen: OptionSet) {
  <ul class="options">
    for option, text in question.options key option {
      is_right = question.answer.has(option)
      <li class="option" class.chosen={chosen.has(option)} class.correct={is_right}>
        <span class="bubble">{letter(option)}</span>
        <span>{text}</span>
        if chosen.has(option) or is_right {
          <small>
            if not chosen.has(option) {
              "Right answer"
            } else if is_right {
              "Yours, right"
            } else {
              "Yours"
            }
          </small>
        }
      </li>
    }
  </ul>
}
