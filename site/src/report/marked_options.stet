import ../rules/question { Question, letter }

// A question's options, showing the right one and the one that she chose.
pub view MarkedOptions(question: Question, choice: Int?) {
  <ul class="options">
    for option, text in question.options key option {
      is_right = option == question.answer
      <li class="option" class.chosen={choice == option} class.correct={is_right}>
        <span class="bubble">{letter(option)}</span>
        <span>{text}</span>
        if choice == option or is_right {
          <small>
            if choice != option {
              "Right answer"
            } else if is_right {
              "Yours, right"
            } else {
              "Yours"
            }
          </small>
        }
      </li>
    }
  </ul>
}
