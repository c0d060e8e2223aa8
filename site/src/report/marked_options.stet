import ../rules/option_set { OptionSet }
import ../rules/question { Question, letter }

table note_on(is_chosen: Bool, is_right: Bool, has_tick_boxes: Bool) -> Str? {
  true  | true  | _     => "Yours, right"
  true  | false | false => "Yours"
  true  | false | true  => "Yours, wrong"
  false | true  | false => "Right answer"
  false | true  | true  => "Right, missed"
  false | false | _     => none
}

// A question's options, showing the right ones and those that she chose.
pub view MarkedOptions(question: Question, chosen: OptionSet) {
  <ul class="options">
    for option, text in question.options key option {
      is_right = question.answer.has(option)
      <li class="option" class.chosen={chosen.has(option)} class.correct={is_right}>
        <span class="bubble">{letter(option)}</span>
        <span>{text}</span>
        if note_on(chosen.has(option), is_right, question.has_tick_boxes()) is some(note) {
          <small>{note}</small>
        }
      </li>
    }
  </ul>
}
