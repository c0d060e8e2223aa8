// The screen for adding questions, setting the shares and looking through the bank.
import fields
import icons { Icon }
import locale
import extra/data_table { DataTable, column }
import widgets/dialog
import ../papers
import ../store
import ./paste_form { PasteForm }
import ./shares_form { SharesForm }

action ask_to_start_over() {
  skip if running

  detail = "This erases every question, share and paper in this browser."
  if await dialog.confirm(
    "Start over?",
    detail: detail,
    accept: "Erase everything",
    is_destructive: true,
  ) {
    papers.delete_all()
    store.empty_bank()
  }
}

pub view BankScreen() {
  <title>"Question bank · Mock Exam"</title>
  <header>
    <hgroup>
      <h1>"Question bank"</h1>
      <p>
        "{store.bank.questions.size.with_noun("question", "questions")} in {store.bank.shares.size.with_noun("topic", "topics")}, kept in this browser."
      </p>
    </hgroup>
    if not store.bank.shares.is_empty() or store.is_unreadable or papers.has_any {
      <div class="row">
        <button class="ghost" on.click={ask_to_start_over()}>"Start over"</button>
        <a class="button" href="#next">"Plan a paper"<Icon name={icons.arrow_right}/></a>
      </div>
    }
  </header>
  <section class="panel"><h2>"Add questions"</h2><PasteForm/></section>
  if not store.bank.shares.is_empty() { <SharesForm/> }
  if not store.bank.questions.is_empty() {
    <section class="panel"><h2>"In the bank"</h2><QuestionTable/></section>
  }
}

pub data QuestionRow { id: Text, prompt: Text, answer: Text, topic: Text }
pub QuestionRow is fields.Fields

view QuestionTable() {
  live rows = store.bank.questions.map((id, question) => QuestionRow {
    id,
    prompt: question.prompt,
    answer: locale.list(question.texts_of(question.answer)),
    topic: question.topic,
  })

  live columns = [
    column("prompt", "Question", cell_class: "wrap"),
    column("answer", "Right answer", hidden: true, cell_class: "answer", searchable: false),
    column("topic", "Topic", filter: true),
  ]
  live table = data_table.table(@rows, row => row.id, @columns, selectable: true)
  live shows_answers = @table.visible_columns.any(it => it.field == "answer")

  action remove_selected() {
    skip if running

    ids = copy @table.selected
    title = "Remove {ids.size.with_noun("question", "questions")}?"
    if await dialog.confirm(
      title,
      detail: "Your reports stay as they are.",
      accept: "Remove",
      is_destructive: true,
    ) {
      @table.clear_selection()
      store.remove_questions(ids)
    }
  }

  <DataTable table={@table} label="Questions" class="questions">
    view buttons() {
      <label>
        <input
          type="checkbox"
          checked={@shows_answers}
          on.change={@table.show_column("answer", checked)}
        />
        "Show answers"
      </label>
      <button disabled={@table.selected.is_empty()} on.click={remove_selected()}>
        "Remove selected"
      </button>
    }
  </DataTable>
}
