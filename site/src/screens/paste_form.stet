// The box that questions are pasted into, which says what it has understood as she types.
import icons { Icon }
import locale
import uploads
import extra/code_view
import widgets/toasts
import ../paste/paste { read_paste }
import ../paste/reading { Reading }
import ../store

const max_problems_shown = 8

const unsaved_warning = "These questions couldn't be saved, and will be gone after a reload."

const too_large_warning = "These questions couldn't be saved, so none was added. "
  + "A browser has room for about 5 MB of them."

const example = """
  # Networking (35%)

  Which port does HTTPS use?
  A) 80
  *B) 443
  Why: Port 80 is for plain HTTP.

  # Security (65%)

  Which of these is a hash?
  A) SHA-256
  B) AES
  Answer: A

  Which are ciphers? (Choose two.)
  A) AES
  B) MD5
  C) RSA
  Answer: A, C
  """

// It's kept here so that it's still there after a look at another screen.
var pasted = ""

action open_file(file: File) {
  queue if running

  text =
    await Files.read_text(file) else return toasts.show("That file isn't plain text.", kind: :error)
  @pasted = if @pasted.is_blank() { text } else { "{@pasted}\n\n{text}" }
}

fn marks_in(text: Str, found: Reading) -> List<code_view.Mark> {
  lines = text.lines()
  found.problems.filter_map(problem => lines.get(problem.line - 1)
    .map(line => code_view.Mark { line: problem.line, start: 0, end: line.size }))
}

// Returns whether the questions were saved.
pub fn add_or_warn(found: Reading) -> Bool {
  match store.add_to_bank(found) {
    :saved => return true
    :unsaved => toasts.show(unsaved_warning, kind: :error)
    :too_large => toasts.show(too_large_warning, kind: :error)
  }

  false
}

pub view PasteForm() {
  live found = read_paste(@pasted, store.bank)

  fn add() {
    // `found` follows the bank, so reading it afterward would read the whole paste again.
    (adding, before) = (@found, store.bank.questions.size)
    if not add_or_warn(adding) { return }

    added = store.bank.questions.size - before
    repeats = adding.distinct().size - added
    updated = if repeats > 0 { " Updated {repeats} that the bank already had." } else { "" }
    toasts.show("Added {added.with_noun("question", "questions")}.{updated}", kind: :success)

    // Text that has problems stays, so that she can mend it and add it again.
    if adding.problems.is_empty() { @pasted = "" }
  }

  <div class="paste">
    <uploads.DropZone class="stack" on.files={for file in value { open_file(file) }}>
      <code_view.CodeField
        aria-label="Questions to add"
        placeholder="Paste your questions here"
        value={edit @pasted}
        marks={marks_in(@pasted, @found)}
      />
      <Preview found={@found}/>
      <div class="row">
        <button class="primary" disabled={@found.questions.is_empty()} on.click={add()}>
          "Add to the bank"
        </button>
        <uploads.FileButton
          class="ghost"
          accept=".txt,.md,.csv,.tsv"
          on.files={for file in value { open_file(file) }}
        >
          <Icon name={icons.file_up}/>"Open a file"
        </uploads.FileButton>
      </div>
    </uploads.DropZone>
    <aside>
      <h3>"Write them like this"</h3>
      <pre>{example}</pre>
      <p class="muted">
        "A heading gives the topic and its share of the exam. Numbers and explanations are optional. "
        "If several options are right, star each or give all their letters."
      </p>
      <p class="muted">
        "Or paste a spreadsheet whose columns are Topic, Question, A, B, C, D, Answer and Explanation."
      </p>
    </aside>
  </div>
}

view Preview(found: Reading) {
  live questions = found.distinct()
  live disputed = found.disputed()

  if not @questions.is_empty() {
    topics = @questions
      .group_by(question => store.bank.topic_for(question))
      .map((topic, group) => "{topic} {group.size}")
    <p class="found" role="status">
      "Found {@questions.size.with_noun("question", "questions")}: {topics.join(", ")}"
    </p>
  }
  if not @disputed.is_empty() {
    <div class="notice" role="alert">
      <strong>
        "{@disputed.size.with_noun("question is", "questions are")} repeated with different answers"
      </strong>
      <ul class="disputes">
        for question in @disputed {
          <li>
            <q>{question.prompt}</q>
            " Its copies disagree, and the later is kept. Its answer is "
            <q>{locale.list(question.texts_of(question.answer))}</q>"."
          </li>
        }
      </ul>
    </div>
  }
  if not found.problems.is_empty() {
    <div class="notice">
      <strong>"{found.problems.size} will be left out"</strong>
      <ul class="problems">
        for problem in found.problems.first_items(max_problems_shown) {
          <li>"Line {problem.line}: " <q>{problem.excerpt}</q> " {problem.fault.advice}"</li>
        }
      </ul>
      if found.problems.size > max_problems_shown { <p>"The others are marked in the text."</p> }
    </div>
  }
}
