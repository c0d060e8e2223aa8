import icons { Icon }
import router
import site
import widgets/dialog
import widgets/toasts
import ./address { screen_at }
import ./papers
import ./report/report { Report, SavedReport }
import ./room/exam_room { ExamRoom }
import ./rules/bank { Bank }
import ./sample/sample
import ./screens/bank_screen { BankScreen }
import ./screens/next_paper { NextPaper }
import ./screens/progress { Progress }
import ./screens/welcome { Welcome }
import ./store

const config = site.Config { base: "./" }

// Nothing of hers is deleted until she has said so.
claim before papers.delete(_) { dialog.confirm returned true }
claim before papers.delete_all() { dialog.confirm returned true }
claim before store.remove_questions(_) { dialog.confirm returned true }
claim before Bank.remove { dialog.confirm returned true }
claim before store.empty_bank() { dialog.confirm returned true }

live screen = screen_at(router.fragment())

view Page() {
  // While a paper is under way it's all that shows, so that no report can give its answers away.
  if papers.current is some(sitting) {
    <ExamRoom key={sitting.number} sitting={sitting}/>
  } else if not papers.is_loading {
    <Desk/>
  }
  <dialog.ConfirmDialog/>
  <toasts.ToastList/>
}

view Desk() {
  // Each screen opens at its top, as it would if it were a page of its own.
  task open_at_top {
    restart on @screen

    Window.scroll_to("desk")
  }

  <div class="shell" id="desk">
    <header>
      <a class="brand" href="#next"><Icon name={icons.timer}/>"Mock Exam"</a>
      <nav>
        <a href="#next" aria-current={if @screen is :next_paper { "page" }}>
          <Icon name={icons.pencil_line}/>"Next paper"
        </a>
        <a href="#progress" aria-current={if @screen is :progress | :report(_) { "page" }}>
          <Icon name={icons.chart_no_axes_gantt}/>"Progress"
        </a>
        <a href="#bank" aria-current={if @screen is :bank { "page" }}>
          <Icon name={icons.library}/>"Question bank"
        </a>
      </nav>
    </header>
    <main class="flow">
      if store.is_unreadable or papers.has_unreadable {
        <p class="notice" role="alert">
          "Some of what this browser saved couldn't be read, and isn't shown."
        </p>
      }
      match @screen {
        :next_paper if store.bank.questions.is_empty() => <Welcome/>
        :next_paper => <NextPaper/>
        :progress => <Progress/>
        :bank => <BankScreen/>
        :report(number) => <SavedReport key={number} number={number}/>
        :example => <Report title="An example paper" sitting={sample.example_sitting()}/>
      }
    </main>
  </div>
}
