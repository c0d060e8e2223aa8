// The papers that she has sat, and the one that she's sitting. Every tab sees the same.
import browser
import json
import router
import storage
import ./rules/assemble { draw_questions }
import ./rules/knowledge { Knowledge }
import ./rules/marking { mark, marked_again }
import ./rules/pace { checkpoints, worst_slide }
import ./rules/paper { Paper }
import ./rules/sitting { Act, Sitting }
import ./rules/timer { Timer, advance, max_gap }
import ./store { Format }

live sittings = storage.records<Sitting>("sittings", on.outside_change: check_unsaved())

// The timer is saved every second. It's kept apart from the sitting so that one tab's tick can't
// overwrite another tab's answer. So its absences go into the log only when she next acts, or the
// paper ends.
live saved_timer = storage.slot<Timer?>("timer", none)

pub live is_loading = @sittings.is_loading
pub live has_unreadable = @sittings.is_unavailable or not @sittings.unreadable.is_empty()
pub live has_any = not @sittings.all.is_empty() or not @sittings.unreadable.is_empty()
pub live current: Sitting? = @sittings.all.filter((_, it) => it.ended is none).values().first()
pub live used = @saved_timer.value?.used else 0

// The paper that this page may save, and keep time for.
live in_hand: Sitting? = if catch_up.running { none } else { @current }

// Oldest first.
pub live finished =
  @sittings.all.values().filter(it => it.ended is not none).sorted_by(it => it.number)

live outcomes = @finished.flat_map(mark)
pub live knowledge = Knowledge(marked_again(@outcomes, store.bank))
pub live last_slide = if @finished.last() is some(last) { worst_slide(last) } else { none }

// A paper that can't be read keeps its number, so that no new one is saved over it.
live taken_numbers =
  @sittings.all.map((_, it) => it.number) + @sittings.unreadable.filter_map(key => key.to_int())

pub live next_number = (@taken_numbers.max() else 0) + 1

pub fn start(format: Format) {
  if @current is not none or catch_up.running { return }
  questions = draw_questions(store.bank, @knowledge, format.length, Random.below(1 << 30))
  limit = format.limit()
  made = Paper { questions, limit, checkpoints: checkpoints(@last_slide, format.length, limit) }
  begun = Sitting(@next_number, made, Clock.now())
  @sittings.set("{begun.number}", begun)
  _ = read_clock(begun.started)
  store.remember_format(format)
  router.push("#paper-{begun.number}")
}

pub fn record(position: Int, act: Act) {
  open = @in_hand else return
  timer = read_clock(open.started)
  @sittings.change("{open.number}", (edit it) => {
    for absence in timer.absences { it.record_absence(absence) }
    it.record(position, act, timer.used)
  })
}

// Returns false if a tick is refused because she has a full set.
pub fn pick(position: Int, option: Int) -> Bool {
  open = @in_hand else return true
  timer = read_clock(open.started)
  var is_allowed = true
  @sittings.change("{open.number}", (edit it) => {
    for absence in timer.absences { it.record_absence(absence) }
    is_allowed = it.pick(position, option, timer.used)
  })

  is_allowed
}

pub fn hand_in() {
  open = @in_hand else return
  timer = read_clock(open.started)
  @sittings.change("{open.number}", (edit it) => {
    for absence in timer.absences { it.record_absence(absence) }
    it.finish(timer.used)
  })

  // The pins come off now, and aren't worked out from her papers, so deleting one brings none back.
  answered = open.answered()
  if store.bank.pins.has_any(answered) { store.unpin(answered) }
  router.replace("#paper-{open.number}")
}

pub fn delete(number: Int) { @sittings.remove("{number}") }

// Those that can't be read go too.
pub fn delete_all() {
  for key in @sittings.all.keys() + @sittings.unreadable { @sittings.remove(key) }
}

task keep_time {
  restart on @in_hand?.number

  while @in_hand is some(open) {
    time = read_clock(open.started).used
    if time >= open.paper.limit { return hand_in() }
    ticked = Clock.now()
    await sleep(Duration.from_ms(1000 - time % 1000))

    // A browser may stop a tab without telling it.
    if (Clock.now() - ticked).ms() > max_gap { catch_up() }
  }
}

// An absence begins as the page closes, which may be most of a second after its last tick.
task read_clock_on_leaving {
  loop {
    await Window.wait_for(["pagehide"])
    if @in_hand is some(open) { _ = read_clock(open.started) }
  }
}

fn read_clock(started: Moment) -> Timer {
  now = Clock.now()
  @saved_timer.change((edit saved) => {
    advanced = advance(saved, started, now)
    saved = advanced
    advanced
  })
}

task catch_up_on_waking {
  window.on_pageshow(event => if event.persisted { catch_up() })
  document.on("resume", _ => catch_up())
}

// A paper that this page couldn't save hides what another tab saves in its place.
fn check_unsaved() {
  if @sittings.has_failed { catch_up() }
}

// A page that was in the back/forward cache, or frozen, runs for a moment before `sittings` hears
// what other tabs did meanwhile. It mustn't save a paper, or the timer, until then.
action catch_up() {
  restart if running

  loop {
    files = await Storage.files("sittings/") else return
    saved = await saved_copy_of_current(files)
    if not @sittings.is_saved {
      // This page's copy won't give way by itself, and is the newer unless the paper has ended.
      if saved is some(paper) and paper.ended is not none { @sittings.set("{paper.number}", paper) }
      return
    }

    known = (@sittings.all.keys() + @sittings.unreadable).map(key => "sittings/{key}")
    if saved == @current and known.sorted() == files.map(it => it.0).sorted() { return }
    await sleep(50ms)
  }
}

fn saved_copy_of_current(files: [(Text, File)]) -> Sitting? {
  key = "sittings/{try @current?.number}"
  (_, file) = try files.first_where(it => it.0 == key)
  json.try_decode<Sitting>(try await Files.read_text(file))
}
