// The papers that she has sat, and the one that she's sitting. Every tab sees the same.
import browser
import json
import router
import storage
import ./rules/assemble { draw_questions }
import ./rules/knowledge { Knowledge }
import ./rules/marking { mark, marked_again }
import ./rules/pace { checkpoints, worst_slide }
import ./rules/paper { Paper }
import ./rules/sitting { Act, Sitting }
import ./rules/timer { Millis, Timer, advance, max_gap }
import ./store { Format }

part catching_up

const records_name = "sittings"

live sittings = storage.records<Sitting>(records_name, on.outside_change: check_unsaved())

// The timer is saved every second. It's kept apart from the sitting so that one tab's tick can't
// overwrite another tab's answer. So its absences go into the log only when she next acts, or the
// paper ends.
live saved_timer = storage.slot<Timer?>("timer", none)

pub live is_loading = @sittings.is_loading
pub live has_unreadable = @sittings.is_unavailable or not @sittings.unreadable.is_empty()
pub live has_any = not @sittings.all.is_empty() or not @sittings.unreadable.is_empty()
pub live current: Sitting? = @sittings.all.filter((_, it) => it.ended is none).values().first()
pub live used = @saved_timer.value?.used else 0

// Oldest first.
pub live finished =
  @sittings.all.values().filter(it => it.ended is not none).sorted_by(it => it.number)

live outcomes = @finished.flat_map(mark)
pub live knowledge = Knowledge(marked_again(@outcomes, store.bank))
pub live last_slide = if @finished.last() is some(last) { worst_slide(last) } else { none }

// A paper that can't be read keeps its number, so that no new one is saved over it.
live taken_numbers =
  @sittings.all.map((_, it) => it.number) + @sittings.unreadable.filter_map(key => key.to_int())

pub live next_number = (@taken_numbers.max() else 0) + 1

fn key_for(number: Int) -> Text { "{number}" }

fn save(sitting: Sitting) { @sittings.set(key_for(sitting.number), sitting) }

pub fn start(format: Format) {
  if @current is not none or @is_catching_up { return }
  questions = draw_questions(store.bank, @knowledge, format.length, Random.below(1 << 30))
  limit = format.limit()
  made = Paper { questions, limit, checkpoints: checkpoints(@last_slide, format.length, limit) }
  begun = Sitting(@next_number, made, Clock.now())
  save(begun)
  _ = read_clock()
  store.remember_format(format)
  router.push("#paper-{begun.number}")
}

pub fn record(position: Int, act: Act) {
  change_current((edit it, time) => it.record(position, act, time))
}

// Returns false if a tick is refused because she has a full set.
pub fn pick(position: Int, option: Int) -> Bool {
  var is_allowed = true
  change_current((edit it, time) => is_allowed = it.pick(position, option, time))
  is_allowed
}

pub fn hand_in() {
  open = @current else return
  if not change_current((edit it, time) => it.finish(time)) { return }

  // The pins come off now, and aren't worked out from her papers, so deleting one brings none back.
  answered = open.answered()
  if store.bank.pins.has_any(answered) { store.unpin(answered) }
  router.replace("#paper-{open.number}")
}

// All that she does to the paper under way goes through here, which logs any absences and then
// gives `change` the time used. Returns false if there's no paper that can be changed now.
fn change_current(change: fn(edit Sitting, Millis)) -> ignorable Bool {
  number = @current?.number else return false
  timer = read_clock() else return false
  @sittings.change(key_for(number), (edit it) => {
    for absence in timer.absences { it.record_absence(absence) }
    change(edit it, timer.used)
  })

  true
}

// Brings the saved timer up to date. Returns none if no paper is under way, or while the page is
// catching up, and then nothing may be saved.
fn read_clock() -> Timer? {
  if @is_catching_up { return none }
  (started, now) = (try @current?.started, Clock.now())
  @saved_timer.change((edit saved) => {
    advanced = advance(saved, started, now)
    saved = advanced
    advanced
  })
}

task keep_time {
  restart on @current?.number, @is_catching_up

  while @current?.paper.limit is some(limit) and read_clock() is some(timer) {
    if timer.used >= limit { return hand_in() }
    ticked = Clock.now()
    await sleep(Duration.from_ms(1000 - timer.used % 1000))

    // A browser may stop a tab without telling it.
    if (Clock.now() - ticked).ms() > max_gap { catch_up() }
  }
}

// An absence begins as the page closes, which may be most of a second after its last tick.
task read_clock_on_leaving {
  loop {
    await Window.wait_for(["pagehide"])
    _ = read_clock()
  }
}

pub fn delete(number: Int) { @sittings.remove(key_for(number)) }

// Those that can't be read go too.
pub fn delete_all() {
  for key in @sittings.all.keys() + @sittings.unreadable { @sittings.remove(key) }
}
