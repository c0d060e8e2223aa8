// One attempt at a paper. All that's kept is a log of what she did and when, from which the
// answers, the marks and the replay are worked out.
import json { Json }
import ./option_set { OptionSet }
import ./paper { Paper }
import ./question { max_options }
import ./timer { Absence, Millis, max_gap }

// From an `away` until the next event, the page was running in no tab. On a question that has tick
// boxes, each tick or untick is logged as the set that it leaves, or as a `clear` if it leaves
// none.
pub type Act =
  | open
  | choose(Int)
  | clear
  | flag
  | unflag
  | away
  | full_set(OptionSet)
  | part_set(OptionSet)

// `at` counts from the start of the paper, and `position` is the question's place in it.
pub data Event { at: Millis, position: Int, act: Act }

pub type Sitting {
  pub readonly number: Int,
  pub readonly paper: Paper,
  pub readonly started: Moment,
  pub readonly log: List<Event>,
  pub readonly ended: Millis? = none,
}
  claim @log.size >= 1
  // Nothing is ever done after the time is up.
  claim every event in @log { 0 <= event.at < @paper.limit and fits(@paper, event) }
  claim every i in 1..@log.size { @log[i - 1].at <= @log[i].at }
  claim if @ended is some(end) { @log[@log.size - 1].at <= end <= @paper.limit }

pub Sitting is Json { is_saved = true }

pub fn Sitting.new(number: Int, paper: Paper, started: Moment) -> Sitting {
  claim result.number == number and result.paper == paper and result.started == started
  claim result.log == [Event { at: 0, position: 0, act: :open }] and result.ended is none

  Sitting { number, paper, started, log: [Event { at: 0, position: 0, act: :open }] }
}

fn fits(paper: Paper, event: Event) -> Bool {
  claim result
    == (paper.questions.get(event.position) is some(asked)
      and (if event.act is :choose(option) {
        0 <= option < asked.options.size and asked.answer.count() == 1
      })
      and (if event.act is :full_set(ticks) | :part_set(ticks) {
        ticks.is_within(asked.options.size)
      })
      and (if event.act is :full_set(ticks) {
        ticks.count() == asked.answer.count() and ticks.count() >= 2
      })
      and (if event.act is :part_set(ticks) { 1 <= ticks.count() < asked.answer.count() }))

  question = paper.questions.get(event.position) else return false
  (options, wanted) = (question.options.size, question.asks_for())
  match event.act {
    :choose(option) => wanted == 1 and 0 <= option < options
    :full_set(ticks) => ticks.is_within(options) and wanted > 1 and ticks.count() == wanted
    :part_set(ticks) => ticks.is_within(options) and 0 < ticks.count() < wanted
    :open | :clear | :flag | :unflag | :away => true
  }
}

// Does nothing once the paper is over, or if there's no such question or option.
pub fn Sitting.record(edit self, position: Int, act: Act, used: Millis) {
  claim identical(self, Sitting { ..old self, log: @log })
  claim if old @ended is not none or used >= @paper.limit { identical(self, old self) }

  // Anything else that fits is added to the log, even if the clock has gone back.
  spec done = Event { at: max(used, old @latest().at), position, act }
  claim if old @ended is none and used < @paper.limit and fits(@paper, done) {
    @log == old @log + [done]
  } else {
    @log == old @log
  }

  event = Event { at: max(used, @latest().at), position, act }
  if @ended is none and used < @paper.limit and fits(@paper, event) { @log.push(event) }
}

// What a click on an option does, or its key. Returns false if a tick is refused because she has a
// full set.
pub fn Sitting.pick(edit self, position: Int, option: Int, used: Millis) -> Bool {
  spec before = last_ticks(old @log, position)
  claim identical(self, Sitting { ..old self, log: @log })
  claim if not result or old @ended is not none or used >= @paper.limit {
    identical(self, old self)
  }

  claim if @paper.questions.get(position) is some(asked) and 0 <= option < asked.options.size {
    result
        == (asked.answer.count() == 1
          or before.has(option)
          or before.count() < asked.answer.count())
      and if result and old @ended is none and used < @paper.limit {
        last_ticks(@log, position)
          == if asked.answer.count() == 1 { OptionSet.only(option) } else { before.toggled(option) }
      }
  }

  question = @paper.questions.get(position) else return true
  if not 0 <= option < question.options.size { return true }
  (ticks, wanted) = (@sheet()[position].ticks().toggled(option), question.asks_for())
  prove ticks == before.toggled(option) and ticks.is_within(question.options.size)
  prove ticks.count() > 0 or ticks == OptionSet()
  act: Act = match ticks.count() {
    _ if wanted == 1 => :choose(option)
    0 => :clear
    count if count < wanted => :part_set(ticks)
    count if count == wanted => :full_set(ticks)
    else => return false
  }

  @record(position, act, used)
  true
}

// The page was running at the last event, so only what comes after that can be time away. That
// leaves out an absence that's already here, and cuts short one from a timer that was lost.
pub fn Sitting.record_absence(edit self, absence: Absence) {
  spec last = old @latest()
  spec left = Event { at: max(absence.from, last.at), position: last.position, act: :away }
  spec back = Event { at: absence.to, position: last.position, act: :open }
  claim identical(self, Sitting { ..old self, log: @log })
  claim if @ended is none
      and last.act is not :away
      and left.at < @paper.limit
      and back.at - left.at > 5000 {
    if back.at < @paper.limit {
      @log == old @log + [left] + [back]
    } else {
      @log == old @log + [left]
    }
  } else {
    @log == old @log
  }

  // No question has had any more time when she comes back than when she left, or another answer.
  claim if @log.size > old @log.size {
    every question: Int {
      time_open(@log, question, back.at) == time_open(old @log, question, left.at)
        and last_answer(@log, question) == last_answer(old @log, question)
    }
  }

  (position, from) = (@latest().position, max(absence.from, @latest().at))
  if @latest().act is :away or absence.to - from <= max_gap { return }
  @record(position, :away, from)
  @record(position, :open, absence.to)
}

// A paper whose time ran out while the page was closed ends at its limit.
pub fn Sitting.finish(edit self, used: Millis) {
  claim identical(self, Sitting { ..old self, ended: @ended }) and @ended is not none
  claim if old @ended is not none { @ended == old @ended }

  // It ends when she hands it in, but never after the bell, or before the last thing that she did.
  claim if old @ended is none {
    if used >= @paper.limit { @ended == @paper.limit } else { @ended == max(used, @latest().at) }
  }

  if @ended is none { @ended = min(max(used, @latest().at), @paper.limit) }
}

pub fn Sitting.latest(self) -> Event {
  claim @log.last() == result

  @log[@log.size - 1]
}

pub fn Sitting.length(self) -> Millis {
  claim if @ended is some(end) { result == end } else { result == @latest().at }
  claim every event in @log { event.at <= result <= @paper.limit }

  @ended else @latest().at
}

pub fn Sitting.ran_out(self) -> Bool { @ended == @paper.limit }

// The answer that she last chose for a question, unless she has cleared or broken it since.
pub spec fn last_answer(log: [Event], position: Int) -> OptionSet? {
  last = log.last() else return none
  if last.position == position and last.act is :choose(option) and 0 <= option < max_options {
    return OptionSet.only(option)
  }

  if last.position == position and last.act is :full_set(ticks) { return ticks }
  if last.position == position and last.act is :clear | :part_set(_) { return none }
  last_answer(log[..log.size - 1], position)
}

// The options that she has ticked, whether or not they're enough for an answer.
pub spec fn last_ticks(log: [Event], position: Int) -> OptionSet {
  last = log.last() else return OptionSet()
  if last.position == position and last.act is :part_set(ticks) { return ticks }
  if last.position == position and last.act is :choose(_) | :full_set(_) | :clear {
    return last_answer(log, position) else OptionSet()
  }

  last_ticks(log[..log.size - 1], position)
}

// How long a question has been on her screen by `until`. It's there from each event of its own to
// the next event, unless she was away.
pub spec fn time_open(log: [Event], position: Int, until: Millis) -> Int {
  last = log.last() else return 0
  time_open(log[..log.size - 1], position, last.at)
    + if last.position == position and last.act is not :away { until - last.at } else { 0 }
}

// Where one question stands. Ticks that are too few to be her `choice` are a `part` answer.
pub data Standing {
  is_opened: Bool = false,
  choice: OptionSet? = none,
  part: OptionSet? = none,
  is_flagged: Bool = false,
}

pub fn Standing.ticks(self) -> OptionSet { @choice else @part else OptionSet() }

pub fn Standing.flag_toggle(self) -> Act {
  if @is_flagged { :unflag } else { :flag }
}

// The answer sheet as it was at a moment, with an entry for each question.
pub fn Sitting.sheet_at(self, moment: Millis) -> List<Standing> {
  claim result.size == @paper.questions.size
  claim if moment >= @paper.limit {
    every position, standing in result { standing.choice == last_answer(@log, position) }
  }

  claim if moment >= @paper.limit {
    every position, standing in result { standing.ticks() == last_ticks(@log, position) }
  }

  // At no moment has she more ticks than were asked for, and just that many are an answer.
  claim every position, standing in result {
    wanted = @paper.questions[position].answer.count()
    standing.ticks().count() <= wanted
      and standing.ticks().is_within(@paper.questions[position].options.size)
      and (standing.choice is not none) == (standing.ticks().count() == wanted)
      and (standing.part is not none) == (0 < standing.ticks().count() < wanted)
  }

  var sheet = List.filled(@paper.questions.size, Standing {})
  for event in @log {
    if event.at > moment { break }
    edit standing = sheet[event.position]
    standing.is_opened = true
    match event.act {
      :open | :away => {}
      :choose(option) => (standing.choice, standing.part) = (OptionSet.only(option), none)
      :full_set(ticks) => (standing.choice, standing.part) = (ticks, none)
      :part_set(ticks) => (standing.choice, standing.part) = (none, ticks)
      :clear => (standing.choice, standing.part) = (none, none)
      :flag => standing.is_flagged = true
      :unflag => standing.is_flagged = false
    }
  }

  sheet
}

pub fn Sitting.sheet(self) -> List<Standing> {
  claim result.size == @paper.questions.size
  claim every position, standing in result { standing.choice == last_answer(@log, position) }

  @sheet_at(@paper.limit)
}

// The ids of the questions that have an answer on them, right or wrong. A part answer isn't one.
pub fn Sitting.answered(self) -> Set<Text> {
  claim every id: Text {
    result.has(id) == any position, question in @paper.questions {
      question.id == id and last_answer(@log, position) is not none
    }
  }

  var ids = Set<Text>()
  for position, standing in @sheet() {
    if standing.choice is not none { ids.add(@paper.questions[position].id) }
  }

  ids
}

// An unbroken stay on one question, or a stretch of time away while that question was open. At its
// end the question may have had an answer on it, and she may have left it, which going away isn't.
pub data Visit {
  position: Int,
  from: Millis,
  to: Millis,
  is_away: Bool,
  has_answer: Bool,
  is_left: Bool,
}

// Whether the last event is on another question than the one before it.
pub spec fn ends_with_move(log: [Event]) -> Bool {
  log.size >= 2 and log[log.size - 1].position != log[log.size - 2].position
}

// Whether the last event moves to another question, goes away or comes back.
pub spec fn ends_a_visit(log: [Event]) -> Bool {
  ends_with_move(log)
    or (log.size >= 2 and (log[log.size - 1].act is :away) != (log[log.size - 2].act is :away))
}

// When the visit that the log ends in began.
pub spec fn arrived_at(log: [Event]) -> Millis {
  last = log.last() else return 0
  if log.size == 1 or ends_a_visit(log) { last.at } else { arrived_at(log[..log.size - 1]) }
}

// The visit that the log ends in, if it lasts until `until`.
pub spec fn last_visit(log: [Event], until: Millis) -> Visit {
  require log.size >= 1

  position = log[log.size - 1].position
  has_answer = last_answer(log, position) is not none
  is_away = log[log.size - 1].act is :away
  Visit { position, from: arrived_at(log), to: until, is_away, has_answer, is_left: true }
}

// The visits that a later event has ended.
pub spec fn visits_left(log: [Event]) -> [Visit] {
  last = log.last() else return []
  before = log[..log.size - 1]
  if ends_a_visit(log) {
    visits_left(before) + [Visit { ..last_visit(before, last.at), is_left: ends_with_move(log) }]
  } else {
    visits_left(before)
  }
}

pub fn Sitting.visits(self) -> List<Visit> {
  claim result == visits_left(@log) + [last_visit(@log, @length())]

  // Every moment of the sitting is in just one visit.
  claim result.sum(visit => visit.to - visit.from) == @length() - @log[0].at

  var visits = List<Visit>(), arrival = @log[0], answered = Set<Int>()
  for at, event in @log {
    invariant visits == visits_left(@log[..at])
    invariant if at == 0 {
      arrival == @log[0]
    } else {
      arrival.at == arrived_at(@log[..at])
        and arrival.position == @log[at - 1].position
        and (arrival.act is :away) == (@log[at - 1].act is :away)
    }

    invariant every position: Int {
      answered.has(position) == (last_answer(@log[..at], position) is not none)
    }

    invariant visits.sum(visit => visit.to - visit.from) == arrival.at - @log[0].at

    is_move = event.position != arrival.position
    if is_move or (event.act is :away) != (arrival.act is :away) {
      visits.push(visit_from(arrival, event.at, answered, is_left: is_move))
      arrival = event
    }

    match event.act {
      :choose(_) | :full_set(_) => _ = answered.add(event.position)
      :clear | :part_set(_) => _ = answered.swap_remove(event.position)
      :open | :flag | :unflag | :away => {}
    }
  }

  visits.push(visit_from(arrival, @length(), answered))
  visits
}

fn visit_from(arrival: Event, to: Millis, answered: Set<Int>, is_left: Bool = true) -> Visit {
  (position, is_away) = (arrival.position, arrival.act is :away)
  Visit { position, from: arrival.at, to, is_away, has_answer: answered.has(position), is_left }
}

// The time that it gave to its question.
pub fn Visit.spent(self) -> Millis {
  if @is_away { 0 } else { @to - @from }
}

// How long the log has her away by `until`.
pub spec fn away_until(log: [Event], until: Millis) -> Int {
  last = log.last() else return 0
  away_until(log[..log.size - 1], last.at) + if last.act is :away { until - last.at } else { 0 }
}

pub spec fn away_in(visits: [Visit]) -> Int {
  visits.sum(visit => if visit.is_away { visit.to - visit.from } else { 0 })
}

pub fn Sitting.time_away(self) -> Millis {
  claim result == away_until(@log, @length())

  proof absences_add_up(@log, @length())
  @visits().sum(visit => if visit.is_away { visit.to - visit.from } else { 0 })
}

proof fn absences_add_up(log: [Event], until: Millis) {
  require log.size >= 1
  claim away_in(visits_left(log) + [last_visit(log, until)]) == away_until(log, until)

  if log.size >= 2 { absences_add_up(log[..log.size - 1], log[log.size - 1].at) }
}

// The visits that are over. She leaves the last question when the paper ends.
pub spec fn visits_over(sitting: Sitting) -> [Visit] {
  end = sitting.ended else return visits_left(sitting.log)
  visits_left(sitting.log) + [last_visit(sitting.log, end)]
}

pub fn Sitting.past_visits(self) -> List<Visit> {
  claim result == visits_over(self)

  var visits = @visits()
  if @ended is none { _ = visits.pop() }
  visits
}

pub spec fn time_on(visits: [Visit], position: Int) -> Int {
  visits.sum(visit => if visit.position == position and not visit.is_away {
    visit.to - visit.from
  } else {
    0
  })
}

// A question's visits add up to the time that the log has it on her screen.
pub proof fn visits_add_up(log: [Event], position: Int, until: Millis) {
  require log.size >= 1
  claim time_on(visits_left(log) + [last_visit(log, until)], position)
    == time_open(log, position, until)

  if log.size >= 2 {
    visits_add_up(log[..log.size - 1], position, log[log.size - 1].at)
  }
}

// Whether the second log is the first with each part answer left blank.
pub spec fn is_blanked(log: [Event], blanked: [Event]) -> Bool {
  blanked.size == log.size and every i, event in log {
    blanked[i].at == event.at
      and blanked[i].position == event.position
      and blanked[i].act == if event.act is :part_set(_) { Act.clear } else { event.act }
  }
}

pub proof fn blanking_keeps_answer(log: [Event], blanked: [Event], position: Int, until: Millis) {
  require is_blanked(log, blanked)
  claim last_answer(blanked, position) == last_answer(log, position)
  claim time_open(blanked, position, until) == time_open(log, position, until)

  if log.size > 0 {
    blanking_keeps_answer(
      log[..log.size - 1],
      blanked[..log.size - 1],
      position,
      log[log.size - 1].at,
    )
  }
}

pub proof fn blanking_keeps_visits(log: [Event], blanked: [Event], until: Millis) {
  require is_blanked(log, blanked) and log.size >= 1
  claim visits_left(blanked) == visits_left(log)
  claim last_visit(blanked, until) == last_visit(log, until)

  last = log[log.size - 1]
  if log.size >= 2 {
    blanking_keeps_visits(log[..log.size - 1], blanked[..log.size - 1], last.at)
  }
}
