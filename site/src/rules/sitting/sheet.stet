part of sitting

// The answer sheet: what she has chosen, ticked and flagged on each question.

// The answer that she last chose for a question, unless she has cleared or broken it since.
pub spec fn last_answer(log: [Event], position: Int) -> OptionSet? {
  last = log.last() else return none
  if last.position == position and last.act is :choose(option) and 0 <= option < max_options {
    return OptionSet.only(option)
  }

  if last.position == position and last.act is :full_set(ticks) { return ticks }
  if last.position == position and last.act is :clear | :part_set(_) { return none }
  last_answer(log[..log.size - 1], position)
}

// The options that she has ticked, whether or not they're enough for an answer.
pub spec fn last_ticks(log: [Event], position: Int) -> OptionSet {
  last = log.last() else return OptionSet()
  if last.position == position and last.act is :part_set(ticks) { return ticks }
  if last.position == position and last.act is :choose(_) | :full_set(_) | :clear {
    return last_answer(log, position) else OptionSet()
  }

  last_ticks(log[..log.size - 1], position)
}

// Whether the second log is the first with each part answer left blank.
pub spec fn is_blanked(log: [Event], blanked: [Event]) -> Bool {
  blanked.size == log.size and every i, event in log {
    blanked[i].at == event.at
      and blanked[i].position == event.position
      and blanked[i].act == if event.act is :part_set(_) { Act.clear } else { event.act }
  }
}

// What a click on an option does, or its key. Returns false if a tick is refused because she has a
// full set.
pub fn Sitting.pick(edit self, position: Int, option: Int, used: Millis) -> Bool {
  spec before = last_ticks(old @log, position)
  claim identical(self, Sitting { ..old self, log: @log })
  claim if not result or old @ended is not none or used >= @paper.limit {
    identical(self, old self)
  }

  claim if @paper.questions.get(position) is some(asked) and 0 <= option < asked.options.size {
    result
        == (asked.answer.count() == 1
          or before.has(option)
          or before.count() < asked.answer.count())
      and if result and old @ended is none and used < @paper.limit {
        last_ticks(@log, position)
          == if asked.answer.count() == 1 { OptionSet.only(option) } else { before.toggled(option) }
      }
  }

  question = @paper.questions.get(position) else return true
  if not 0 <= option < question.options.size { return true }
  (ticks, wanted) = (@sheet()[position].ticks().toggled(option), question.asks_for())
  prove ticks == before.toggled(option) and ticks.is_within(question.options.size)
  prove ticks.count() > 0 or ticks == OptionSet()
  act: Act = match ticks.count() {
    _ if wanted == 1 => :choose(option)
    0 => :clear
    count if count < wanted => :part_set(ticks)
    count if count == wanted => :full_set(ticks)
    else => return false
  }

  @record(position, act, used)
  true
}

// Where one question stands. Ticks that are too few to be her `choice` are a `part` answer.
pub data Standing {
  is_opened: Bool = false,
  choice: OptionSet? = none,
  part: OptionSet? = none,
  is_flagged: Bool = false,
}

pub fn Standing.ticks(self) -> OptionSet { @choice else @part else OptionSet() }

pub fn Standing.flag_toggle(self) -> Act {
  if @is_flagged { :unflag } else { :flag }
}

// The answer sheet as it was at a moment, with an entry for each question.
pub fn Sitting.sheet_at(self, moment: Millis) -> List<Standing> {
  claim result.size == @paper.questions.size
  claim if moment >= @paper.limit {
    every position, standing in result { standing.choice == last_answer(@log, position) }
  }

  claim if moment >= @paper.limit {
    every position, standing in result { standing.ticks() == last_ticks(@log, position) }
  }

  // At no moment has she more ticks than were asked for, and just that many are an answer.
  claim every position, standing in result {
    wanted = @paper.questions[position].answer.count()
    standing.ticks().count() <= wanted
      and standing.ticks().is_within(@paper.questions[position].options.size)
      and (standing.choice is not none) == (standing.ticks().count() == wanted)
      and (standing.part is not none) == (0 < standing.ticks().count() < wanted)
  }

  var sheet = List.filled(@paper.questions.size, Standing {})
  for event in @log {
    if event.at > moment { break }
    edit standing = sheet[event.position]
    standing.is_opened = true
    match event.act {
      :open | :away => {}
      :choose(option) => (standing.choice, standing.part) = (OptionSet.only(option), none)
      :full_set(ticks) => (standing.choice, standing.part) = (ticks, none)
      :part_set(ticks) => (standing.choice, standing.part) = (none, ticks)
      :clear => (standing.choice, standing.part) = (none, none)
      :flag => standing.is_flagged = true
      :unflag => standing.is_flagged = false
    }
  }

  sheet
}

pub fn Sitting.sheet(self) -> List<Standing> {
  claim result.size == @paper.questions.size
  claim every position, standing in result { standing.choice == last_answer(@log, position) }

  @sheet_at(@paper.limit)
}

// The ids of the questions that have an answer on them, right or wrong. A part answer isn't one.
pub fn Sitting.answered(self) -> Set<Text> {
  claim every id: Text {
    result.has(id) == any position, question in @paper.questions {
      question.id == id and last_answer(@log, position) is not none
    }
  }

  var ids = Set<Text>()
  for position, standing in @sheet() {
    if standing.choice is not none { ids.add(@paper.questions[position].id) }
  }

  ids
}
