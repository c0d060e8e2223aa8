// One attempt at a paper. All that's kept is a log of what she did and when, from which the
// answers, the marks and the replay are worked out.
import json { Json }
import ./option_set { OptionSet }
import ./paper { Paper }
import ./question { max_options }
import ./timer { Absence, Millis, max_gap }

part sitting/sheet, sitting/visits, sitting/time_away, proofs/sitting

// From an `away` until the next event, the page was running in no tab. On a question that has tick
// boxes, each tick or untick is logged as the set that it leaves, or as a `clear` if it leaves
// none.
pub type Act =
  | open
  | choose(Int)
  | clear
  | flag
  | unflag
  | away
  | full_set(OptionSet)
  | part_set(OptionSet)

// `at` counts from the start of the paper, and `position` is the question's place in it.
pub data Event { at: Millis, position: Int, act: Act }

pub type Sitting {
  pub readonly number: Int,
  pub readonly paper: Paper,
  pub readonly started: Moment,
  pub readonly log: List<Event>,
  pub readonly ended: Millis? = none,
}
  claim @log.size >= 1
  // Nothing is ever done after the time is up.
  claim every event in @log { 0 <= event.at < @paper.limit and fits(@paper, event) }
  claim every i in 1..@log.size { @log[i - 1].at <= @log[i].at }
  claim if @ended is some(end) { @log[@log.size - 1].at <= end <= @paper.limit }

pub Sitting is Json { is_saved = true }

pub fn Sitting.new(number: Int, paper: Paper, started: Moment) -> Sitting {
  claim result.number == number and result.paper == paper and result.started == started
  claim result.log == [Event { at: 0, position: 0, act: :open }] and result.ended is none

  Sitting { number, paper, started, log: [Event { at: 0, position: 0, act: :open }] }
}

fn fits(paper: Paper, event: Event) -> Bool {
  claim result
    == (paper.questions.get(event.position) is some(asked)
      and (if event.act is :choose(option) {
        0 <= option < asked.options.size and asked.answer.count() == 1
      })
      and (if event.act is :full_set(ticks) | :part_set(ticks) {
        ticks.is_within(asked.options.size)
      })
      and (if event.act is :full_set(ticks) {
        ticks.count() == asked.answer.count() and ticks.count() >= 2
      })
      and (if event.act is :part_set(ticks) { 1 <= ticks.count() < asked.answer.count() }))

  question = paper.questions.get(event.position) else return false
  (options, wanted) = (question.options.size, question.asks_for())
  match event.act {
    :choose(option) => wanted == 1 and 0 <= option < options
    :full_set(ticks) => ticks.is_within(options) and wanted > 1 and ticks.count() == wanted
    :part_set(ticks) => ticks.is_within(options) and 0 < ticks.count() < wanted
    :open | :clear | :flag | :unflag | :away => true
  }
}

// Does nothing once the paper is over, or if there's no such question or option.
pub fn Sitting.record(edit self, position: Int, act: Act, used: Millis) {
  claim identical(self, Sitting { ..old self, log: @log })
  claim if old @ended is not none or used >= @paper.limit { identical(self, old self) }

  // Anything else that fits is added to the log, even if the clock has gone back.
  spec done = Event { at: max(used, old @latest().at), position, act }
  claim if old @ended is none and used < @paper.limit and fits(@paper, done) {
    @log == old @log + [done]
  } else {
    @log == old @log
  }

  event = Event { at: max(used, @latest().at), position, act }
  if @ended is none and used < @paper.limit and fits(@paper, event) { @log.push(event) }
}

// A paper whose time ran out while the page was closed ends at its limit.
pub fn Sitting.finish(edit self, used: Millis) {
  claim identical(self, Sitting { ..old self, ended: @ended }) and @ended is not none
  claim if old @ended is not none { @ended == old @ended }

  // It ends when she hands it in, but never after the bell, or before the last thing that she did.
  claim if old @ended is none {
    if used >= @paper.limit { @ended == @paper.limit } else { @ended == max(used, @latest().at) }
  }

  if @ended is none { @ended = min(max(used, @latest().at), @paper.limit) }
}

pub fn Sitting.latest(self) -> Event {
  claim @log.last() == result

  @log[@log.size - 1]
}

pub fn Sitting.length(self) -> Millis {
  claim if @ended is some(end) { result == end } else { result == @latest().at }
  claim every event in @log { event.at <= result <= @paper.limit }

  @ended else @latest().at
}

pub fn Sitting.ran_out(self) -> Bool { @ended == @paper.limit }
