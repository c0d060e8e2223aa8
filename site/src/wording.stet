// How numbers and times are written on the page.
import ./rules/bank { Percent }
import ./rules/paper { Cause, Checkpoint }
import ./rules/timer { Millis }

pub fn percent(share: Percent) -> Text { "{"{share}".without_trailing_zeros()}%" }

// As a stopwatch shows it, in whole seconds.
pub fn clock(time: Millis) -> Text {
  seconds = time / 1000
  if seconds < 3600 { return "{seconds / 60}:{(seconds % 60).zero_pad(2)}" }
  "{seconds / 3600}:{(seconds / 60 % 60).zero_pad(2)}:{(seconds % 60).zero_pad(2)}"
}

// A countdown rounds up, so that it shows 0:00 only when the time has gone.
pub fn countdown(time: Millis) -> Text { clock(max(0, time).ceil_div(1000) * 1000) }

pub fn goal_of(point: Checkpoint) -> Text {
  "{point.count().with_noun("question", "questions")} done by {clock(point.due)}"
}

pub fn reason_for(cause: Cause) -> Text {
  match cause {
    :halfway => "Halfway, at an even pace."
    :slowed => "Last time you began to lose time here."
    :fell_behind(lag) => "Last time you were {clock(lag)} behind by here."
    :furthest_behind(lag) => "Last time you were furthest behind here, by {clock(lag)}."
  }
}

expect clock(59_999) == "0:59" and clock(600_000) == "10:00" and clock(3_723_000) == "1:02:03"
expect percent(100) == "100%" and percent(12.5) == "12.5%"
expect countdown(1) == "0:01" and countdown(0) == "0:00" and countdown(-5000) == "0:00"
