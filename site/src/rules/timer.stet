// Counts the time that a paper has used, by the wall clock, so it runs while the page is closed.
import json { Json }

pub type Millis = Int

// `seen` is what the wall clock said when it was last read.
pub type Timer { pub readonly started: Moment, seen: Moment, pub readonly used: Millis }
  claim @used >= 0 and @used >= @seen.ms() - @started.ms()

pub Timer is Json

// Brings the saved timer up to date for the paper that began at `started`. Only forward steps of
// the clock are added up, so setting the device's clock back returns none of the time already
// counted.
pub fn advance(saved: Timer?, started: Moment, now: Moment) -> Timer {
  claim result.started == started and result.seen == now

  // Whatever was saved, lost or left over from another paper, all the time since the start counts.
  claim result.used >= now.ms() - started.ms()
  claim if saved is some(last) and last.started == started {
    result.used == last.used + max(0, now.ms() - last.seen.ms())
  } else {
    result.used == max(0, now.ms() - started.ms())
  }

  (seen, used) = match saved {
    some(last) if last.started == started => (last.seen, last.used)
    else => (started, 0)
  }

  Timer { started, seen: now, used: used + max(0, now.ms() - seen.ms()) }
}
