// Counts the time that a paper has used, by the wall clock, so it runs while the page is closed.
import json { Json }

pub type Millis = Int

// A running page reads the clock every second. If no tab does for longer than this, she's away.
pub const max_gap = 5000

// Both ends count from the start of the paper.
pub data Absence { from: Millis, to: Millis }

// `seen` is what the wall clock said when it was last read.
pub type Timer {
  pub readonly started: Moment,
  seen: Moment,
  pub readonly used: Millis,
  pub readonly absences: List<Absence> = [],
}
  claim @used >= 0 and @used >= @seen.ms() - @started.ms()

pub Timer is Json

// Brings the saved timer up to date for the paper that began at `started`. Only forward steps of
// the clock are added up, so setting the device's clock back returns none of the time already
// counted.
pub fn advance(saved: Timer?, started: Moment, now: Moment) -> Timer {
  claim result.started == started and result.seen == now

  // Whatever was saved, lost or left over from another paper, all the time since the start counts.
  claim result.used >= now.ms() - started.ms()
  claim if saved is some(last) and last.started == started {
    result.used == last.used + max(0, now.ms() - last.seen.ms())
  } else {
    result.used == max(0, now.ms() - started.ms())
  }

  // She was away just if more than five seconds have passed since the last reading.
  claim if saved is some(last) and last.started == started {
    if now.ms() - last.seen.ms() > 5000 {
      result.absences == last.absences + [Absence { from: last.used, to: result.used }]
    } else {
      result.absences == last.absences
    }
  }

  var timer = match saved {
    some(last) if last.started == started => last
    else => Timer { started, seen: started, used: 0 }
  }

  gap = max(0, now.ms() - timer.seen.ms())
  if gap > max_gap {
    timer.absences.push(Absence { from: timer.used, to: timer.used + gap })
  }

  Timer { ..timer, seen: now, used: timer.used + gap }
}
