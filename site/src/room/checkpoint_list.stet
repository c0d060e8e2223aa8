// The paper's checkpoints, and how she stands against each.
import ../rules/pace { lateness }
import ../rules/sitting { Sitting }
import ../rules/timer { Millis }
import ../wording { clock, countdown, goal_of, reason_for }

pub view CheckpointList(sitting: Sitting, used: Millis) {
  <ol class="checkpoints">
    for point in sitting.paper.checkpoints {
      late = lateness(sitting, point)
      (tone, status) = status_of(late, point.due - used, sitting.ended is not none)
      <li class={tone}>
        <strong>{goal_of(point)}</strong> " "
        <span>{status}</span>
        if late is none and sitting.ended is none {
          <small class="muted">{reason_for(point.cause)}</small>
        }
      </li>
    }
  </ol>
}

fn status_of(late: Millis?, until_due: Millis, is_over: Bool) -> (Literal, Text) {
  match late {
    some(time) if time <= 0 => ("met", "{clock(-time)} to spare")
    some(time) => ("missed", "{countdown(time)} late")
    none if is_over => ("missed", "not reached")
    none if until_due < 0 => ("missed", "{clock(-until_due)} overdue")
    none => ("waiting", "due in {countdown(until_due)}")
  }
}

test status_of {
  0, -5000, false  => ("met", "0:00 to spare")
  1, -5000, false  => ("missed", "0:01 late")
  none, 0, false   => ("waiting", "due in 0:00")
  none, -1, false  => ("missed", "0:00 overdue")
  none, 5000, true => ("missed", "not reached")
}
