// Puts measurements into words.
import ./findings { Cause, Fault, Progress, Reading }
import ./ledger { Id, Ledger, News }
import ./skips { Skip }
import ./traces { Touch }
import ./units { Px, deg, ms, px }

// People count touches from 1.
pub fn touch_name(touch: Touch) -> Text { "touch {touch + 1}" }

// Names an attempt, as seen from a touch. One that began with another touch says which.
pub fn attempt_name(book: Ledger, id: Id, seen_from: Touch) -> Text {
  name = book.gesture(id).name
  first = book.first_touch(id)
  if first == seen_from { name } else { "{name} (from {touch_name(first)})" }
}

// Returns the measurement behind an attempt's news, if it has one.
pub fn reason(book: Ledger, id: Id, news: News) -> Text? {
  match news {
    :matched(reading) => "{progress_text(reading.progress)} (line {reading.line})"
    :cancelled(cause, reading) | :missed(cause, reading) => {
      "{cause_text(cause, reading.progress)} (line {reading.line})"
    }
    :beaten(winner, reading) => {
      name = attempt_name(book, winner, seen_from: book.first_touch(id))
      "{name} won first: {progress_text(reading.progress)} (line {reading.line})"
    }
    :stranded(rival, reading) => {
      name = attempt_name(book, rival, seen_from: book.first_touch(id))
      "the trace ended: still waiting for {name} (line {reading.line})"
    }
    :won | :started | :finished => none
  }
}

pub fn skip_text(skip: Skip) -> Text {
  Skip { line, touch, away, elapsed } = skip
  "{touch_name(touch)} landed {px(away)} away after {ms(elapsed)} (line {line})"
}

fn progress_text(progress: Progress) -> Text {
  match progress {
    :awaiting_press(elapsed) => "no press in {ms(elapsed)}"
    :awaiting_nearer_press(touch, length, limit) => too_far_text(touch, length, limit)
    :pressed(touch) => "{touch_name(touch)} landed"
    :awaiting_lift(elapsed) => "no lift in {ms(elapsed)}"
    :lifted(touch, elapsed) => "{touch_name(touch)} lifted after {ms(elapsed)}"
    :waited(elapsed, goal) => "waited {ms(elapsed)}, needs {ms(goal)}"
    :moved(length, goal) => "moved {px(length)}, needs {px(goal)}"
    :pinched(length, goal) => "pinched {px(length)}, needs {px(goal)}"
    :spread(length, goal) => "spread {px(length)}, needs {px(goal)}"
  }
}

fn cause_text(cause: Cause, progress: Progress) -> Text {
  match cause {
    :fault(fault) => fault_text(fault, progress)
    :touch_cancelled(touch) => "the system cancelled {touch_name(touch)}"
    :trace_ended => "the trace ended: {progress_text(progress)}"
  }
}

fn fault_text(fault: Fault, progress: Progress) -> Text {
  match fault {
    :drifted(touch, length, limit) => "{touch_name(touch)} drifted {px(length)}, limit {px(limit)}"
    :too_far(touch, length, limit) => too_far_text(touch, length, limit)
    :veered(touch, angle, heading) => {
      direction = heading.direction.name
      "{touch_name(touch)} veered {deg(angle)} from {direction}, limit {deg(heading.veer)}"
    }
    :timed_out(limit) if progress is :moved(_, _) | :pinched(_, _) | :spread(_, _) => {
      "time ran out: {progress_text(progress)} in {ms(limit)}"
    }
    :timed_out(_) => "time ran out: {progress_text(progress)}"
    :lifted_early(touch) => "{touch_name(touch)} lifted too soon: {progress_text(progress)}"
    :extra_finger(touch) => "{touch_name(touch)} was also on the glass"
    :restless(touch, length, limit) => {
      "{touch_name(touch)} wasn't resting: it moved {px(length)}, limit {px(limit)}"
    }
  }
}

fn too_far_text(touch: Touch, length: Px, limit: Px) -> Text {
  "{touch_name(touch)} landed {px(length)} away, limit {px(limit)}"
}
