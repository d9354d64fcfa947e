import ./shorthand { gestures_in, trace_in }

// Follows the steps that come after a press, with finger a down at 0, 0, and returns where the
// last point leaves it.
fn progress_after(steps: Str, points: Str) -> Progress {
  defined = gestures_in("gesture g; press; {steps}")
  events = trace_in("0 down a 0 0; {points}", defined).events
  var recognizer = Recognizer(defined[0], 0, Contact { touch: 0, point: Point { x: 0, y: 0 } })
  for event in events[1..] {
    arrival = Instant { at: event.at, phase: :points_arrive }
    while recognizer.alarm() is some(alarm) and alarm.order() < arrival.order() {
      recognizer.ring(alarm)
    }

    if event.change is :land(contact) { _ = recognizer.try_press(event.at, contact) }
    recognizer.observe(event.at, event.change)
  }

  recognizer.reading(events[events.size - 1].at).progress
}

test "a finger may drift right up to the limit, but not past it and back" {
  expect progress_after("lift drift 5px", "9 up a 3 4") == :lifted(0, 9)
  expect progress_after("lift drift 5px", "5 move a 0 5.01; 9 up a 0 0") fails :drifted(0, 5.01, 5)
  expect progress_after("lift drift 5px", "9 up a 6 0") fails :drifted(0, 6, 5)
}

test "a tremor doesn't add up to a distance" {
  tremor = "1 move a 4 0; 2 move a -4 0; 3 move a 4 0; 4 move a -3 0"
  expect progress_after("move 5px", tremor) == :moved(3, 5)
  expect progress_after("lift drift 5px", tremor) == :awaiting_lift(4)
}

test "a time limit and a wait both include their ends" {
  expect progress_after("lift within 9ms", "9 up a") == :lifted(0, 9)
  expect progress_after("lift within 9ms", "9.01 up a") fails :timed_out(9)
  expect progress_after("wait 9ms; lift", "9 up a") == :lifted(0, 0)
  expect progress_after("wait 9ms; lift", "8.99 up a") fails :lifted_early(0)
}

test "each step measures from where and when it began" {
  corner = "move 10px right; move 10px down within 5ms"
  expect progress_after(corner, "20 move a 30 0; 25 move a 30 12") == :moved(12, 10)
  expect progress_after(corner, "20 move a 30 0; 25 move a 30 4") == :moved(4, 10)
}

test "a heading is judged once the distance is covered" {
  expect progress_after("move 10px right", "1 move a -9 0; 2 move a 8 8") == :moved(11.31, 10)
  expect progress_after("move 10px right veer 30deg", "1 move a 8 -6") fails :veered(
    0,
    36.87,
    Heading { direction: :right, veer: 30 },
  )
}

test "every finger has to make a move" {
  pan = "press; move 10px down"
  expect progress_after(pan, "0 down b 50 0; 1 move a 0 40; 1 move b 50 2") == :moved(2, 10)
  expect progress_after(pan, "0 down b 50 0; 1 move a 0 40; 1 move b 50 -10") fails :veered(
    1,
    180,
    _,
  )
}

test "a pinch and a spread measure the distance between two fingers" {
  expect progress_after("press; pinch 9px; lift", "0 down b 50 0; 1 move b 41 0")
    == :awaiting_lift(0)
  expect progress_after("press; spread 9px; lift", "0 down b 50 0; 1 move a -9 0")
    == :awaiting_lift(0)
  expect progress_after("press; spread 9px", "0 down b 50 0; 1 move b 41 0") == :spread(-9, 9)
  expect progress_after("press; pinch 9px", "0 down b 50 0; 1 move a 20 0; 1 move b 70 0")
    == :pinched(0, 9)
}

test "a press has to be near where the first touch landed" {
  expect progress_after("lift; press near 5px", "1 up a 90 0; 2 down a 3 4") == :pressed(1)
  expect progress_after("lift; press near 5px", "1 up a 6 0; 2 down a 6 0") fails :too_far(1, 6, 5)
}

test "an extra finger ends a gesture, unless it's complete" {
  expect progress_after("lift", "1 down b 9 9") fails :extra_finger(1)
  expect progress_after("wait 1ms", "2 down b 9 9") == :waited(1, 1)
}

test "a gesture that allows resting fingers lets them come, tremble and go" {
  tap = "lift; allow resting 5px"
  leaves = each("3 up b", "3 cancel b", "3 move b 90 0")
  expect progress_after(tap, "1 down b 90 0; 2 move b 95 0; {leaves}; 4 up a") == :lifted(0, 4)
  expect progress_after(tap, "1 down b 90 0; 2 move b 96 0") fails :restless(1, 6, 5)
}

test "a resting finger's limit covers the whole gesture, and not each step" {
  expect progress_after(
    "wait 5ms; lift; allow resting 5px",
    "1 down b 0 0; 2 move b 4 0; 9 move b 8 0",
  ) fails :restless(1, 8, 5)
}

test "a finger that lands too far away for a press may be resting" {
  double = "lift; press near 5px; allow resting 5px"
  strays = "1 up a; 2 down b 90 0; 3 down c 8 0; 4 down d 50 0"
  expect progress_after(double, strays) == :awaiting_nearer_press(2, 8, 5)
  expect progress_after(double, "{strays}; 5 down a 1 0") == :pressed(4)
}
