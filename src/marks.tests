import ./contest
import ./report
import ./shorthand { gestures_in, trace_in }

fn last_line(definitions: Str, lines: Str) -> Text {
  defined = gestures_in(definitions)
  recording = trace_in(lines, defined)
  marked = mark(recording, contest.run(defined, recording.events)) else return "no label"
  report.mark_line(marked).trim_end()
}

const taps = "gesture tap; press; lift drift 10px; allow resting 10px; yield to double;"
  + "gesture double; press; lift; press within 100ms near 20px; lift;"
  + "gesture drag; press; move 10px; start; lift within 500ms; allow resting 99px"

test "a trace is right if it's read as just what was meant, in that order" {
  points = "0 down a 0 0; 9 up a; 500 down a 0 0; 509 up a 50 0"
  expect last_line(taps, points) == "no label"
  expect last_line(taps, "meant tap drag; {points}") == "meant tap drag: right"
  wrong = each("drag tap", "tap", "drag", "tap drag drag", "(nothing)")
  expect last_line(taps, "meant {wrong}; {points}") == "meant {wrong}: read as tap drag"
}

test "a trace with no winner is read as nothing" {
  points = each("", "0 down a 0 0; 9 cancel a")
  expect last_line(taps, "meant (nothing); {points}") == "meant (nothing): right"
  expect last_line(taps, "meant tap; {points}") == "meant tap: read as (nothing)"
}

test "a winner with two touches is read once" {
  expect last_line(taps, "meant double; 0 down a 0 0; 9 up a; 50 down a 0 0; 59 up a")
    == "meant double: right"
}

test "a resting finger's win counts, and comes first if it landed first" {
  points = "0 down thumb 0 700; 10 down a 0 0; 20 up a 50 0; 30 up thumb"
  expect last_line(taps.replace("resting 10px", "resting 99px"), "meant drag; {points}")
    == "meant drag: read as tap drag"
}

test "a winner that's cancelled for any reason is never what was meant" {
  ending = each("20 cancel a", "900 up a", "")
  expect last_line(taps, "meant drag; 0 down a 0 0; 10 move a 50 0; {ending}")
    == "meant drag: read as drag (cancelled)"
}

test "a gesture's name can't pass for a cancellation, or for no winner" {
  odd = "gesture drag; press; move 10px; start; lift; gesture (cancelled); press; wait 99ms;"
    + "gesture (nothing); press; lift"
  expect last_line(odd, "meant drag (cancelled); 0 down a 0 0; 10 move a 50 0")
    == "meant drag (cancelled): read as drag (cancelled)"
  expect last_line(odd, "meant (nothing); 0 down a 0 0; 10 up a")
    == "meant (nothing): read as (nothing)"
}
