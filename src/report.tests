import ./contest
import ./shorthand { gestures_in, trace_in }

fn report_on(definitions: Str, points: Str) -> Text {
  defined = gestures_in(definitions)
  recording = trace_in(points, defined)
  verdicts(contest.run(defined, recording.events), recording.landings).trim_end()
}

const taps = "gesture tap; press; lift drift 10px; yield to double;"
  + "gesture double; press; lift; press within 100ms near 20px; lift drift 10px;"
  + "gesture drag; press; move 10px; start; lift"

const timed_taps = "gesture tap; press; lift within 400ms; yield to double_tap;"
  + "gesture double_tap; press; lift within 400ms; press within 300ms; lift within 400ms"

// Returns why a lone gesture went out, given what follows its press and its trace's first point.
fn knockout(steps: Str, points: Str) -> Text {
  lines = report_on("gesture g; press; {steps}", "0 down a 0 0; {points}").lines()
  expect lines[1] == "  no winner"
  lines[3].trim_prefix("    g  ")
}

// ---- Winners and losers

test "a winner says whom it waited for, and a cancellation says why" {
  expect report_on(taps, "0 down a 0 0; 9 up a; 50 down a 0 0; 160 move a 12 0; 170 cancel a")
    == """
      touch 1: finger a, down at 0ms
        winner: tap, certain at 160ms
          matched at 9ms: touch 1 lifted after 9ms (line 3)
          waited until 160ms for double
        out:
          drag      9ms  touch 1 lifted too soon: moved 0px, needs 10px (line 12)
          double  160ms  touch 2 drifted 12px, limit 10px (line 9)
      touch 2: finger a, down at 50ms
        winner: drag, certain at 160ms
          matched at 160ms: moved 12px, needs 10px (line 12)
          started at 160ms
          cancelled at 170ms: the system cancelled touch 2 (line 14)
        out:
          tap     160ms  touch 2 drifted 12px, limit 10px (line 3)
          double  160ms  drag won first: no lift in 110ms (line 7)
      """
}

test "a winner's later touch points back to its first" {
  expect report_on(taps, "0 down a 0 0; 9 up a; 50 down b 0 0; 60 up b").ends_with("""
    touch 2: finger b, down at 50ms
      winner: double (from touch 1)
      out:
        drag    60ms  touch 2 lifted too soon: moved 0px, needs 10px (line 12)
        tap     60ms  double (from touch 1) won first: touch 2 lifted after 10ms (line 3)
        double  60ms  double (from touch 1) won first: no press in 0ms (line 8)
    """)
}

test "a rival that held a winner up is named once, however many touches they share" {
  defined = "gesture two; press; press; yield to slow; yield to quick; yield to gone;"
    + "gesture slow; press; press; lift within 50ms;"
    + "gesture quick; press; press; lift within 20ms;"
    + "gesture gone; press; lift"
  lines = report_on(defined, "0 down a 0 0; 5 down b 9 0; 90 up a").lines()
  expect lines[1..6] == [
    "  winner: two, certain at 55ms",
    "    matched at 5ms: touch 2 landed (line 3)",
    "    waited until 55ms for slow",
    "    waited until 25ms for quick",
    "  out:",
  ]
}

// Touch 2 lands too far away for the `early` from touch 1, so that shares only touch 3 with the
// winner.
test "the waits go by the earliest touch that a rival shares, and then by its own first touch" {
  defined = "gesture two; press; press; allow resting 9px; yield to early; yield to hold;"
    + "gesture hold; press; wait 40ms; move 9px within 10ms; allow resting 9px;"
    + "gesture early; press; lift within 5ms; press near 9px; lift within 20ms; allow resting 9px"
  points = "0 down a 0 0; 1 up a; 2 down b 90 0; 3 down c 0 0; 90 up c"
  expect report_on(defined, points).lines().filter(line => line.contains("waited until")) == [
    "    waited until 52ms for hold",
    "    waited until 7ms for early",
    "    waited until 23ms for early (from touch 1)",
    "    waited until 53ms for hold (from touch 3)",
    "    waited until 8ms for early (from touch 3)",
  ]
}

test "each way of going out gives its measurement" {
  expect knockout("lift within 5ms", "9 up a") == "5ms  time ran out: no lift in 5ms (line 3)"
  expect knockout("lift", "9 down b 0 0") == "9ms  touch 2 was also on the glass (line 3)"
  expect knockout("wait 50ms", "9 up a")
    == "9ms  touch 1 lifted too soon: waited 9ms, needs 50ms (line 3)"
  expect knockout("press near 4px", "9 down b 3 4")
    == "9ms  touch 2 landed 5px away, limit 4px (line 3)"
  expect knockout("move 5px up", "9 move a 5 0")
    == "9ms  touch 1 veered 90deg from up, limit 45deg (line 3)"
  expect knockout("press; pinch 5px", "0 down b 9 0; 9 move b 7 0")
    == "9ms  the trace ended: pinched 2px, needs 5px (line 4)"
  expect knockout("press; spread 5px", "0 down b 9 0; 9 move b 7 0")
    == "9ms  the trace ended: spread -2px, needs 5px (line 4)"
}

test "a trace with no points has nothing to report" { expect report_on(taps, "trace empty") == "" }

// ---- Touches that the system cancels

test "a hold that's waiting doesn't win a palm that the system takes away" {
  defined = "gesture hold; press; wait 500ms drift 10px; yield to drag;"
    + "gesture drag; press; move 20px; start; lift"
  expect report_on(defined, "0 down palm 100 100; 700 cancel palm") == """
    touch 1: finger palm, down at 0ms
      no winner
      out:
        hold  700ms  the system cancelled touch 1 (line 3)
        drag  700ms  the system cancelled touch 1 (line 7)
    """
  expect report_on(defined, "0 down index 100 100; 700 up index") == """
    touch 1: finger index, down at 0ms
      winner: hold, certain at 700ms
        matched at 500ms: waited 500ms, needs 500ms (line 3)
        waited until 700ms for drag
      out:
        drag  700ms  touch 1 lifted too soon: moved 0px, needs 20px (line 7)
    """
}

test "a tap still wins when only its rival's second touch is cancelled" {
  points = "0 down index 100 100; 80 up index; 200 down index 102 100; 250 cancel index"
  expect report_on(timed_taps, points) == """
    touch 1: finger index, down at 0ms
      winner: tap, certain at 250ms
        matched at 80ms: touch 1 lifted after 80ms (line 3)
        waited until 250ms for double_tap
      out:
        double_tap  250ms  the system cancelled touch 2 (line 9)
    touch 2: finger index, down at 200ms
      no winner
      out:
        tap         250ms  the system cancelled touch 2 (line 3)
        double_tap  250ms  the system cancelled touch 2 (line 7)
    """
}

// ---- The end of a trace

test "half a double tap isn't a certain tap" {
  points = "0 down index 100 100; 80 up index; 200 down index 102 100"
  expect report_on(timed_taps, points) == """
    touch 1: finger index, down at 0ms
      no winner
      out:
        tap         200ms  the trace ended: still waiting for double_tap (line 3)
        double_tap  200ms  the trace ended: no lift in 0ms (line 9)
    touch 2: finger index, down at 200ms
      no winner
      out:
        tap         200ms  the trace ended: no lift in 0ms (line 3)
        double_tap  200ms  the trace ended: no lift in 0ms (line 7)
    """
}

test "the end of a trace carries on along a chain of yields" {
  again = "press within 300ms; lift"
  defined = "gesture tap; press; lift; yield to double_tap;"
    + "gesture double_tap; press; lift; {again}; yield to triple_tap;"
    + "gesture triple_tap; press; lift; {again}; {again}"
  points = "0 down i 0 0; 50 up i; 100 down i 0 0; 150 up i; 200 down i 0 0"
  expect report_on(defined, points) == """
    touch 1: finger i, down at 0ms
      no winner
      out:
        tap         200ms  the trace ended: still waiting for double_tap (line 3)
        double_tap  200ms  the trace ended: still waiting for triple_tap (line 9)
        triple_tap  200ms  the trace ended: no lift in 0ms (line 17)
    touch 2: finger i, down at 100ms
      no winner
      out:
        tap         200ms  the trace ended: still waiting for double_tap (from touch 1) (line 3)
        double_tap  200ms  the trace ended: no lift in 0ms (line 9)
        triple_tap  200ms  the trace ended: no lift in 0ms (line 15)
    touch 3: finger i, down at 200ms
      no winner
      out:
        tap         200ms  the trace ended: no lift in 0ms (line 3)
        double_tap  200ms  the trace ended: no lift in 0ms (line 7)
        triple_tap  200ms  the trace ended: no lift in 0ms (line 13)
    """
}

test "a tap doesn't outlast a rival that would wait forever" {
  defined = "gesture tap; press; lift; yield to double_tap;"
    + "gesture double_tap; press; lift; press; lift"
  points = "0 down index 100 100; 80 up index"
  expect report_on(defined, points) == """
    touch 1: finger index, down at 0ms
      no winner
      out:
        tap         80ms  the trace ended: still waiting for double_tap (line 3)
        double_tap  80ms  the trace ended: no press in 0ms (line 8)
    """
}

test "a trace that ends just after a tap gives a tap, even with a thumb still down" {
  defined = "gesture tap; press; lift within 400ms; allow resting 10px; yield to double_tap;"
    + "gesture double_tap; press; lift within 400ms; press within 300ms near 40px;"
    + "lift within 400ms; allow resting 10px"
  points = "0 down thumb 20 700; 1000 down index 100 100; 1080 up index"
  expect report_on(defined, points) == """
    touch 1: finger thumb, down at 0ms
      no winner
      out:
        tap         400ms  time ran out: no lift in 400ms (line 3)
        double_tap  400ms  time ran out: no lift in 400ms (line 8)
    touch 2: finger index, down at 1000ms
      winner: tap, certain at 1380ms
        matched at 1080ms: touch 2 lifted after 80ms (line 3)
        waited until 1380ms for double_tap
      out:
        double_tap  1380ms  time ran out: no press in 300ms (line 9)
    """
}
