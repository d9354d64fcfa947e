// A finger that skips, from the command line to the report.
import server/scenarios { CommandResult }
import ../main { run_with, with_tool }
import ./samples { drag_and_zoom, tap_and_skipping_drag }

test "a drag carries on through each skip, with a finger of any name" with scenarios {
  input = """
    trace two skips
    meant drag
    0 down a 100 100
    200 move a 100 150
    600 up a 100 250
    632 down a 103 254
    800 up a 100 300
    800 down b 100 300
    1000 up b 100 400
    """
  expected = """
    == two skips ==
    touch 1: finger a, down at 0ms
      winner: drag, certain at 200ms
        matched at 200ms: moved 50px, needs 10px (line 7)
        started at 200ms
        carried on at 632ms: touch 2 landed 5px away after 32ms (line 9)
        carried on at 800ms: touch 3 landed 0px away after 0ms (line 9)
        finished at 1050ms
      out:
        tap  200ms  touch 1 drifted 50px, limit 10px (line 3)
    touch 2: finger a, down at 632ms
      winner: drag (from touch 1)
      out:
        tap   632ms  drag (from touch 1) won first: no lift in 0ms (line 3)
        drag  632ms  drag (from touch 1) won first: moved 0px, needs 10px (line 7)
    touch 3: finger b, down at 800ms
      winner: drag (from touch 1)
      out:
        tap   800ms  drag (from touch 1) won first: no lift in 0ms (line 3)
        drag  800ms  drag (from touch 1) won first: moved 0px, needs 10px (line 7)
    meant drag: right

    """
  with_tool(() => {
    expect run_with(tap_and_skipping_drag, input) == CommandResult { stdout: expected }
  })
}

test "a finger has to come back within both limits, which include their ends" with scenarios {
  input = """
    trace just in time and just near enough
    0 down a 0 0
    100 move a 50 0
    200 up a 100 0
    250 down a 118 24
    300 up a
    trace too late
    0 down a 0 0
    100 move a 50 0
    200 up a 100 0
    250.01 down a 100 0
    300 up a
    trace too far
    0 down a 0 0
    100 move a 50 0
    200 up a 100 0
    220 down a 130.01 0
    300 up a
    """
  expected = """
    == just in time and just near enough ==
    touch 1: finger a, down at 0ms
      winner: drag, certain at 100ms
        matched at 100ms: moved 50px, needs 10px (line 7)
        started at 100ms
        carried on at 250ms: touch 2 landed 30px away after 50ms (line 9)
        finished at 350ms
      out:
        tap  100ms  touch 1 drifted 50px, limit 10px (line 3)
    touch 2: finger a, down at 250ms
      winner: drag (from touch 1)
      out:
        tap   250ms  drag (from touch 1) won first: no lift in 0ms (line 3)
        drag  250ms  drag (from touch 1) won first: moved 0px, needs 10px (line 7)

    == too late ==
    touch 1: finger a, down at 0ms
      winner: drag, certain at 100ms
        matched at 100ms: moved 50px, needs 10px (line 7)
        started at 100ms
        finished at 250ms
      out:
        tap  100ms  touch 1 drifted 50px, limit 10px (line 3)
    touch 2: finger a, down at 250.01ms
      winner: tap, certain at 300ms
        matched at 300ms: touch 2 lifted after 49.99ms (line 3)
      out:
        drag  300ms  touch 2 lifted too soon: moved 0px, needs 10px (line 7)

    == too far ==
    touch 1: finger a, down at 0ms
      winner: drag, certain at 100ms
        matched at 100ms: moved 50px, needs 10px (line 7)
        started at 100ms
        finished at 220ms
      out:
        tap  100ms  touch 1 drifted 50px, limit 10px (line 3)
    touch 2: finger a, down at 220ms
      winner: tap, certain at 300ms
        matched at 300ms: touch 2 lifted after 80ms (line 3)
      out:
        drag  300ms  touch 2 lifted too soon: moved 0px, needs 10px (line 7)

    """
  with_tool(() => {
    expect run_with(tap_and_skipping_drag, input) == CommandResult { stdout: expected }
  })
}

test "a thumb may rest through a skip, and finishes the drag if it slides" with scenarios {
  defined = """
    gesture drag
      press
      move 10px
      start
      lift near 30px for 50ms
      allow resting 8px
    """
  input = """
    trace a thumb rests through a skip
    0 down a 0 0
    100 move a 50 0
    150 down thumb 500 500
    200 up a 100 0
    210 move thumb 508 500
    230 down a 105 0
    400 up a 200 0
    420 up thumb
    trace the thumb slides once the finger is off
    0 down a 0 0
    100 move a 50 0
    150 down thumb 500 500
    200 up a 100 0
    210 move thumb 509 500
    220 up thumb
    """
  expected = """
    == a thumb rests through a skip ==
    touch 1: finger a, down at 0ms
      winner: drag, certain at 100ms
        matched at 100ms: moved 50px, needs 10px (line 3)
        started at 100ms
        carried on at 230ms: touch 3 landed 5px away after 30ms (line 5)
        finished at 450ms
    touch 2: finger thumb, down at 150ms
      no winner
      out:
        drag  200ms  touch 1 wasn't resting: it moved 50px, limit 8px (line 3)
    touch 3: finger a, down at 230ms
      winner: drag (from touch 1)
      out:
        drag  230ms  drag (from touch 1) won first: moved 0px, needs 10px (line 3)

    == the thumb slides once the finger is off ==
    touch 1: finger a, down at 0ms
      winner: drag, certain at 100ms
        matched at 100ms: moved 50px, needs 10px (line 3)
        started at 100ms
        finished at 210ms
    touch 2: finger thumb, down at 150ms
      no winner
      out:
        drag  200ms  touch 1 wasn't resting: it moved 50px, limit 8px (line 3)

    """
  with_tool(() => {
    expect run_with(defined, input) == CommandResult { stdout: expected }
  })
}

test "a thumb that lands during a skip counts as resting" with scenarios {
  defined = """
    gesture drag
      press
      move 10px
      start
      lift for 50ms near 30px
      allow resting 8px
    """
  input = """
    trace a thumb lands during a skip
    meant drag
    0 down a 200 300
    100 move a 200 340
    600 up a 200 420
    610 down t 20 700
    630 down a 200 424
    1000 up a 200 500
    1500 up t
    trace the finger never comes back
    meant drag
    0 down a 200 300
    100 move a 200 340
    600 up a
    610 down t 20 700
    1500 up t
    trace the thumb lands and slides
    meant drag
    0 down a 200 300
    100 move a 200 340
    600 up a
    610 down t 20 700
    620 move t 29 700
    1500 up t
    """
  expected = """
    == a thumb lands during a skip ==
    touch 1: finger a, down at 0ms
      winner: drag, certain at 100ms
        matched at 100ms: moved 40px, needs 10px (line 3)
        started at 100ms
        carried on at 630ms: touch 3 landed 4px away after 30ms (line 5)
        finished at 1050ms
    touch 2: finger t, down at 610ms
      no winner
      out:
        drag  1000ms  touch 3 wasn't resting: it moved 76px, limit 8px (line 3)
    touch 3: finger a, down at 630ms
      winner: drag (from touch 1)
      out:
        drag  630ms  drag (from touch 1) won first: moved 0px, needs 10px (line 3)
    meant drag: right

    == the finger never comes back ==
    touch 1: finger a, down at 0ms
      winner: drag, certain at 100ms
        matched at 100ms: moved 40px, needs 10px (line 3)
        started at 100ms
        finished at 650ms
    touch 2: finger t, down at 610ms
      no winner
      out:
        drag  1500ms  touch 2 lifted too soon: moved 0px, needs 10px (line 3)
    meant drag: right

    == the thumb lands and slides ==
    touch 1: finger a, down at 0ms
      winner: drag, certain at 100ms
        matched at 100ms: moved 40px, needs 10px (line 3)
        started at 100ms
        finished at 620ms
    touch 2: finger t, down at 610ms
      no winner
      out:
        drag  1500ms  touch 2 lifted too soon: moved 9px, needs 10px (line 3)
    meant drag: right

    """
  with_tool(() => {
    expect run_with(defined, input) == CommandResult { stdout: expected }
  })
}

test "a lift may be a skip if it brings the start about, or comes after it" with scenarios {
  defined = """
    gesture drag
      press
      move 10px
      start
      lift for 50ms near 30px
      yield to swipe

    gesture swipe
      press
      move 80px left within 250ms
      lift
    """
  input = """
    trace a lift that brings the start about
    meant drag
    0 down a 0 0
    100 move a 50 0
    200 up a
    230 down a 50 0
    260 up a
    trace a lift after the start
    meant drag
    0 down a 0 0
    100 move a 50 0
    300 up a
    330 down a 50 0
    400 up a -50 0
    """
  expected = """
    == a lift that brings the start about ==
    touch 1: finger a, down at 0ms
      winner: drag, certain at 200ms
        matched at 100ms: moved 50px, needs 10px (line 3)
        waited until 200ms for swipe
        started at 200ms
        carried on at 230ms: touch 2 landed 0px away after 30ms (line 5)
        finished at 310ms
      out:
        swipe  200ms  touch 1 lifted too soon: moved 50px, needs 80px (line 10)
    touch 2: finger a, down at 230ms
      winner: drag (from touch 1)
      out:
        drag   230ms  drag (from touch 1) won first: moved 0px, needs 10px (line 3)
        swipe  230ms  drag (from touch 1) won first: moved 0px, needs 80px (line 10)
    meant drag: right

    == a lift after the start ==
    touch 1: finger a, down at 0ms
      winner: drag, certain at 250ms
        matched at 100ms: moved 50px, needs 10px (line 3)
        waited until 250ms for swipe
        started at 250ms
        carried on at 330ms: touch 2 landed 0px away after 30ms (line 5)
        finished at 450ms
      out:
        swipe  250ms  time ran out: moved 50px, needs 80px in 250ms (line 10)
    touch 2: finger a, down at 330ms
      winner: drag (from touch 1)
      out:
        drag   330ms  drag (from touch 1) won first: moved 0px, needs 10px (line 3)
        swipe  330ms  drag (from touch 1) won first: moved 0px, needs 80px (line 10)
    meant drag: right

    """
  with_tool(() => {
    expect run_with(defined, input) == CommandResult { stdout: expected }
  })
}

test "a drag whose own lift lets it win waits for its finger" with scenarios {
  input = """
    trace an early skip
    meant drag
    0 down a 200 300
    100 move a 200 340
    250 up a 200 400
    280 down a 200 404
    600 up a 200 500
    trace a late skip beside a thumb
    meant drag
    0 down t 20 700
    200 down a 200 300
    400 move a 240 300
    900 up a 260 330
    930 down a 262 330
    1400 up a 330 380
    2000 up t
    trace a short drag that stays off
    meant drag
    0 down a 200 300
    100 move a 200 340
    250 up a
    trace cancelled after an early skip
    meant drag
    0 down a 200 300
    100 move a 200 340
    250 up a
    280 down a 200 340
    400 cancel a
    """
  expected = """
    == an early skip ==
    touch 1: finger a, down at 0ms
      winner: drag, certain at 250ms
        matched at 100ms: moved 40px, needs 24px (line 3)
        waited until 250ms for zoom_in
        started at 250ms
        carried on at 280ms: touch 2 landed 4px away after 30ms (line 5)
        finished at 650ms
      out:
        zoom_in  250ms  touch 1 lifted too soon: no press in 250ms (line 11)
    touch 2: finger a, down at 280ms
      winner: drag (from touch 1)
      out:
        drag     280ms  drag (from touch 1) won first: moved 0px, needs 24px (line 3)
        zoom_in  280ms  drag (from touch 1) won first: no press in 0ms (line 11)
    meant drag: right

    == a late skip beside a thumb ==
    touch 1: finger t, down at 0ms
      no winner
      out:
        drag     400ms  touch 2 wasn't resting: it moved 40px, limit 24px (line 3)
        zoom_in  900ms  touch 2 lifted too soon: spread 2.39px, needs 48px (line 12)
    touch 2: finger a, down at 200ms
      winner: drag, certain at 900ms
        matched at 400ms: moved 40px, needs 24px (line 3)
        waited until 900ms for zoom_in (from touch 1)
        waited until 500ms for zoom_in
        started at 900ms
        carried on at 930ms: touch 3 landed 2px away after 30ms (line 5)
        finished at 1450ms
      out:
        zoom_in  500ms  time ran out: no press in 300ms (line 11)
    touch 3: finger a, down at 930ms
      winner: drag (from touch 2)
      out:
        drag     930ms  drag (from touch 2) won first: moved 0px, needs 24px (line 3)
        zoom_in  930ms  drag (from touch 2) won first: no press in 0ms (line 11)
    meant drag: right

    == a short drag that stays off ==
    touch 1: finger a, down at 0ms
      winner: drag, certain at 250ms
        matched at 100ms: moved 40px, needs 24px (line 3)
        waited until 250ms for zoom_in
        started at 250ms
        finished at 300ms
      out:
        zoom_in  250ms  touch 1 lifted too soon: no press in 250ms (line 11)
    meant drag: right

    == cancelled after an early skip ==
    touch 1: finger a, down at 0ms
      winner: drag, certain at 250ms
        matched at 100ms: moved 40px, needs 24px (line 3)
        waited until 250ms for zoom_in
        started at 250ms
        carried on at 280ms: touch 2 landed 0px away after 30ms (line 5)
        cancelled at 400ms: the system cancelled touch 2 (line 5)
      out:
        zoom_in  250ms  touch 1 lifted too soon: no press in 250ms (line 11)
    touch 2: finger a, down at 280ms
      winner: drag (from touch 1)
      out:
        drag     280ms  drag (from touch 1) won first: moved 0px, needs 24px (line 3)
        zoom_in  280ms  drag (from touch 1) won first: no press in 0ms (line 11)
    meant drag: read as drag (cancelled)

    """
  with_tool(() => {
    expect run_with(drag_and_zoom, input) == CommandResult { stdout: expected }
  })
}

test "a lift is plain if the drag is still waiting after it, or a rival wins by it" with scenarios {
  defined = """
    gesture drag
      press
      move 10px
      start
      lift for 50ms near 30px
      yield to flick_and_tap
      yield to swipe

    gesture flick_and_tap
      press
      move 10px down
      lift within 150ms
      press within 20ms
      lift

    gesture swipe
      press
      move 80px left within 250ms
      lift
    """
  input = """
    trace still waiting after the lift
    0 down a 0 0
    100 move a 0 50
    200 up a
    230 down a 0 50
    260 up a
    trace a rival wins by the lift
    meant swipe
    0 down a 200 0
    100 move a 100 0
    200 up a
    230 down a 100 0
    260 up a
    """
  expected = """
    == still waiting after the lift ==
    touch 1: finger a, down at 0ms
      winner: drag, certain at 220ms
        matched at 100ms: moved 50px, needs 10px (line 3)
        waited until 220ms for flick_and_tap
        waited until 200ms for swipe
        started at 220ms
        finished at 220ms
      out:
        swipe          200ms  touch 1 lifted too soon: moved 50px, needs 80px (line 18)
        flick_and_tap  220ms  time ran out: no press in 20ms (line 13)
    touch 2: finger a, down at 230ms
      no winner
      out:
        drag           260ms  touch 2 lifted too soon: moved 0px, needs 10px (line 3)
        flick_and_tap  260ms  touch 2 lifted too soon: moved 0px, needs 10px (line 11)
        swipe          260ms  touch 2 lifted too soon: moved 0px, needs 80px (line 18)

    == a rival wins by the lift ==
    touch 1: finger a, down at 0ms
      winner: swipe, certain at 200ms
        matched at 200ms: touch 1 lifted after 100ms (line 19)
      out:
        flick_and_tap  100ms  touch 1 veered 90deg from down, limit 45deg (line 11)
        drag           200ms  swipe won first: touch 1 lifted after 100ms (line 5)
    touch 2: finger a, down at 230ms
      no winner
      out:
        drag           260ms  touch 2 lifted too soon: moved 0px, needs 10px (line 3)
        flick_and_tap  260ms  touch 2 lifted too soon: moved 0px, needs 10px (line 11)
        swipe          260ms  touch 2 lifted too soon: moved 0px, needs 80px (line 18)
    meant swipe: right

    """
  with_tool(() => {
    expect run_with(defined, input) == CommandResult { stdout: expected }
  })
}

test "of two drags that could carry on, the earlier does, even with the other's finger"
    with scenarios {
  defined = """
    gesture drag
      press
      move 10px
      start
      lift for 50ms near 30px
      allow resting 100px
    """
  input = """
    trace two drags reach for one landing
    meant drag drag
    0 down a 0 0
    10 down b 0 25
    50 move a 20 0
    50 move b 20 25
    100 up b
    100 up a
    130 down b 20 25
    200 up b
    """
  expected = """
    == two drags reach for one landing ==
    touch 1: finger a, down at 0ms
      winner: drag, certain at 50ms
        matched at 50ms: moved 20px, needs 10px (line 3)
        started at 50ms
        carried on at 130ms: touch 3 landed 25px away after 30ms (line 5)
        finished at 250ms
    touch 2: finger b, down at 10ms
      winner: drag, certain at 50ms
        matched at 50ms: moved 20px, needs 10px (line 3)
        started at 50ms
        finished at 150ms
    touch 3: finger b, down at 130ms
      winner: drag (from touch 1)
      out:
        drag  130ms  drag (from touch 1) won first: moved 0px, needs 10px (line 3)
    meant drag drag: right

    """
  with_tool(() => {
    expect run_with(defined, input) == CommandResult { stdout: expected }
  })
}

test "an attempt that presses with the finger that comes back is beaten by the drag"
    with scenarios {
  defined = """
    gesture tap
      press
      lift
    gesture drag
      press
      move 10px
      start
      lift for 50ms near 30px
      allow resting 10px
    gesture two_fingers
      press
      press
      lift
      allow resting 10px
    """
  input = """
    trace a thumb lands, and then the finger comes back
    0 down a 0 0
    50 move a 20 0
    100 up a
    110 down t 500 500
    130 down a 20 0
    200 up a
    300 up t
    """
  expected = """
    == a thumb lands, and then the finger comes back ==
    touch 1: finger a, down at 0ms
      winner: drag, certain at 50ms
        matched at 50ms: moved 20px, needs 10px (line 6)
        started at 50ms
        carried on at 130ms: touch 3 landed 0px away after 30ms (line 8)
        finished at 250ms
      out:
        tap          50ms  drag won first: no lift in 50ms (line 3)
        two_fingers  50ms  drag won first: no press in 50ms (line 12)
    touch 2: finger t, down at 110ms
      no winner
      out:
        two_fingers  130ms  drag (from touch 1) won first: no lift in 0ms (line 13)
        tap          130ms  touch 3 was also on the glass (line 3)
        drag         300ms  touch 2 lifted too soon: moved 0px, needs 10px (line 6)
    touch 3: finger a, down at 130ms
      winner: drag (from touch 1)
      out:
        tap          130ms  drag (from touch 1) won first: no lift in 0ms (line 3)
        drag         130ms  drag (from touch 1) won first: moved 0px, needs 10px (line 6)
        two_fingers  130ms  drag (from touch 1) won first: no press in 0ms (line 12)

    """
  with_tool(() => {
    expect run_with(defined, input) == CommandResult { stdout: expected }
  })
}

test "a `lift for` with no start, or with two fingers down, is a mistake at its line"
    with scenarios {
  (opening, mistake) = each(
    ("gesture tap\n  press", "3: `lift for` has to come after `start`"),
    (
      "gesture zoom\n  press\n  press\n  spread 40px\n  start",
      "6: this step needs exactly one finger down",
    ),
  )

  with_tool(() => {
    expect run_with("{opening}\n  lift for 50ms near 30px\n", "0 down a 0 0\n50 up a\n")
      == CommandResult { exit_code: 1, stderr: "gestures: g:{mistake}\n" }
  })
}
