// Steps that move, from the command line to the report.
import server/scenarios { CommandResult }
import ../main { run_with, with_tool }

test "a move is judged by its heading, from where its step began" with scenarios {
  defined = """
    gesture swipe_up
      press
      move 50px up veer 30deg within 200ms
      lift
    gesture corner
      press
      move 50px right
      move 50px down
      lift
    """
  input = """
    trace just straight enough
    0 down a 100 100
    200 move a 128 51
    250 up a
    trace askew
    0 down a 100 100
    100 move a 130 60
    250 up a
    trace round the corner
    0 down a 100 100
    300 move a 150 100
    600 up a 150 150
    """
  expected = """
    == just straight enough ==
    touch 1: finger a, down at 0ms
      winner: swipe_up, certain at 250ms
        matched at 250ms: touch 1 lifted after 50ms (line 4)
      out:
        corner  200ms  touch 1 veered 60.26deg from right, limit 45deg (line 7)

    == askew ==
    touch 1: finger a, down at 0ms
      no winner
      out:
        swipe_up  100ms  touch 1 veered 36.87deg from up, limit 30deg (line 3)
        corner    100ms  touch 1 veered 53.13deg from right, limit 45deg (line 7)

    == round the corner ==
    touch 1: finger a, down at 0ms
      winner: corner, certain at 600ms
        matched at 600ms: touch 1 lifted after 0ms (line 9)
      out:
        swipe_up  200ms  time ran out: moved 0px, needs 50px in 200ms (line 3)

    """
  with_tool(() => {
    expect run_with(defined, input) == CommandResult { stdout: expected }
  })
}

test "two fingers that slide side by side pinch only if their moves have different times"
    with scenarios {
  defined = """
    gesture pinch_in
      press
      press within 100ms
      pinch 30px
      start
      lift
    gesture pan
      press
      press within 100ms
      move 30px
    """
  input = """
    trace a pinch
    0 down a 100 100
    20 down b 200 100
    100 move a 115 100
    100 move b 185 100
    200 up b
    210 up a
    trace side by side
    0 down a 100 100
    20 down b 200 100
    100 move a 140 100
    100 move b 240 100
    200 up a
    200 up b
    trace side by side, at different times
    0 down a 100 100
    20 down b 200 100
    100 move a 140 100
    101 move b 240 100
    200 up a
    200 up b
    """
  expected = """
    == a pinch ==
    touch 1: finger a, down at 0ms
      winner: pinch_in, certain at 100ms
        matched at 100ms: pinched 30px, needs 30px (line 4)
        started at 100ms
        finished at 200ms
      out:
        pan  100ms  pinch_in won first: moved 15px, needs 30px (line 10)
    touch 2: finger b, down at 20ms
      winner: pinch_in (from touch 1)
      out:
        pinch_in  20ms  touch 1 was also on the glass (line 3)
        pan       20ms  touch 1 was also on the glass (line 9)

    == side by side ==
    touch 1: finger a, down at 0ms
      winner: pan, certain at 100ms
        matched at 100ms: moved 40px, needs 30px (line 10)
      out:
        pinch_in  100ms  pan won first: pinched 0px, needs 30px (line 4)
    touch 2: finger b, down at 20ms
      winner: pan (from touch 1)
      out:
        pinch_in  20ms  touch 1 was also on the glass (line 3)
        pan       20ms  touch 1 was also on the glass (line 9)

    == side by side, at different times ==
    touch 1: finger a, down at 0ms
      winner: pinch_in, certain at 100ms
        matched at 100ms: pinched 40px, needs 30px (line 4)
        started at 100ms
        finished at 200ms
      out:
        pan  100ms  pinch_in won first: moved 0px, needs 30px (line 10)
    touch 2: finger b, down at 20ms
      winner: pinch_in (from touch 1)
      out:
        pinch_in  20ms  touch 1 was also on the glass (line 3)
        pan       20ms  touch 1 was also on the glass (line 9)

    """
  with_tool(() => {
    expect run_with(defined, input) == CommandResult { stdout: expected }
  })
}
