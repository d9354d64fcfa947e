// Touches that the system cancels.
import server/scenarios { CommandResult }
import ../main { run_with, with_tool }
import ./samples { drag_and_zoom, tap_and_skipping_drag }

test "a zoom can't win by a move that's written after its touch is cancelled" with scenarios {
  input = """
    trace a thumb twitches before a cancel
    0 down t 20 700
    1000 down a 200 300
    1050 down b 300 300
    1200 move t 21 700
    1200 cancel a
    1200 move b 360 300
    1300 up b
    1400 up t
    trace the cancelled finger twitches
    0 down a 200 300
    50 down b 300 300
    200 move a 201 300
    200 cancel a
    200 move b 360 300
    300 up b
    trace the spread comes first
    0 down a 200 300
    50 down b 300 300
    200 move b 360 300
    200 cancel a
    300 up b
    """
  expected = """
    == a thumb twitches before a cancel ==
    touch 1: finger t, down at 0ms
      no winner
      out:
        zoom_in   300ms  time ran out: no press in 300ms (line 11)
        drag     1200ms  touch 3 wasn't resting: it moved 60px, limit 24px (line 3)
    touch 2: finger a, down at 1000ms
      no winner
      out:
        drag     1200ms  the system cancelled touch 2 (line 3)
        zoom_in  1200ms  the system cancelled touch 2 (line 12)
    touch 3: finger b, down at 1050ms
      winner: drag, certain at 1300ms
        matched at 1200ms: moved 60px, needs 24px (line 3)
        waited until 1300ms for zoom_in
        started at 1300ms
        finished at 1350ms
      out:
        zoom_in  1300ms  touch 3 lifted too soon: no press in 250ms (line 11)

    == the cancelled finger twitches ==
    touch 1: finger a, down at 0ms
      no winner
      out:
        drag     200ms  the system cancelled touch 1 (line 3)
        zoom_in  200ms  the system cancelled touch 1 (line 12)
    touch 2: finger b, down at 50ms
      winner: drag, certain at 300ms
        matched at 200ms: moved 60px, needs 24px (line 3)
        waited until 300ms for zoom_in
        started at 300ms
        finished at 350ms
      out:
        zoom_in  300ms  touch 2 lifted too soon: no press in 250ms (line 11)

    == the spread comes first ==
    touch 1: finger a, down at 0ms
      winner: zoom_in, certain at 200ms
        matched at 200ms: spread 60px, needs 48px (line 12)
        started at 200ms
        cancelled at 200ms: the system cancelled touch 1 (line 14)
      out:
        drag  200ms  touch 2 wasn't resting: it moved 60px, limit 24px (line 3)
    touch 2: finger b, down at 50ms
      winner: zoom_in (from touch 1)
      out:
        drag     200ms  zoom_in (from touch 1) won first: no lift in 0ms (line 5)
        zoom_in  200ms  zoom_in (from touch 1) won first: no press in 150ms (line 11)

    """
  with_tool(() => {
    expect run_with(drag_and_zoom, input) == CommandResult { stdout: expected }
  })
}

test "a drag that has carried on can still be cancelled" with scenarios {
  input = """
    trace cancelled after a skip
    meant drag
    0 down a 0 0
    100 move a 50 0
    200 up a 100 0
    230 down a 100 0
    300 cancel a
    trace cut short after a skip
    0 down a 0 0
    100 move a 50 0
    200 up a 100 0
    230 down a 100 0
    400 move a 150 0
    """
  expected = """
    == cancelled after a skip ==
    touch 1: finger a, down at 0ms
      winner: drag, certain at 100ms
        matched at 100ms: moved 50px, needs 10px (line 7)
        started at 100ms
        carried on at 230ms: touch 2 landed 0px away after 30ms (line 9)
        cancelled at 300ms: the system cancelled touch 2 (line 9)
      out:
        tap  100ms  touch 1 drifted 50px, limit 10px (line 3)
    touch 2: finger a, down at 230ms
      winner: drag (from touch 1)
      out:
        tap   230ms  drag (from touch 1) won first: no lift in 0ms (line 3)
        drag  230ms  drag (from touch 1) won first: moved 0px, needs 10px (line 7)
    meant drag: read as drag (cancelled)

    == cut short after a skip ==
    touch 1: finger a, down at 0ms
      winner: drag, certain at 100ms
        matched at 100ms: moved 50px, needs 10px (line 7)
        started at 100ms
        carried on at 230ms: touch 2 landed 0px away after 30ms (line 9)
        cancelled at 400ms: the trace ended: no lift in 300ms (line 9)
      out:
        tap  100ms  touch 1 drifted 50px, limit 10px (line 3)
    touch 2: finger a, down at 230ms
      winner: drag (from touch 1)
      out:
        tap   230ms  drag (from touch 1) won first: no lift in 0ms (line 3)
        drag  230ms  drag (from touch 1) won first: moved 0px, needs 10px (line 7)

    """
  with_tool(() => {
    expect run_with(tap_and_skipping_drag, input) == CommandResult { stdout: expected }
  })
}
