// The `meant` lines that label traces, and the tally that `--score` makes of them.
import server/scenarios { CommandResult, run_command, write_file }
import ../main { run_with, with_tool }
import ./samples { tap_and_drag, tap_and_spare }

test "a labelled trace's report ends with how it was read" with scenarios {
  input = """
    meant tap
    0 down i 100 100
    80 up i
    trace shaky
    meant tap
    0 down i 100 100
    50 move i 112 100
    100 up i
    trace no label
    0 down i 100 100
    100 up i
    trace clipped
    meant drag
    0 down i 100 100
    50 move i 140 100
    trace untouched
    meant (nothing)
    """
  expected = """
    == standard input ==
    touch 1: finger i, down at 0ms
      winner: tap, certain at 80ms
        matched at 80ms: touch 1 lifted after 80ms (line 5)
      out:
        drag  80ms  touch 1 lifted too soon: moved 0px, needs 10px (line 9)
    meant tap: right

    == shaky ==
    touch 1: finger i, down at 0ms
      winner: drag, certain at 50ms
        matched at 50ms: moved 12px, needs 10px (line 9)
        started at 50ms
        finished at 100ms
      out:
        tap  50ms  touch 1 drifted 12px, limit 10px (line 5)
    meant tap: read as drag

    == no label ==
    touch 1: finger i, down at 0ms
      winner: tap, certain at 100ms
        matched at 100ms: touch 1 lifted after 100ms (line 5)
      out:
        drag  100ms  touch 1 lifted too soon: moved 0px, needs 10px (line 9)

    == clipped ==
    touch 1: finger i, down at 0ms
      winner: drag, certain at 50ms
        matched at 50ms: moved 40px, needs 10px (line 9)
        started at 50ms
        cancelled at 50ms: the trace ended: no lift in 0ms (line 11)
      out:
        tap  50ms  touch 1 drifted 40px, limit 10px (line 5)
    meant drag: read as drag (cancelled)

    == untouched ==
    meant (nothing): right

    """
  with_tool(() => {
    expect run_with(tap_and_drag, input) == CommandResult { stdout: expected }
  })
}

test "a wrong label is a mistake at its line, with or without options" with scenarios {
  recorded = """
    trace fine
    meant tap
    0 down i 100 100
    100 up i
    trace typo
    meant tpa
    0 down i 100 100
    100 up i
    """
  options = each("", "--score", "--try tremor=5px")
  with_tool(() => {
    write_file("t.trace", recorded)
    expect run_with(tap_and_drag, "", options, files: "t.trace")
      == CommandResult { exit_code: 1, stderr: "gestures: t.trace:6: no gesture is named `tpa`\n" }
  })
}

test "a label above the first `trace` line is a mistake at its own line" with scenarios {
  recorded = "# recorded on Monday\nmeant tap\n\ntrace one\n0 down a 0 0\n50 up a\n"
  refusal = "gestures: t.trace:2: this label belongs under its `trace` line\n"
  with_tool(() => {
    write_file("t.trace", recorded)
    expect run_with(tap_and_spare, "", each("", "--score", "--try tremor=5px"), files: "t.trace")
      == CommandResult { exit_code: 1, stderr: refusal }
  })
}

test "--score prints one tally for all the files" with scenarios {
  two_fingers = "gesture two_finger_tap\n  press\n  press within 50ms\n  lift\n  lift\n"
  recorded = """
    trace a slow tap
    meant tap
    0 down i 100 100
    600 up i
    trace a shaky tap
    meant tap
    0 down i 100 100
    50 move i 112 100
    100 up i
    trace no label
    0 down i 100 100
    100 up i
    trace a brush
    meant (nothing)
    0 down i 100 100
    20 up i
    trace two fingers
    meant two_finger_tap
    0 down a 0 0
    20 down b 50 0
    500 up a
    510 up b
    """
  input = """
    trace a clean tap
    meant tap
    0 down i 100 100
    100 up i
    trace another shaky tap
    meant tap
    0 down i 100 100
    50 move i 115 100
    100 up i
    trace beside a thumb
    meant tap
    0 down t 0 700
    100 down i 100 100
    200 up i
    300 up t
    trace rejected
    meant drag
    0 down i 100 100
    50 move i 140 100
    100 cancel i
    trace tap then drag
    meant tap drag
    0 down i 0 0
    80 up i
    500 down i 0 0
    600 up i 40 0
    trace drag then tap
    meant tap drag
    0 down i 0 0
    80 up i 40 0
    500 down i 0 0
    600 up i
    """
  expected = """
    3 of 10 right, 1 unlabelled
    tap: 1 of 5 right
      2 read as drag, first: a shaky tap
      1 read as (nothing), first: a slow tap
      1 read as tap tap, first: beside a thumb
    (nothing): 0 of 1 right
      1 read as tap, first: a brush
    two_finger_tap: 1 of 1 right
    drag: 0 of 1 right
      1 read as drag (cancelled), first: rejected
    tap drag: 1 of 2 right
      1 read as drag tap, first: drag then tap

    """
  with_tool(() => {
    write_file("a.trace", recorded)
    expect run_with(tap_and_drag + two_fingers, input, "--score", files: "a.trace -")
      == CommandResult { stdout: expected }
  })
}

test "with no labels, the tally is one line" with scenarios {
  with_tool(() => {
    expect run_with(tap_and_drag, "0 down a 0 0\ntrace b\ntrace c", "--score")
      == CommandResult { stdout: "0 of 0 right, 3 unlabelled\n" }
  })
}

test "a file that's given twice is counted twice, as it's reported twice" with scenarios {
  expected = "0 of 2 right, 0 unlabelled\ntap: 0 of 2 right\n  2 read as drag, first: a shaky tap\n"
  with_tool(() => {
    expect run_command("--score standard.gestures shaky.trace shaky.trace")
      == CommandResult { stdout: expected }
  })
}
