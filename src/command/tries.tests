// Scoring with other values for a `let`, by `--try`.
import server/scenarios { CommandResult, write_file }
import ../main { run_with, with_tool }
import ./samples { tap_and_drag, tap_and_spare }

test "the best of the tried values has the most right, then the fewest broken, and is first"
    with scenarios {
  options = "--try tremor=25px,10px..21px/5px,12.50px"
  input = """
    trace shaky 12
    meant tap
    0 down i 100 100
    50 move i 112 100
    100 up i
    trace shaky 22
    meant tap
    0 down i 100 100
    50 move i 122 100
    100 up i
    trace short drag
    meant drag
    0 down i 100 100
    50 move i 121 100
    100 up i
    trace long drag
    meant drag
    0 down i 100 100
    50 move i 190 100
    100 up i
    trace no label
    0 down i 100 100
    100 up i
    """
  expected = """
    as written: 2 right
    tremor=25px: 3 right, 2 fixed, 1 broken
    tremor=10px: 2 right, 0 fixed, 0 broken
    tremor=15px: 3 right, 1 fixed, 0 broken
    tremor=20px: 3 right, 1 fixed, 0 broken
    tremor=12.5px: 3 right, 1 fixed, 0 broken
    best: tremor=15px
    3 of 4 right, 1 unlabelled
    tap: 1 of 2 right
      1 read as drag, first: shaky 22
    drag: 2 of 2 right

    """
  with_tool(() => {
    expect run_with(tap_and_drag, input, options) == CommandResult { stdout: expected }
  })
}

test "the file as written is best unless something gets more right" with scenarios {
  input = """
    trace shaky 22
    meant tap
    0 down i 100 100
    50 move i 122 100
    100 up i
    trace short drag
    meant drag
    0 down i 100 100
    50 move i 121 100
    100 up i
    """
  expected = """
    as written: 1 right
    tremor=5px: 1 right, 0 fixed, 0 broken
    tremor=25px: 1 right, 1 fixed, 1 broken
    tremor=5px: 1 right, 0 fixed, 0 broken
    best: as written
    1 of 2 right, 0 unlabelled
    tap: 0 of 1 right
      1 read as drag, first: shaky 22
    drag: 1 of 1 right

    """
  with_tool(() => {
    expect run_with(tap_and_drag, input, "--try tremor=5px,25px,5px {each("", "--score")}")
      == CommandResult { stdout: expected }
    expect scenarios.read_file("g") == tap_and_drag
  })
}

test "several tries make every combination" with scenarios {
  options = "--try tremor=8px,16px --try linger=400ms..1000ms/200ms --score"
  input = """
    trace shaky
    meant tap
    0 down i 100 100
    50 move i 112 100
    100 up i
    trace slow
    meant tap
    0 down i 100 100
    700 up i
    trace slow and shaky
    meant tap
    0 down i 100 100
    50 move i 114 100
    800 up i
    trace a rest
    meant (nothing)
    0 down i 100 100
    900 up i
    trace drag
    meant drag
    0 down i 100 100
    50 move i 160 100
    300 up i
    """
  expected = """
    as written: 2 right
    tremor=8px linger=400ms: 2 right, 0 fixed, 0 broken
    tremor=8px linger=600ms: 2 right, 0 fixed, 0 broken
    tremor=8px linger=800ms: 3 right, 1 fixed, 0 broken
    tremor=8px linger=1000ms: 2 right, 1 fixed, 1 broken
    tremor=16px linger=400ms: 3 right, 1 fixed, 0 broken
    tremor=16px linger=600ms: 3 right, 1 fixed, 0 broken
    tremor=16px linger=800ms: 5 right, 3 fixed, 0 broken
    tremor=16px linger=1000ms: 4 right, 3 fixed, 1 broken
    best: tremor=16px linger=800ms
    5 of 5 right, 0 unlabelled
    tap: 3 of 3 right
    (nothing): 1 of 1 right
    drag: 1 of 1 right

    """
  with_tool(() => {
    expect run_with(tap_and_drag, input, options) == CommandResult { stdout: expected }
  })
}

test "a skip's limits can be tried" with scenarios {
  defined = """
    let skip = 20ms
    let reach = 30px
    gesture tap
      press
      lift within 300ms drift 10px

    gesture drag
      press
      move 10px
      start
      lift for skip near reach
    """
  input = """
    trace a skip
    meant drag
    0 down a 0 0
    100 move a 50 0
    200 up a 100 0
    232 down a 105 0
    300 move a 150 0
    400 up a
    trace a drag and then a tap
    meant drag tap
    0 down a 0 0
    100 move a 50 0
    200 up a 100 0
    320 down a 100 0
    400 up a
    """
  expected = """
    as written: 1 right
    skip=30ms: 1 right, 0 fixed, 0 broken
    skip=60ms: 2 right, 1 fixed, 0 broken
    skip=120ms: 1 right, 1 fixed, 1 broken
    best: skip=60ms
    2 of 2 right, 0 unlabelled
    drag: 1 of 1 right
    drag tap: 1 of 1 right

    """
  with_tool(() => {
    expect run_with(defined, input, "--try skip=30ms,60ms,120ms")
      == CommandResult { stdout: expected }
  })
}

test "a lone label, a named trace with no points and a spare `let` are all accepted"
    with scenarios {
  input = "trace untouched\nmeant (nothing)\ntrace shaky\nmeant tap\n0 down a 0 0\n50 up a 15 0\n"
  expected = """
    as written: 2 right
    tremor=20px: 3 right, 1 fixed, 0 broken
    best: tremor=20px
    3 of 3 right, 0 unlabelled
    (nothing): 2 of 2 right
    tap: 1 of 1 right

    """
  with_tool(() => {
    write_file("n.trace", "meant (nothing)\n")
    expect run_with(tap_and_spare, input, "--try tremor=20px", files: "n.trace -")
      == CommandResult { stdout: expected }
  })
}

test "a value in another unit is a wrong argument" with scenarios {
  wanted =
    "a distance, such as 10px, above 0 and at most 1000000px, with at most two decimal places"
  input = "trace fine\nmeant tap\n0 down i 100 100\n100 up i\n"
  with_tool(() => {
    expect run_with(tap_and_drag, input, "--try tremor=16px,400ms") == CommandResult {
      exit_code: 2,
      stderr: "gestures: --try: expected {wanted}, but found `400ms`\n",
    }
  })
}

test "trying a `let` that no gesture uses is a wrong argument" with scenarios {
  input = each("meant tap\n0 down a 0 0\n50 up a 15 0\n", "not a trace")
  refusal = "gestures: --try: a `let` defines `spare`, but no gesture uses it\n"
  with_tool(() => {
    expect run_with(tap_and_spare, input, "--try tremor=20px --try spare=30px")
      == CommandResult { exit_code: 2, stderr: refusal }
  })
}

test "too many combinations are refused at once, before any trace is read" with scenarios {
  options = "--try tremor=0.01px..1000000px/0.01px --try linger=1ms..86400000ms/0.01ms"
  input = each("trace fine\nmeant tap\n0 down i 100 100\n100 up i\n", "not a trace")
  refusal = "gestures: --try: there are more than 1,000 combinations\n"
  with_tool(() => {
    expect run_with(tap_and_drag, input, options) == CommandResult { exit_code: 2, stderr: refusal }
  })
}
