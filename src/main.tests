// These tests run the real main on a simulated machine.
import server/scenarios { CommandResult, run_command, write_file }
import ./command/samples { drag_and_zoom }

const examples = embed "../examples/"

pub fn with_tool(scene: fn()) {
  scenarios.run(main, autostart: false, () => {
    for (name, contents) in examples { write_file(name, contents) }
    scene()
  })
}

// Runs the command on the gestures in `definitions`, as the file g, with `input` as standard input.
pub fn run_with(
  definitions: Str,
  input: Str,
  options: Str = "",
  files: Str = "-",
) -> CommandResult {
  write_file("g", definitions)
  run_command("{options} g {files}", input)
}

fn winners(arguments: Str) -> List<Text> {
  result = run_command(arguments)
  expect result.exit_code == 0
  result.stdout.lines()
    .filter(line => line.contains("certain at"))
    .map(line => { Text(line.trim_prefix("  winner: ").cut(',').0) })
}

test "the report shows why a shaky tap became a drag" with scenarios {
  expected = """
    == a shaky tap ==
    touch 1: finger index, down at 0ms
      winner: drag, certain at 150ms
        matched at 120ms: moved 12.04px, needs 10px (line 22)
        waited until 150ms for swipe_left
        started at 150ms
        finished at 210ms
      out:
        tap         120ms  touch 1 drifted 12.04px, limit 10px (line 5)
        double_tap  120ms  touch 1 drifted 12.04px, limit 10px (line 10)
        long_press  120ms  touch 1 drifted 12.04px, limit 10px (line 16)
        swipe_left  150ms  time ran out: moved 12.04px, needs 80px in 150ms (line 29)
        zoom_in     150ms  time ran out: no press in 150ms (line 34)
    meant tap: read as drag

    """
  with_tool(() => {
    expect run_command("standard.gestures shaky.trace") == CommandResult { stdout: expected }
  })
}

test "the standard gestures suit a steady hand, and misread an unsteady one" with scenarios {
  with_tool(() => {
    expect winners("standard.gestures steady.trace")
      == ["tap", "double_tap", "long_press", "drag", "swipe_left", "zoom_in"]
    expect winners("standard.gestures shaky.trace unsteady.trace")
      == ["drag", "long_press", "long_press", "drag"]
  })
}

test "the forgiving gestures suit both" with scenarios {
  with_tool(() => {
    expect winners("forgiving.gestures steady.trace")
      == ["tap", "double_tap", "long_press", "drag", "swipe_left", "zoom_in"]
    expect winners("forgiving.gestures shaky.trace unsteady.trace") == ["tap", "tap", "tap", "drag"]
  })
}

test "only the forgiving drag survives a finger that skips" with scenarios {
  expected = """
        started at 300ms
        carried on at 632ms: touch 2 landed 5px away after 32ms (line 29)
        finished at 1050ms
    """
  with_tool(() => {
    expect winners("standard.gestures skipping.trace") == ["drag", "drag"]
    expect winners("forgiving.gestures skipping.trace") == ["drag"]
    expect run_command("forgiving.gestures skipping.trace").stdout.contains(expected)
  })
}

test "a recording that's clipped during a double tap has no winner" with scenarios {
  with_tool(() => {
    write_file("clipped", "0 down i 100 100\n80 up i\n200 down i 102 100")
    expect winners("standard.gestures clipped").is_empty()
  })
}

test "a dash reads a trace from standard input" with scenarios {
  with_tool(() => {
    expect run_command("standard.gestures -", input: "0 down a 1 1\n9 up a").stdout
      .starts_with("== standard input ==\ntouch 1: finger a, down at 0ms\n  winner: tap,")
  })
}

test "a mistake names its file and line, and nothing is reported" with scenarios {
  with_tool(() => {
    write_file("bad", "\n0 up a")
    write_file("empty", "")
    expect run_command("standard.gestures shaky.trace bad")
      == CommandResult { exit_code: 1, stderr: "gestures: bad:2: finger `a` isn't down\n" }
    expect run_command("empty shaky.trace")
      == CommandResult { exit_code: 1, stderr: "gestures: empty: there are no gestures\n" }
  })
}

test "a missing file or argument exits with 2" with scenarios {
  with_tool(() => {
    expect run_command("standard.gestures x")
      == CommandResult { exit_code: 2, stderr: "gestures: \"x\": no such file or folder\n" }
    expect run_command("standard.gestures").exit_code == 2
  })
}

// A ghost that never lifts, and then this many more fingers.
fn crowd(others: Int) -> Text {
  var text = "trace crowd\n0 down ghost 0 0\n"
  for finger in 1..=others { text.add("{finger * 10} down f{finger} {finger * 30} 0\n") }
  text
}

test "twenty fingers may be down at once, and a trace with one more is refused" with scenarios {
  var expected = "== crowd ==\n"
  for touch in 1..=21 {
    finger = match touch {
      1 => "ghost"
      21 => "f1"
      else => "f{touch - 1}"
    }

    time = "{(touch - 1) * 10}ms"
    expected.add("touch {touch}: finger {finger}, down at {time}\n")
    expected.add("  winner: touch, certain at {time}\n")
    expected.add("    matched at {time}: touch {touch} landed (line 2)\n")
  }

  refusal = "more than 20 fingers are down at once, and `ghost` has been down longest"
  defined = "gesture touch\n  press\n  allow resting 10px\n"
  with_tool(() => {
    expect run_with(defined, "{crowd(19)}200 up f1\n200 down f1 30 0\n")
      == CommandResult { stdout: expected }
    expect run_with(defined, crowd(20))
      == CommandResult { exit_code: 1, stderr: "gestures: standard input:22: {refusal}\n" }
  })
}

test "the run in README.md finds a better limit for the example recordings" with scenarios {
  files =
    "forgiving.gestures shaky.trace skipping.trace steady.trace trembling.trace unsteady.trace"
  expected = """
    as written: 12 right
    tremor=20px: 12 right, 0 fixed, 0 broken
    tremor=25px: 12 right, 0 fixed, 0 broken
    tremor=30px: 13 right, 1 fixed, 0 broken
    tremor=35px: 14 right, 2 fixed, 0 broken
    tremor=40px: 13 right, 2 fixed, 1 broken
    best: tremor=35px
    14 of 14 right, 0 unlabelled
    tap: 6 of 6 right
    drag: 4 of 4 right
    double_tap: 1 of 1 right
    long_press: 1 of 1 right
    swipe_left: 1 of 1 right
    zoom_in: 1 of 1 right

    """
  with_tool(() => {
    expect run_command("--try tremor=20px..40px/5px {files}") == CommandResult { stdout: expected }
  })
}

test "a zoom can't win by a move that's written after its touch is cancelled" with scenarios {
  input = """
    trace a thumb twitches before a cancel
    0 down t 20 700
    1000 down a 200 300
    1050 down b 300 300
    1200 move t 21 700
    1200 cancel a
    1200 move b 360 300
    1300 up b
    1400 up t
    trace the cancelled finger twitches
    0 down a 200 300
    50 down b 300 300
    200 move a 201 300
    200 cancel a
    200 move b 360 300
    300 up b
    trace the spread comes first
    0 down a 200 300
    50 down b 300 300
    200 move b 360 300
    200 cancel a
    300 up b
    """
  expected = """
    == a thumb twitches before a cancel ==
    touch 1: finger t, down at 0ms
      no winner
      out:
        zoom_in   300ms  time ran out: no press in 300ms (line 11)
        drag     1200ms  touch 3 wasn't resting: it moved 60px, limit 24px (line 3)
    touch 2: finger a, down at 1000ms
      no winner
      out:
        drag     1200ms  the system cancelled touch 2 (line 3)
        zoom_in  1200ms  the system cancelled touch 2 (line 12)
    touch 3: finger b, down at 1050ms
      winner: drag, certain at 1300ms
        matched at 1200ms: moved 60px, needs 24px (line 3)
        waited until 1300ms for zoom_in
        started at 1300ms
        finished at 1350ms
      out:
        zoom_in  1300ms  touch 3 lifted too soon: no press in 250ms (line 11)

    == the cancelled finger twitches ==
    touch 1: finger a, down at 0ms
      no winner
      out:
        drag     200ms  the system cancelled touch 1 (line 3)
        zoom_in  200ms  the system cancelled touch 1 (line 12)
    touch 2: finger b, down at 50ms
      winner: drag, certain at 300ms
        matched at 200ms: moved 60px, needs 24px (line 3)
        waited until 300ms for zoom_in
        started at 300ms
        finished at 350ms
      out:
        zoom_in  300ms  touch 2 lifted too soon: no press in 250ms (line 11)

    == the spread comes first ==
    touch 1: finger a, down at 0ms
      winner: zoom_in, certain at 200ms
        matched at 200ms: spread 60px, needs 48px (line 12)
        started at 200ms
        cancelled at 200ms: the system cancelled touch 1 (line 14)
      out:
        drag  200ms  touch 2 wasn't resting: it moved 60px, limit 24px (line 3)
    touch 2: finger b, down at 50ms
      winner: zoom_in (from touch 1)
      out:
        drag     200ms  zoom_in (from touch 1) won first: no lift in 0ms (line 5)
        zoom_in  200ms  zoom_in (from touch 1) won first: no press in 150ms (line 11)

    """
  with_tool(() => {
    expect run_with(drag_and_zoom, input) == CommandResult { stdout: expected }
  })
}
