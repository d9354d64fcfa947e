// What the gestures in examples/ make of the recordings there, and of some others.
import server/scenarios { CommandResult, run_command, write_file }
import ../main { with_tool }
import ../shorthand { unfold_lines }

fn winners(arguments: Str) -> List<Text> {
  result = run_command(arguments)
  expect result.exit_code == 0
  result.stdout.lines()
    .filter(line => line.contains("certain at"))
    .map(line => { Text(line.trim_prefix("  winner: ").cut(',').0) })
}

test "the report shows why a shaky tap became a drag" with scenarios {
  expected = """
    == a shaky tap ==
    touch 1: finger index, down at 0ms
      winner: drag, certain at 150ms
        matched at 120ms: moved 12.04px, needs 10px (line 22)
        waited until 150ms for swipe_left
        started at 150ms
        finished at 210ms
      out:
        tap         120ms  touch 1 drifted 12.04px, limit 10px (line 5)
        double_tap  120ms  touch 1 drifted 12.04px, limit 10px (line 10)
        long_press  120ms  touch 1 drifted 12.04px, limit 10px (line 16)
        swipe_left  150ms  time ran out: moved 12.04px, needs 80px in 150ms (line 29)
        zoom_in     150ms  time ran out: no press in 150ms (line 34)
    meant tap: read as drag

    """
  with_tool(() => {
    expect run_command("standard.gestures shaky.trace") == CommandResult { stdout: expected }
  })
}

test "the standard gestures suit a steady hand, and misread an unsteady one" with scenarios {
  with_tool(() => {
    expect winners("standard.gestures steady.trace")
      == ["tap", "double_tap", "long_press", "drag", "swipe_left", "zoom_in"]
    expect winners("standard.gestures shaky.trace unsteady.trace")
      == ["drag", "long_press", "long_press", "drag"]
  })
}

test "the forgiving gestures suit both" with scenarios {
  with_tool(() => {
    expect winners("forgiving.gestures steady.trace")
      == ["tap", "double_tap", "long_press", "drag", "swipe_left", "zoom_in"]
    expect winners("forgiving.gestures shaky.trace unsteady.trace") == ["tap", "tap", "tap", "drag"]
  })
}

test "only the forgiving drag survives a finger that skips" with scenarios {
  expected = """
        started at 300ms
        carried on at 632ms: touch 2 landed 5px away after 32ms (line 29)
        finished at 1050ms
    """
  with_tool(() => {
    expect winners("standard.gestures skipping.trace") == ["drag", "drag"]
    expect winners("forgiving.gestures skipping.trace") == ["drag"]
    expect run_command("forgiving.gestures skipping.trace").stdout.contains(expected)
  })
}

test "a recording that's clipped during a double tap has no winner" with scenarios {
  with_tool(() => {
    write_file("clipped", "0 down i 100 100\n80 up i\n200 down i 102 100")
    expect winners("standard.gestures clipped").is_empty()
  })
}

test "the run in README.md finds a better limit for the example recordings" with scenarios {
  files =
    "forgiving.gestures shaky.trace skipping.trace steady.trace trembling.trace unsteady.trace"
  expected = """
    as written: 12 right
    tremor=20px: 12 right, 0 fixed, 0 broken
    tremor=25px: 12 right, 0 fixed, 0 broken
    tremor=30px: 13 right, 1 fixed, 0 broken
    tremor=35px: 14 right, 2 fixed, 0 broken
    tremor=40px: 13 right, 2 fixed, 1 broken
    best: tremor=35px
    14 of 14 right, 0 unlabelled
    tap: 6 of 6 right
    drag: 4 of 4 right
    double_tap: 1 of 1 right
    long_press: 1 of 1 right
    swipe_left: 1 of 1 right
    zoom_in: 1 of 1 right

    """
  with_tool(() => {
    expect run_command("--try tremor=20px..40px/5px {files}") == CommandResult { stdout: expected }
  })
}

const readme: [u8] = embed "../../README.md"

test "each command in README.md prints what's shown under it" with scenarios {
  all_traces = "shaky.trace skipping.trace steady.trace trembling.trace unsteady.trace"
  blocks = readme.utf8_lossy().split_text("\n    $ tmp/main ").map(block => Text(block))[1..]
  expect blocks.size == 5
  with_tool(() => {
    for block in blocks {
      (arguments, some(shown)) = block.cut_text("\n\n").0.cut('\n') else panic("it has output")
      expected = shown.lines().map(line => "{line.trim_prefix("    ")}\n").join("")
      expect run_command(arguments.replace("examples/", "").replace("*.trace", all_traces))
        == CommandResult { stdout: expected }
    }
  })
}

// Says what the example gestures make of some points, in which a semicolon stands for a line break.
fn reading_of(gestures: Str, points: Str) -> Text {
  report = run_command("{gestures}.gestures -", input: unfold_lines("meant (nothing); {points}"))
  report.stdout.trim_end().cut_text("read as ").1 else "(nothing)"
}

// If one of these is mended, README.md's Limits has to change too.
test "the misreadings that README.md warns of are real" with scenarios {
  with_tool(() => {
    tap = "0 down a 0 0; 100 up a; 130 down a 0 2; 250 up a"
    long_press = "0 down a 0 0; 800 up a; 830 down a 1 0; 1600 up a"
    expect reading_of("forgiving", tap) == "double_tap"
    expect reading_of("forgiving", long_press) == "double_tap"

    zoom = "0 down a 0 0; 20 down b 100 0; 200 move b 160 0; 400 up b; 430 down b 162 0;"
      + "600 move b 220 0; 800 up a; 800 up b"
    expect reading_of("forgiving", zoom) == "zoom_in drag"

    early_skip = "0 down a 0 0; 100 up a 0 10; 130 down a 0 12; 600 up a 0 200"
    expect reading_of("forgiving", early_skip) == "tap drag"

    overlap = "0 down a 0 0; 200 move a 0 120; 600 down b 0 124; 600 up a; 1000 up b 0 220"
    expect reading_of("forgiving", overlap) == "drag drag"

    thumb = "0 down t 20 700; 200 down a 200 300; 600 move a 260 240; 900 up a; 2000 up t"
    expect reading_of("forgiving", thumb) == "zoom_in"

    slide = "0 down a 0 0; 20 down b 100 0; 100 move b 132 0; 101 move a 32 0; 300 up a; 300 up b"
    expect reading_of("standard", slide) == "zoom_in"

    lost_lift = "0 down x 0 0; 1000 down a 200 300; 1050 up a; 2000 down b 200 300; 2050 up b"
    expect reading_of("standard", lost_lift) == "long_press (cancelled)"
  })
}
