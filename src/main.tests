// These tests run the real main on a simulated machine. Here are those of its files, arguments and
// exit codes. Each feature has a file in command/, which uses the two helpers below.
import server/scenarios { CommandResult, run_command, write_file }

const examples = embed "../examples/"

// The machine begins with the files in examples/.
pub fn with_tool(scene: fn()) {
  scenarios.run(main, autostart: false, () => {
    for (name, contents) in examples { write_file(name, contents) }
    scene()
  })
}

// Runs the command on the gestures in `definitions`, as the file g, with `input` as standard input.
pub fn run_with(
  definitions: Str,
  input: Str,
  options: Str = "",
  files: Str = "-",
) -> CommandResult {
  write_file("g", definitions)
  run_command("{options} g {files}", input)
}

test "a dash reads a trace from standard input" with scenarios {
  with_tool(() => {
    expect run_command("standard.gestures -", input: "0 down a 1 1\n9 up a").stdout
      .starts_with("== standard input ==\ntouch 1: finger a, down at 0ms\n  winner: tap,")
  })
}

test "a device's own file is read, with its numbers rounded and its comments dropped"
    with scenarios {
  lines = [
    "\u{feff}# a device's own numbers",
    "trace tap #1",
    "meant tap",
    "",
    "1800000000000.004 down 7 -0.004 0  # landed",
    "1800000000016.667 move 7 6.002 8.001",
    "1800000000080 up 7",
    "trace tap #2",
    "meant tap",
    "0 down 7 0 0",
    "80 up 7 6.006 8.006",
  ]
  expected = """
    == tap ==
    touch 1: finger 7, down at 1800000000000ms
      winner: tap, certain at 1800000000080ms
        matched at 1800000000080ms: touch 1 lifted after 80ms (line 3)
    meant tap: right

    == tap ==
    touch 1: finger 7, down at 0ms
      no winner
      out:
        tap  80ms  touch 1 drifted 10.01px, limit 10px (line 3)
    meant tap: read as (nothing)

    """
  with_tool(() => {
    expect run_with(
      "gesture tap\npress\nlift within 80ms drift 10px\n",
      lines.join("\r\n") + "\r\n",
    ) == CommandResult { stdout: expected }
  })
}

test "a mistake names its file and line, and nothing is reported" with scenarios {
  with_tool(() => {
    write_file("bad", "\n0 up a")
    write_file("empty", "")
    expect run_command("standard.gestures shaky.trace bad")
      == CommandResult { exit_code: 1, stderr: "gestures: bad:2: finger `a` isn't down\n" }
    expect run_command("empty shaky.trace")
      == CommandResult { exit_code: 1, stderr: "gestures: empty: there are no gestures\n" }
  })
}

const tap = "gesture tap\npress\nlift\n"
const one_tap = "0 down a 0 0\n50 up a\n"

test "gestures that yield in a circle are a mistake" with scenarios {
  defined = "{tap}yield to hold\ngesture hold\npress\nwait 500ms\nyield to tap\n"
  refusal = "gestures: g:1: these gestures would wait forever: tap -> hold -> tap\n"
  with_tool(() => {
    expect run_with(defined, one_tap) == CommandResult { exit_code: 1, stderr: refusal }
  })
}

test "a direction mark is a mistake, except in a comment" with scenarios {
  refusal = "gestures: t.trace:4: this line has a control character\n"
  with_tool(() => {
    write_file("t.trace", "trace fine # \u{200f}\n{one_tap}trace marked\u{200f}\n{one_tap}")
    expect run_with(tap, "", files: "t.trace") == CommandResult { exit_code: 1, stderr: refusal }
  })
}

test "a missing file or argument exits with 2" with scenarios {
  with_tool(() => {
    expect run_command("standard.gestures x")
      == CommandResult { exit_code: 2, stderr: "gestures: \"x\": no such file or folder\n" }
    expect run_command("standard.gestures").exit_code == 2
  })
}

test "nothing is reported if a later file is missing" with scenarios {
  refusal = "gestures: \"missing.trace\": no such file or folder\n"
  with_tool(() => {
    expect run_with(tap, one_tap, files: "- missing.trace")
      == CommandResult { exit_code: 2, stderr: refusal }
  })
}

// A ghost that never lifts, and then this many more fingers.
fn crowd(others: Int) -> Text {
  var text = "trace crowd\n0 down ghost 0 0\n"
  for finger in 1..=others { text.add("{finger * 10} down f{finger} {finger * 30} 0\n") }
  text
}

test "twenty fingers may be down at once, and a trace with one more is refused" with scenarios {
  var expected = "== crowd ==\n"
  for touch in 1..=21 {
    finger = match touch {
      1 => "ghost"
      21 => "f1"
      else => "f{touch - 1}"
    }

    time = "{(touch - 1) * 10}ms"
    expected.add("touch {touch}: finger {finger}, down at {time}\n")
    expected.add("  winner: touch, certain at {time}\n")
    expected.add("    matched at {time}: touch {touch} landed (line 2)\n")
  }

  refusal = "more than 20 fingers are down at once, and `ghost` has been down longest"
  defined = "gesture touch\n  press\n  allow resting 10px\n"
  with_tool(() => {
    expect run_with(defined, "{crowd(19)}200 up f1\n200 down f1 30 0\n")
      == CommandResult { stdout: expected }
    expect run_with(defined, crowd(20))
      == CommandResult { exit_code: 1, stderr: "gestures: standard input:22: {refusal}\n" }
  })
}
