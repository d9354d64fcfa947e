// Tries other values for the `let` lines of random gestures.
import random
import ./comparison { gestures_text, reported_reading, trace_text }
import ./language
import ./model
import ./random_inputs { random_gestures, random_points, small }
import ./sweep
import ./traces
import ./trials

// The names are also words that a file has in other roles, which are no use of a `let`.
test "a `let` can be tried just when its value makes a difference to the gestures" (seed: u64) {
  var rng = random.new(seed)
  plain = gestures_text(random_gestures(edit rng))
  for name in ["far", "g0", "press", "left", "near", "resting"] {
    unit = ["px", "ms", "deg"][rng.below(3)]
    value = small(edit rng) * if unit == "deg" { 30 } else { 1 }
    named = "# {name}\n{plain.replace(" {value}{unit}", " {name}")}"
    (written, other) = ("let {name} = 7{unit}\n{named}", "let {name} = 8{unit}\n{named}")
    options: List<Text> = ["{name}=8{unit}"]
    if language.parse(written).gestures == language.parse(other).gestures {
      expect trials.combinations(options, language.parse(written).lets) fails trials.BadTrial { .. }
    } else {
      expect trials.combinations(options, language.parse(written).lets).size == 1
    }
  }
}

fn with_lets(named: Str, far: Int, slow: Int, askew: Int) -> Text {
  "let far = {far}px\nlet slow = {slow}ms\nlet askew = {askew}deg\n{named}"
}

test "tried values score as they would if they were written into the file" (seed: u64) {
  var rng = random.new(seed)
  var named = gestures_text(random_gestures(edit rng))
  for number in 1..=4 {
    named = named
      .replace(" {number}px", " far")
      .replace(" {number}ms", " slow")
      .replace(" {number * 30}deg", " askew")
  }

  // Only a `let` that's used can be tried. This gesture uses all three, and no trace is long enough
  // for it to win.
  named.add("gesture idle\npress\nwait 1000ms\nmove far left veer askew within slow\n")

  // Each label is what some values would make of the trace, so that many are fixed or broken.
  points = List.filled_by(8, _ => trace_text(random_points(edit rng)))
  labels = points.map(each => {
    reading = reported_reading(with_lets(named, small(edit rng), small(edit rng), 60), each)
    if rng.below(8) == 0 { none } else { reading.replace(" (cancelled)", "") }
  })

  var recorded = ""
  for number, label in labels {
    recorded.add(
      "trace t{number}\n{label.map(meant => "meant {meant}") else ""}\n{points[number]}\n"
    )
  }

  written = with_lets(named, 3, 3, 60)
  var files: List<(Text, Text)> = [("as written", written)]
  for slow in [5, 2] {
    for far in [1, 3, 5] {
      for askew in [30, 120] {
        files.push(
          ("slow={slow}ms far={far}px askew={askew}deg", with_lets(named, far, slow, askew))
        )
      }
    }
  }

  runs = files.map(((title, file)) => {
    (
      title,
      List.filled_by(points.size, number => model.Result {
        trace: "t{number}",
        meant: labels[number],
        read_as: reported_reading(file, points[number]),
      }),
    )
  })

  options: List<Text> = ["slow=5ms,2ms", "far=1px..6px/2px", "askew=30deg,120deg"]
  combinations = trials.combinations(options, language.parse(written).lets)
  recordings = traces.parse(recorded, "random", language.parse(written).gestures)
  expect sweep.run(written, combinations, recordings) == model.sweep(runs)
}
