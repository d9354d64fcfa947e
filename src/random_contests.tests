// Runs random gestures over random traces.
import random { Rng }
import ./comparison { Played, expect_agreement, play, reported_reading }
import ./model { Cause, Gesture, Kind, Place, Step, Tick }
import ./random_inputs { maybe_small, random_gestures, random_lift_for, random_points, small }

test "the whole log and the whole report match the model's" (seed: u64) {
  var rng = random.new(seed)
  for _ in 0..10 {
    defined = random_gestures(edit rng)
    expect_agreement(defined, random_points(edit rng))
  }
}

// Few random gestures get as far as a pinch or a spread, so these all begin with one.
test "contests of two-finger gestures match the model's" (seed: u64) {
  var rng = random.new(seed)
  for _ in 0..10 {
    defined = random_gestures(edit rng).map(gesture => {
      zoom = Step { kind: if rng.below(2) == 0 { :pinch } else { :spread }, goal: 1 + rng.below(3) }
      opening: List<Step> = [Step { kind: :press, goal: 0 }, zoom, Step { kind: :lift, goal: 0 }]
      start = gesture.start.map(position => position + opening.size)
      Gesture { ..gesture, steps: opening + gesture.steps, start }
    })

    expect_agreement(defined, random_points(edit rng))
  }
}

// Few random gestures are still waiting when a trace ends, so these are all patient runs of taps
// and pauses. They're cut short at every point.
test "clipped recordings of taps match the model's" (seed: u64) {
  var rng = random.new(seed)
  defined = random_gestures(edit rng).map(gesture => {
    lift = Step { kind: :lift, goal: 0 }
    var steps: List<Step> = [lift]
    for _ in 0..rng.below(3) {
      if rng.below(3) == 0 { steps.push(Step { kind: :wait, goal: small(edit rng) }) }
      steps.extend([Step { kind: :press, goal: 0, within: maybe_small(edit rng) }, lift])
    }

    Gesture { ..gesture, steps, start: if rng.below(4) == 0 { steps.size - 1 } else { none } }
  })

  var points = List<Tick>(), time = 0
  for touch in 0..4 {
    for is_down in [true, false] {
      time += rng.below(4)
      var glass = Map<Int, Place>()
      if is_down { glass[touch] = (0, 0) }
      points.push(Tick { time, cause: if is_down { :down(touch) } else { :up(touch) }, glass })
      expect_agreement(defined, points)
    }
  }
}

// Few random gestures get as far as a skip. Here about half start early and end with `lift for`,
// and most allow resting fingers, so that several are often alive at one landing.
fn skipping_gestures(edit rng: Rng) -> List<Gesture> {
  random_gestures(edit rng).map(gesture => {
    resting: Int? = if rng.below(4) == 0 { gesture.resting } else { 3 * small(edit rng) }
    if rng.below(2) == 0 { return Gesture { ..gesture, resting } }
    opening = List.filled(rng.below(2), Step {
      kind: if rng.below(2) == 0 { :move } else { :wait },
      goal: 1,
    })

    Gesture {
      ..gesture,
      steps: opening + [random_lift_for(edit rng)],
      start: opening.size,
      resting,
    }
  })
}

test "contests of fingers that skip match the model's" (seed: u64) {
  var rng = random.new(seed)
  for _ in 0..10 {
    defined = skipping_gestures(edit rng)
    expect_agreement(defined, random_points(edit rng))
  }
}

// Elsewhere, fingers move only once in an instant. Here they move on both sides of each cancel.
test "contests with a cancel among an instant's moves match the model's" (seed: u64) {
  var rng = random.new(seed)
  var points = List<Tick>(), glass = Map<Int, Place>()
  for touch in 0..3 {
    glass[touch] = (rng.below(7), 0)
    points.push(Tick { time: touch, cause: :down(touch), glass })
  }

  for time in 3..5 {
    gone = glass.keys()[rng.below(glass.size)]
    for cause in [Cause.moves, :cancel(gone), :moves] {
      if cause == :moves {
        for _, edit place in glass { place.0 += rng.below(5) - 2 }
      } else {
        glass.retain((touch, _) => touch != gone)
      }

      points.push(Tick { time, cause, glass })
    }
  }

  defined = [Kind.pinch, :spread, :move].map(kind => {
    var steps: List<Step> = [Step { kind, goal: 1 + rng.below(3) }]
    if kind != :move { steps.insert(0, Step { kind: :press, goal: 0 }) }
    Gesture { steps, start: steps.size, yields_to: [], resting: small(edit rng) }
  })

  expect_agreement(defined, points)
}

test "later points don't change an earlier verdict" (seed: u64) {
  var rng = random.new(seed)
  for defined in [random_gestures(edit rng), skipping_gestures(edit rng)] {
    points = random_points(edit rng)
    whole = play(defined, points).story
    for last, point in points {
      expect play(defined, points[..last + 1]).story.filter(news => news.time < point.time)
        == whole.filter(news => news.time < point.time)
    }
  }
}

// Half the time, it names the very gestures that won.
fn random_meaning(edit rng: Rng, defined: [Gesture], read_as: Str) -> Text {
  if rng.below(2) == 0 { return read_as.replace(" (cancelled)", "") }
  names = List.filled_by(rng.below(3), _ => "g{rng.below(defined.size)}")
  if names.is_empty() { "(nothing)" } else { names.join(" ") }
}

test "a label changes no verdict, and is marked as the model reads the trace" (seed: u64) {
  var rng = random.new(seed)
  for _ in 0..5 {
    defined = random_gestures(edit rng)
    points = random_points(edit rng)
    read_as = model.play(defined, points).read_as(points)
    meant = random_meaning(edit rng, defined, read_as)
    mark_line = "meant {meant}: {if read_as == meant { "right" } else { "read as {read_as}" }}\n"
    expect play(defined, points, label: "meant {meant}")
      == Played { ..play(defined, points), mark_line }
  }
}

const forgiving: [u8] = embed "../examples/forgiving.gestures"

// This goes by what the hand meant, and not by the rules that the program and the model share.
test "a forgiving drag that's under way is never dropped by a skip, whenever that comes" (
  seed: u64,
) {
  var rng = random.new(seed)
  for _ in 0..10 {
    lift = 550 + rng.below(600)
    back = lift + rng.below(51)
    var lines: List<(Int, Text)> = [
      (500, "down a 200 300"),
      (550, "move a 200 340"),
      (lift, "up a 200 400"),
      (back, "down a 200 {400 + rng.below(31)}"),
      (1300, "up a 200 500"),
    ]

    // A thumb may come to rest before the skip, during it or after it.
    landings = [rng.below(lift), lift + rng.below(back - lift + 1), back + rng.below(100)]
    if landings.get(rng.below(4)) is some(landing) {
      lines.extend([(landing, "down t 20 700"), (3000, "up t")])
    }

    recording = lines.sorted_by(line => line.0).map(((time, what)) => "{time} {what}").join("\n")
    expect reported_reading(forgiving.utf8_lossy(), recording) == "drag"
  }
}
