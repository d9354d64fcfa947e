// Runs random gestures over random traces. Times and distances are small, so that ties are common.
import random { Rng }
import ./contest
import ./language
import ./ledger { Ledger, Notice, SkipNotice }
import ./marks
import ./model { Cause, Gesture, Kind, News, Place, SkipLimits, Step, Tick, Way }
import ./report
import ./sweep
import ./traces
import ./trials
import ./wording

fn small(edit rng: Rng) -> Int { 1 + rng.below(6) }

fn maybe_small(edit rng: Rng) -> Int? {
  if rng.below(2) == 0 { small(edit rng) } else { none }
}

fn random_step(edit rng: Rng, fingers: Int, has_started: Bool) -> Step {
  var kinds: List<Kind> = [:wait]
  if not has_started { kinds.extend([:press, :press]) }
  if fingers > 0 { kinds.extend([:lift, :lift, :lift, :move, :move]) }
  if fingers == 2 {
    kinds.extend([:pinch, :pinch, :pinch, :spread, :spread, :spread])
  }

  kind = kinds[rng.below(kinds.size)]
  var step = Step { kind, goal: small(edit rng) }
  if kind == :press and rng.below(4) > 0 { step.near = small(edit rng) }
  if kind == :move and rng.below(2) == 0 {
    step.way = Way.all[rng.below(4)]
    step.veer = maybe_small(edit rng).map(sixths => sixths * 30)
  }

  if kind != :wait { step.within = maybe_small(edit rng) }
  if fingers > 0 and kind is :press | :lift | :wait { step.drift = maybe_small(edit rng) }
  step
}

fn random_lift_for(edit rng: Rng) -> Step {
  Step {
    kind: :lift,
    goal: 0,
    skip_limits: SkipLimits { time: small(edit rng), near: small(edit rng) },
  }
}

fn random_gestures(edit rng: Rng) -> List<Gesture> {
  // A gesture yields only to those of a lower rank, so there's no circle.
  ranks = List.filled_by(1 + rng.below(4), _ => rng.below(4))
  ranks.map(rank => {
    var gesture = Gesture { steps: [], start: none, yields_to: [], resting: maybe_small(edit rng) }
    for other, its_rank in ranks {
      if its_rank < rank and rng.below(3) > 0 { gesture.yields_to.push(other) }
    }

    var fingers = 1
    for position in 0..rng.below(5) {
      if gesture.start is none and rng.below(5) == 0 { gesture.start = position }
      step = random_step(edit rng, fingers, has_started: gesture.start is not none)
      fingers += Int(step.kind == :press) - Int(step.kind == :lift)
      gesture.steps.push(step)
    }

    if gesture.start is none and rng.below(8) == 0 { gesture.start = gesture.steps.size }
    if gesture.start is not none and fingers == 1 and rng.below(2) == 0 {
      gesture.steps.push(random_lift_for(edit rng))
    }

    gesture
  })
}

fn random_points(edit rng: Rng) -> List<Tick> {
  var points = List<Tick>(), glass = Map<Int, Place>(), time = 0, touches = 0

  // Half the hands keep to one row, where every distance is whole and so can equal a limit.
  leaves_row = rng.below(2)
  for _ in 0..=rng.below(20) {
    time += rng.below(3)
    choice = rng.below(10)
    if glass.is_empty() or choice < 2 {
      glass[touches] = (rng.below(7), leaves_row * rng.below(5))
      points.push(Tick { time, cause: :down(touches), glass })
      touches += 1
    } else if choice < 6 {
      time += 1
      for _, edit place in glass {
        if rng.below(4) == 0 { continue }
        place = (place.0 + rng.below(7) - 3, place.1 + leaves_row * (rng.below(7) - 3))
      }

      points.push(Tick { time, cause: :moves, glass })
    } else {
      touch = glass.keys()[rng.below(glass.size)]
      glass.retain((other, _) => other != touch)
      points.push(Tick {
        time,
        cause: if choice == 9 { :cancel(touch) } else { :up(touch) },
        glass,
      })
    }
  }

  points
}

fn step_text(step: Step) -> Text {
  var text = match step.kind {
    :press | :lift => "{step.kind.name}"
    :wait => "wait {step.goal}ms"
    :move | :pinch | :spread => "{step.kind.name} {step.goal}px"
  }

  if step.way is some(way) { text.add(" {way.name}") }
  if step.veer is some(limit) { text.add(" veer {limit}deg") }
  if step.near is some(limit) { text.add(" near {limit}px") }
  if step.within is some(limit) { text.add(" within {limit}ms") }
  if step.drift is some(limit) { text.add(" drift {limit}px") }
  if step.skip_limits is some(limits) { text.add(" for {limits.time}ms near {limits.near}px") }
  text
}

fn gestures_text(defined: [Gesture]) -> Text {
  var text = ""
  for number, gesture in defined {
    text.add("gesture g{number}\npress\n")
    for position, step in gesture.steps {
      if gesture.start == position { text.add("start\n") }
      text.add("{step_text(step)}\n")
    }

    if gesture.start == gesture.steps.size { text.add("start\n") }
    for other in gesture.yields_to { text.add("yield to g{other}\n") }
    if gesture.resting is some(limit) { text.add("allow resting {limit}px\n") }
    text.add("\n".repeat((number + 1) * model.lines_per_gesture - text.count("\n")))
  }

  text
}

// A finger that stays still while another moves has no line. One that lifts right after a move has
// that move written on its `up` line.
fn trace_text(points: [Tick]) -> Text {
  var lines = List<Text>()
  for index, point in points {
    time = point.time
    match point.cause {
      :down(touch) => lines.push("{time} down {touch} {place_text(point.glass[touch])}")
      :moves => for touch, place in point.glass {
        before = points[index - 1].glass
        if place == before[touch] and point.glass != before { continue }
        lines.push("{time} move {touch} {place_text(place)}")
      }
      :up(touch) if points[index - 1].cause == :moves and points[index - 1].time == time => {
        place = place_text(points[index - 1].glass[touch])
        lines.retain(line => line != "{time} move {touch} {place}")
        lines.push("{time} up {touch} {place}")
      }
      :up(touch) => lines.push("{time} up {touch}")
      :cancel(touch) => lines.push("{time} cancel {touch}")
      else => panic("the clock's ticks aren't in a trace")
    }
  }

  lines.join("\n")
}

fn place_text(place: Place) -> Text { "{place.0} {place.1}" }

// The story has the log, and then each time that a winner carried on.
data Played { story: List<News>, report: List<Text>, mark_line: Text? }

// Runs the program from text to report.
fn play(defined: [Gesture], points: [Tick], label: Str = "") -> Played {
  parsed = language.parse(gestures_text(defined)).gestures
  recording = traces.parse("{label}\n{trace_text(points)}", "random", parsed)[0]
  book = contest.run(parsed, recording.events)

  // Each attempt is in the report once, as a winner or as a loser.
  lines = report.verdicts(book, recording.landings).lines()
  expect lines.count(line => line.contains("certain at") or line.starts_with("    g"))
    == defined.size * recording.landings.size

  mark_line = marks.mark(recording, book).map(mark => report.mark_line(mark))
  Played {
    mark_line,
    story: book.log.map(notice => news_of(book, notice)) + book.skips.values().map(skip_news),
    report: lines.map(line => Text(line)),
  }
}

fn news_of(book: Ledger, notice: Notice) -> News {
  what = match notice.news {
    :finished => "finished"
    :cancelled(_, _) => "cancelled"
    else => notice.news.standing().name
  }

  reason = wording.reason(book, notice.attempt, notice.news)
  News { time: notice.at.to_int(:down), attempt: notice.attempt, what, reason }
}

fn skip_news(skipped: SkipNotice) -> News {
  reason = wording.skip_text(skipped.skip)
  News { time: skipped.at.to_int(:down), attempt: skipped.attempt, what: "carried on", reason }
}

fn expect_agreement(defined: [Gesture], points: [Tick]) {
  played = play(defined, points)
  expected = model.play(defined, points, horizon: points[points.size - 1].time + 30)
  expect played.story == expected.story.sorted_by(news => news.what == "carried on")
  expect played.report == expected.report(defined, points)
}

test "the whole log and the whole report match the model's" (seed: u64) {
  var rng = random.new(seed)
  for _ in 0..10 {
    defined = random_gestures(edit rng)
    expect_agreement(defined, random_points(edit rng))
  }
}

// Few random gestures get as far as a pinch or a spread, so these all begin with one.
test "contests of two-finger gestures match the model's" (seed: u64) {
  var rng = random.new(seed)
  for _ in 0..10 {
    defined = random_gestures(edit rng).map(gesture => {
      zoom = Step { kind: if rng.below(2) == 0 { :pinch } else { :spread }, goal: 1 + rng.below(3) }
      opening: List<Step> = [Step { kind: :press, goal: 0 }, zoom, Step { kind: :lift, goal: 0 }]
      start = gesture.start.map(position => position + opening.size)
      Gesture { ..gesture, steps: opening + gesture.steps, start }
    })

    expect_agreement(defined, random_points(edit rng))
  }
}

// Few random gestures are still waiting when a trace ends, so these are all patient runs of taps
// and pauses. They're cut short at every point.
test "clipped recordings of taps match the model's" (seed: u64) {
  var rng = random.new(seed)
  defined = random_gestures(edit rng).map(gesture => {
    lift = Step { kind: :lift, goal: 0 }
    var steps: List<Step> = [lift]
    for _ in 0..rng.below(3) {
      if rng.below(3) == 0 { steps.push(Step { kind: :wait, goal: small(edit rng) }) }
      steps.extend([Step { kind: :press, goal: 0, within: maybe_small(edit rng) }, lift])
    }

    Gesture { ..gesture, steps, start: if rng.below(4) == 0 { steps.size - 1 } else { none } }
  })

  var points = List<Tick>(), time = 0
  for touch in 0..4 {
    for is_down in [true, false] {
      time += rng.below(4)
      var glass = Map<Int, Place>()
      if is_down { glass[touch] = (0, 0) }
      points.push(Tick { time, cause: if is_down { :down(touch) } else { :up(touch) }, glass })
      expect_agreement(defined, points)
    }
  }
}

// Few random gestures get as far as a skip. Here about half start early and end with `lift for`,
// and most allow resting fingers, so that several are often alive at one landing.
fn skipping_gestures(edit rng: Rng) -> List<Gesture> {
  random_gestures(edit rng).map(gesture => {
    resting: Int? = if rng.below(4) == 0 { gesture.resting } else { 3 * small(edit rng) }
    if rng.below(2) == 0 { return Gesture { ..gesture, resting } }
    opening = List.filled(rng.below(2), Step {
      kind: if rng.below(2) == 0 { :move } else { :wait },
      goal: 1,
    })

    Gesture {
      ..gesture,
      steps: opening + [random_lift_for(edit rng)],
      start: opening.size,
      resting,
    }
  })
}

test "contests of fingers that skip match the model's" (seed: u64) {
  var rng = random.new(seed)
  for _ in 0..10 {
    defined = skipping_gestures(edit rng)
    expect_agreement(defined, random_points(edit rng))
  }
}

// Elsewhere, fingers move only once in an instant. Here they move on both sides of each cancel.
test "contests with a cancel among an instant's moves match the model's" (seed: u64) {
  var rng = random.new(seed)
  var points = List<Tick>(), glass = Map<Int, Place>()
  for touch in 0..3 {
    glass[touch] = (rng.below(7), 0)
    points.push(Tick { time: touch, cause: :down(touch), glass })
  }

  for time in 3..5 {
    gone = glass.keys()[rng.below(glass.size)]
    for cause in [Cause.moves, :cancel(gone), :moves] {
      if cause == :moves {
        for _, edit place in glass { place.0 += rng.below(5) - 2 }
      } else {
        glass.retain((touch, _) => touch != gone)
      }

      points.push(Tick { time, cause, glass })
    }
  }

  defined = [Kind.pinch, :spread, :move].map(kind => {
    var steps: List<Step> = [Step { kind, goal: 1 + rng.below(3) }]
    if kind != :move { steps.insert(0, Step { kind: :press, goal: 0 }) }
    Gesture { steps, start: steps.size, yields_to: [], resting: small(edit rng) }
  })

  expect_agreement(defined, points)
}

// A thumb rests and then slides, while a finger is off the glass and another lands.
test "a skip's limits, and a resting finger's during it, have their boundaries where the model's are" {
  ending = Step { kind: :lift, goal: 0, skip_limits: SkipLimits { time: 2, near: 2 } }
  defined = [Gesture { steps: [ending], start: 0, yields_to: [], resting: 2 }]
  (slide, away, elapsed) = (each(1..=3), each(1..=3), each(1..=3))
  thumb = (1, (50 + slide, 0))
  expect_agreement(defined, [
    Tick { time: 0, cause: :down(0), glass: Map.of_pairs([(0, (0, 0))]) },
    Tick { time: 0, cause: :down(1), glass: Map.of_pairs([(0, (0, 0)), (1, (50, 0))]) },
    Tick { time: 1, cause: :moves, glass: Map.of_pairs([(0, (9, 0)), (1, (51, 0))]) },
    Tick { time: 2, cause: :up(0), glass: Map.of_pairs([(1, (51, 0))]) },
    Tick { time: 3, cause: :moves, glass: Map.of_pairs([thumb]) },
    Tick { time: 2 + elapsed, cause: :down(2), glass: Map.of_pairs([thumb, (2, (9 + away, 0))]) },
    Tick { time: 9, cause: :up(2), glass: Map.of_pairs([thumb]) },
  ])
}

test "a cancellation that only a waiting gesture feels has its own time in the model too" {
  defined = [
    Gesture { steps: [Step { kind: :press, goal: 0 }], start: none, yields_to: [1], resting: none },
    Gesture { steps: [Step { kind: :wait, goal: 6 }], start: none, yields_to: [], resting: 1 },
  ]

  expect_agreement(defined, [
    Tick { time: 0, cause: :down(0), glass: Map.of_pairs([(0, (0, 0))]) },
    Tick { time: 1, cause: :down(1), glass: Map.of_pairs([(0, (0, 0)), (1, (5, 0))]) },
    Tick { time: 2, cause: :moves, glass: Map.of_pairs([(0, (2, 0)), (1, (5, 0))]) },
    Tick { time: 3, cause: :cancel(1), glass: Map.of_pairs([(0, (2, 0))]) },
  ])
}

test "a win that a skip brings about has the skip's time in the model too" {
  lift = Step { kind: :lift, goal: 0 }
  ending = Step { ..lift, skip_limits: SkipLimits { time: 6, near: 1 } }
  defined = [
    Gesture { steps: [Step { kind: :move, goal: 1 }, ending], start: 1, yields_to: [], resting: 9 },
    Gesture {
      steps: [lift, Step { kind: :press, goal: 0 }],
      start: none,
      yields_to: [],
      resting: 9,
    },
    Gesture { steps: [lift], start: none, yields_to: [1], resting: 9 },
  ]

  expect_agreement(defined, [
    Tick { time: 0, cause: :down(0), glass: Map.of_pairs([(0, (0, 0))]) },
    Tick { time: 1, cause: :moves, glass: Map.of_pairs([(0, (1, 0))]) },
    Tick { time: 2, cause: :down(1), glass: Map.of_pairs([(0, (1, 0)), (1, (9, 0))]) },
    Tick { time: 3, cause: :up(1), glass: Map.of_pairs([(0, (1, 0))]) },
    Tick { time: 4, cause: :up(0), glass: Map() },
    Tick { time: 7, cause: :down(2), glass: Map.of_pairs([(2, (1, 0))]) },
  ])
}

test "a touch that a winner skips on with makes it no earlier rivals in the model either" {
  ending = Step { kind: :lift, goal: 0, skip_limits: SkipLimits { time: 6, near: 5 } }
  defined = [
    Gesture { steps: [Step { kind: :press, goal: 0 }], start: none, yields_to: [], resting: 9 },
    Gesture { steps: [ending], start: 0, yields_to: [0, 2], resting: 9 },
    Gesture { steps: [Step { kind: :wait, goal: 6 }], start: none, yields_to: [], resting: 9 },
  ]

  expect_agreement(defined, [
    Tick { time: 0, cause: :down(0), glass: Map.of_pairs([(0, (0, 0))]) },
    Tick { time: 1, cause: :up(0), glass: Map() },
    Tick { time: 2, cause: :down(1), glass: Map.of_pairs([(1, (6, 0))]) },
    Tick { time: 3, cause: :down(2), glass: Map.of_pairs([(1, (6, 0)), (2, (2, 0))]) },
    Tick { time: 4, cause: :up(1), glass: Map.of_pairs([(2, (2, 0))]) },
    Tick { time: 5, cause: :down(3), glass: Map.of_pairs([(2, (2, 0)), (3, (5, 0))]) },
  ])
}

// Chance may miss a boundary, so this falls short of each one, meets it and passes it.
test "every goal and limit has its boundary where the model's is" {
  step = each(
    Step { kind: :pinch, goal: 2, within: 2 },
    Step { kind: :spread, goal: 2, within: 2 },
    Step { kind: :move, goal: 2, within: 2 },
    Step { kind: :move, goal: 2, way: :left },
    Step { kind: :move, goal: 2, way: :down, veer: 90 },
    Step { kind: :wait, goal: 2, drift: 2 },
    Step { kind: :lift, goal: 0, within: 2, drift: 2 },
  )

  second_press = Step { kind: :press, goal: 0, near: 5 }
  defined = [
    Gesture { steps: [second_press, step], start: none, yields_to: [], resting: none },
    Gesture { steps: [Step { kind: :lift, goal: 0 }], start: none, yields_to: [0], resting: 2 },
  ]

  (apart, time) = each((4, 1), (5, 2), (5, 3), (6, 1))
  (x, y) = (each(-3..4), each(0, 2, 3))
  first = each((0, 0), (x, y))
  second = (apart + x, y)
  expect_agreement(defined, [
    Tick { time: 0, cause: :down(0), glass: Map.of_pairs([(0, (0, 0))]) },
    Tick { time: 0, cause: :down(1), glass: Map.of_pairs([(0, (0, 0)), (1, (apart, 0))]) },
    Tick { time, cause: :moves, glass: Map.of_pairs([(0, first), (1, second)]) },
    Tick { time, cause: :up(0), glass: Map.of_pairs([(1, second)]) },
  ])
}

test "later points don't change an earlier verdict" (seed: u64) {
  var rng = random.new(seed)
  for defined in [random_gestures(edit rng), skipping_gestures(edit rng)] {
    points = random_points(edit rng)
    whole = play(defined, points).story
    for last, point in points {
      expect play(defined, points[..last + 1]).story.filter(news => news.time < point.time)
        == whole.filter(news => news.time < point.time)
    }
  }
}

fn model_reading(defined: [Gesture], points: [Tick]) -> Text {
  model.play(defined, points, horizon: points[points.size - 1].time + 30).read_as(points)
}

// Half the time, it names the very gestures that won.
fn random_meaning(edit rng: Rng, defined: [Gesture], read_as: Str) -> Text {
  if rng.below(2) == 0 { return read_as.replace(" (cancelled)", "") }
  names = List.filled_by(rng.below(3), _ => "g{rng.below(defined.size)}")
  if names.is_empty() { "(nothing)" } else { names.join(" ") }
}

test "a label changes no verdict, and is marked as the model reads the trace" (seed: u64) {
  var rng = random.new(seed)
  for _ in 0..5 {
    defined = random_gestures(edit rng)
    points = random_points(edit rng)
    read_as = model_reading(defined, points)
    meant = random_meaning(edit rng, defined, read_as)
    mark_line = "meant {meant}: {if read_as == meant { "right" } else { "read as {read_as}" }}\n"
    expect play(defined, points, label: "meant {meant}")
      == Played { ..play(defined, points), mark_line }
  }
}

// Returns how its own report reads a trace.
fn reported_reading(definitions: Str, recording: Str) -> Text {
  defined = language.parse(definitions).gestures
  parsed = traces.parse("meant (nothing)\n{recording}", "random", defined)[0]
  mark = marks.mark(parsed, contest.run(defined, parsed.events)) else panic("it has a label")
  report.mark_line(mark).trim_end().cut_text("read as ").1 else "(nothing)"
}

const forgiving: [u8] = embed "../examples/forgiving.gestures"

// This goes by what the hand meant, and not by the rules that the program and the model share.
test "a forgiving drag that's under way is never dropped by a skip, whenever that comes" (
  seed: u64,
) {
  var rng = random.new(seed)
  for _ in 0..10 {
    lift = 550 + rng.below(600)
    back = lift + rng.below(51)
    var lines: List<(Int, Text)> = [
      (500, "down a 200 300"),
      (550, "move a 200 340"),
      (lift, "up a 200 400"),
      (back, "down a 200 {400 + rng.below(31)}"),
      (1300, "up a 200 500"),
    ]

    // A thumb may come to rest before the skip, during it or after it.
    landings = [rng.below(lift), lift + rng.below(back - lift + 1), back + rng.below(100)]
    if landings.get(rng.below(4)) is some(landing) {
      lines.extend([(landing, "down t 20 700"), (3000, "up t")])
    }

    recording = lines.sorted_by(line => line.0).map(((time, what)) => "{time} {what}").join("\n")
    expect reported_reading(forgiving.utf8_lossy(), recording) == "drag"
  }
}

// The names are also words that a file has in other roles, which are no use of a `let`.
test "a `let` can be tried just when its value makes a difference to the gestures" (seed: u64) {
  var rng = random.new(seed)
  plain = gestures_text(random_gestures(edit rng))
  for name in ["far", "g0", "press", "left", "near", "resting"] {
    unit = ["px", "ms", "deg"][rng.below(3)]
    value = small(edit rng) * if unit == "deg" { 30 } else { 1 }
    named = "# {name}\n{plain.replace(" {value}{unit}", " {name}")}"
    (written, other) = ("let {name} = 7{unit}\n{named}", "let {name} = 8{unit}\n{named}")
    options: List<Text> = ["{name}=8{unit}"]
    if language.parse(written).gestures == language.parse(other).gestures {
      expect trials.combinations(options, language.parse(written).lets) fails trials.BadTrial { .. }
    } else {
      expect trials.combinations(options, language.parse(written).lets).size == 1
    }
  }
}

test "tried values score as they would if they were written into the file" (seed: u64) {
  var rng = random.new(seed)
  var named = gestures_text(random_gestures(edit rng))
  for number in 1..=4 {
    named = named
      .replace(" {number}px", " far")
      .replace(" {number}ms", " slow")
      .replace(" {number * 30}deg", " askew")
  }

  // Only a `let` that's used can be tried. This gesture uses all three, and no trace is long enough
  // for it to win.
  named.add("gesture idle\npress\nwait 1000ms\nmove far left veer askew within slow\n")

  // Each label is what some values would make of the trace, so that many are fixed or broken.
  points = List.filled_by(8, _ => trace_text(random_points(edit rng)))
  labels = points.map(each => {
    reading = reported_reading(with_lets(named, small(edit rng), small(edit rng), 60), each)
    if rng.below(8) == 0 { none } else { reading.replace(" (cancelled)", "") }
  })

  var recorded = ""
  for number, label in labels {
    recorded.add(
      "trace t{number}\n{label.map(meant => "meant {meant}") else ""}\n{points[number]}\n"
    )
  }

  written = with_lets(named, 3, 3, 60)
  var files: List<(Text, Text)> = [("as written", written)]
  for slow in [5, 2] {
    for far in [1, 3, 5] {
      for askew in [30, 120] {
        files.push(
          ("slow={slow}ms far={far}px askew={askew}deg", with_lets(named, far, slow, askew))
        )
      }
    }
  }

  runs = files.map(((title, file)) => {
    (
      title,
      List.filled_by(points.size, number => model.Result {
        trace: "t{number}",
        meant: labels[number],
        read_as: reported_reading(file, points[number]),
      }),
    )
  })

  options: List<Text> = ["slow=5ms,2ms", "far=1px..6px/2px", "askew=30deg,120deg"]
  combinations = trials.combinations(options, language.parse(written).lets)
  recordings = traces.parse(recorded, "random", language.parse(written).gestures)
  expect sweep.run(written, combinations, recordings) == model.sweep(runs)
}

fn with_lets(named: Str, far: Int, slow: Int, askew: Int) -> Text {
  "let far = {far}px\nlet slow = {slow}ms\nlet askew = {askew}deg\n{named}"
}
