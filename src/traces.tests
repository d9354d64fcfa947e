import random { Rng }

fn contact(touch: Touch, x: Coordinate, y: Coordinate) -> Contact {
  Contact { touch, point: Point { x, y } }
}

fn traces_in(text: Str) -> List<Trace> {
  parse(text, "file", [Gesture { name: "tap" }, Gesture { name: "drag" }])
}

fn changes(text: Str) -> List<Change> { traces_in(text)[0].events.map(event => event.change) }

fn mistake_in(text: Str) -> Text {
  _ = traces_in(text) catch e { return "{e.line else 0}: {e.message}" }
  "no mistake"
}

test "each trace has its own name, clock and fingers" {
  traces = traces_in("50 down a 1 2\ntrace shaky  tap\n0 down a 3 4\ntrace empty")
  expect traces.map(each => each.name) == ["file", "shaky tap", "empty"]
  expect traces[1].landings == [Landing { finger: "a", at: 0 }]
  expect traces[1].events == [Event { at: 0, change: :land(contact(0, 3, 4)) }]
}

test "a finger that lands again makes a new touch" {
  expect changes("0 down a 1 2\n5 up a 3 4\n9 down a 5 6\n9 cancel a") == [
    :land(contact(0, 1, 2)),
    :move([contact(0, 3, 4)]),
    :lift(0),
    :land(contact(1, 5, 6)),
    :cancel(1),
  ]
}

test "a device's long fractions are rounded" {
  expect traces_in("1800000000016.667 down 7 -1.004 2.345678")[0].events
    == [Event { at: 1_800_000_000_016.67, change: :land(contact(0, -1, 2.35)) }]
}

test "fingers that move at the same instant share an event, even as they lift" {
  expect changes("0 down a 0 0\n0 down b 9 0\n5 up a 1 0\n5 up b 10 0")[2..]
    == [:move([contact(0, 1, 0), contact(1, 10, 0)]), :lift(0), :lift(1)]
}

test "a move is never shared with an earlier instant" {
  expect traces_in("0 down a 0 0\n0 down b 9 0\n5 move a 1 0\n5.01 move b 8 0")[0].events[2..] == [
    Event { at: 5, change: :move([contact(0, 1, 0)]) },
    Event { at: 5.01, change: :move([contact(1, 8, 0)]) },
  ]
}

test "one finger's points stay apart and in order, even at the same instant" {
  expect changes("0 down a 0 0\n0 move a 50 0\n0 move a 0 0\n0 down b 9 0\n0 move b 8 0")[1..] == [
    :move([contact(0, 50, 0)]),
    :move([contact(0, 0, 0)]),
    :land(contact(1, 9, 0)),
    :move([contact(1, 8, 0)]),
  ]
}

// Mixes the fingers' lines at random, and keeps each one's own in order.
fn interleave(edit rng: Rng, take scripts: List<List<Text>>) -> Text {
  var turns = List<Size>(), text = ""
  for finger, lines in scripts { turns.grow_by(lines.size, finger) }
  rng.shuffle(edit turns)
  for finger in turns { text.add("{scripts[finger].remove(0)}\n") }
  text
}

test "on each side of a cancel, an instant's first moves are one point, then its second, and so on" (
  seed: u64,
) {
  var rng = random.new(seed)

  // Each finger's x counts its moves, and the last of them may be on the line that lifts it.
  counts = List.filled_by(3, _ => rng.below(4))
  var scripts = List.filled_by(3, finger => {
    List.filled_by(counts[finger], nth => {
      verb = if nth == counts[finger] - 1 and rng.below(2) == 0 { "up" } else { "move" }
      "5 {verb} {finger} {nth} 0"
    })
  })

  // Meanwhile, another finger may come and go.
  stray: List<Text> = [
    "5 down 3 0 0",
    "5 move 3 0 0",
    if rng.below(3) == 0 { "5 up 3" } else { "5 cancel 3" },
  ]
  scripts.push(stray.first_items(rng.below(5)))

  instant = interleave(edit rng, scripts)
  sides = changes("0 down 0 0 0\n0 down 1 0 0\n0 down 2 0 0\n{instant}")
    .split_where(change => change is :cancel(_))
  var done = [0, 0, 0]  // each finger's moves on an earlier side
  for side, lines in instant.split_text("5 cancel 3").list() {
    written = [0, 1, 2].map(finger => lines.count("move {finger} ") + lines.count("up {finger} "))
    points = sides[side].filter_map(change => {
      :move(contacts) = change else return none
      contacts.filter(moved => moved.touch < 3).sorted_by(moved => moved.touch)
    })

    for nth in 0..3 {
      movers = [0, 1, 2].filter(finger => nth < written[finger])
      expect (points.get(nth) else [])
        == movers.map(finger => contact(finger, Px(done[finger] + nth), 0))
    }

    for finger, count in written { done[finger] += count }
  }
}

test "a trace that can't have happened is refused" {
  expect mistake_in("9 down a 0 0\n8 up a") == "2: time goes backward, from 9ms to 8ms"
  expect mistake_in("0 down a 0 0\n1 down a 0 0") == "2: finger `a` is already down"
  expect mistake_in(each("0 move a 0 0", "0 up a", "0 cancel a")) == "1: finger `a` isn't down"
}

test "a trace is refused just where a 21st finger lands, however the others came and went" (
  seed: u64,
) {
  var rng = random.new(seed)
  var text = "", down = List<Int>(), time = 0  // `down` is in order of landing.
  for line in 1..=200 {
    time += rng.below(2)
    finger = rng.below(36)
    if rng.below(150) == 0 {
      text.add("trace another\n")
      down.clear()
    } else if down.find(finger) is some(position) {
      text.add("{time} {if rng.below(2) == 0 { "up" } else { "cancel" }} f{finger}\n")
      _ = down.remove(position)
    } else {
      text.add("{time} down f{finger} 0 0\n")
      down.push(finger)
    }

    if down.size == 21 {
      expect mistake_in(text)
        == "{line}: more than 20 fingers are down at once, and `f{down[0]}` has been down longest"
      return
    }
  }

  expect mistake_in(text) == "no mistake"
}

test "a line that can't be read is refused" {
  expect mistake_in("# nothing") == "0: there are no traces"
  expect mistake_in("trace") == "1: a trace needs a name"
  expect mistake_in(each("0", "0 down a 1", "0 hover a 1 2"))
    == "1: expected `TIME down|move|up FINGER X Y` or `TIME up|cancel FINGER`"
}

test "a file whose lines end in CR alone isn't taken for an empty trace with a long name" {
  expect mistake_in("trace tap\r0 down a 0 0\r9 up a\r")
    == "1: lines must end with LF or CR LF, and not with CR alone"
}

test "a number may be at the very end of its range" {
  expect traces_in("1e13 down a -1000000 1000000")[0].events
    == [Event { at: 10_000_000_000_000, change: :land(contact(0, -1_000_000, 1_000_000)) }]
}

test "a number outside its range is refused" {
  time = each("soon", "-1", "10000000000000.01", "1e14", "1e300")
  expect mistake_in("{time} down a 0 0")
    == "1: expected a time from 0 to 10000000000000 milliseconds, but found `{time}`"

  x = each("nan", "1000000.01", "-1e300")
  expect mistake_in("0 down a {x} 0")
    == "1: expected a coordinate from -1000000 to 1000000, but found `{x}`"
}

test "each trace may say what was meant" {
  text = "trace a\nmeant tap\ntrace b\ntrace c\nmeant drag tap tap\ntrace d\nmeant (nothing)"
  [one, unlabelled, several, brush] = traces_in(text)[..] else panic("there are four")
  expect one.meant == ["tap"]
  expect unlabelled.meant is none
  expect several.meant == ["drag", "tap", "tap"]
  expect brush.meant is some([])
}

test "a label before any `trace` line is the unnamed trace's, if that has points or is alone" {
  traces = traces_in("meant tap\n0 down a 0 0\ntrace next")
  expect traces.map(each => each.name) == ["file", "next"]
  expect traces[0].meant == ["tap"] and traces[1].meant is none
  expect traces_in("meant tap") == [Trace { name: "file", meant: ["tap"] }]
}

test "a label is refused unless it opens a trace that the file really has, wherever it stands" {
  // Each letter is a line: T begins a trace, M is a label, P is a point and # is a comment.
  shape = List.filled_by(5, _ => each("T", "M", "P", "#")).join("")
  var text = ""
  for index, letter in shape.bytes {
    text.add(match letter {
      'T' => "trace file\n"
      'M' => "meant tap\n"
      'P' => "0 down f{index} 0 0\n"
      else => "# note\n"
    })
  }

  lines = shape.replace("#", "")
  if lines.is_empty() or lines.contains("MM") or lines.contains("PM") {
    expect traces_in(text) fails Mistake { .. }
  } else if lines.starts_with("MT") {
    expect mistake_in(text)
      == "{shape.cut('M').0.size + 1}: this label belongs under its `trace` line"
  } else {
    traces = traces_in(text)
    expect traces.size == lines.count("T") + Int(not lines.starts_with("T"))
    expect traces.count(each => each.meant is not none) == lines.count("M")
  }
}

test "a second, late or empty label is refused" {
  expect mistake_in("meant {each("tap", "(nothing)")}\nmeant tap") == "2: `meant` is given twice"
  expect mistake_in("0 down a 0 0\nmeant tap") == "2: `meant` comes before a trace's first point"
  expect mistake_in(each("meant", "meant # tap"))
    == "1: expected `meant GESTURE...` or `meant (nothing)`"
}

test "a label names only gestures that are defined" {
  expect mistake_in("meant {each("tpa", "tap tpa", "tpa tap")}\n0 up a")
    == "1: no gesture is named `tpa`"
  expect mistake_in("meant {each("tap (nothing)", "(nothing) tap", "(nothing) (nothing)")}")
    == "1: no gesture is named `(nothing)`"
  expect mistake_in("meant drag (cancelled)") == "1: no gesture is named `(cancelled)`"
}
