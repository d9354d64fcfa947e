import ./shorthand { gestures_in }

fn mistake_in(text: Str) -> Text {
  _ = gestures_in(text) catch e { return "{e.line else 0}: {e.message}" }
  "no mistake"
}

test "a gesture has steps, may start, and may yield to one that's defined later" {
  expect gestures_in("gesture tap; press; lift; yield to hold; gesture hold; press; start; lift")
    == [
      Gesture {
        name: "tap",
        steps: [
          Step { line: 2, action: :press(near: none) },
          Step { line: 3, action: :lift(none) },
        ],
        yields_to: [1],
      },
      Gesture {
        name: "hold",
        steps: [
          Step { line: 6, action: :press(near: none) },
          Step { line: 8, action: :lift(none) },
        ],
        start_after: 1,
      },
    ]
}

test "a line that can't be read is refused" {
  expect mistake_in("") == "0: there are no gestures"
  expect mistake_in(each("press", "gesture", "gesture double tap")) == "1: expected `gesture NAME`"
  expect mistake_in("gesture a; yield b") == "2: expected `yield to NAME`"
  expect mistake_in("gesture a; start now") == "2: expected nothing after `start`"
  expect mistake_in("gesture a; shake").ends_with("but found `shake`")
}

test "a gesture needs a name of its own, and a press to begin with" {
  expect mistake_in("gesture a; press; gesture a") == "3: `a` is already defined"
  expect mistake_in("gesture a; gesture b; press") == "1: `a` has no steps"
  expect mistake_in("gesture a; {each("wait 1ms", "start", "press within 1ms", "press near 1px")}")
    == "2: a gesture begins with a `press` that has no limits"
}

test "a step needs its fingers to be down" {
  expect mistake_in("gesture a; press; lift; {each("lift", "move 1px")}")
    == "4: no finger is down at this step"
  expect mistake_in("gesture a; press; lift; press drift 1px")
    == "4: no finger is down to drift at this step"
  expect mistake_in("gesture a; press; press; {each("press", "lift")}; pinch 1px")
    == "5: this step needs exactly two fingers down"
}

test "a gesture starts once, with all of its touches" {
  expect mistake_in("gesture a; press; start; start") == "4: a gesture starts only once"
  expect mistake_in("gesture a; press; start; press")
    == "4: a gesture takes no more fingers after `start`"
}

test "a `lift for` is the last step, after the start, with one finger down" {
  ending = "lift for 50ms near 30px"
  expect mistake_in("gesture a; press; start; {ending}; yield to b; gesture b; press")
    == "no mistake"
  expect mistake_in("gesture a; press; press; start; lift; {ending}") == "no mistake"
  expect mistake_in("gesture a; press; {ending}; {each("", "start")}")
    == "3: `lift for` has to come after `start`"
  expect mistake_in(
    "gesture a; press; start; {ending}; {each("wait 1ms", "lift", "press", ending)}"
  ) == "4: `lift for` has to be the last step"
  expect mistake_in("gesture a; press; press; start; {ending}")
    == "5: this step needs exactly one finger down"
  expect mistake_in("gesture a; press; start; lift; {ending}")
    == "5: no finger is down at this step"
}

test "`for` and `near` can still name measures" {
  lets = "let for = 5ms; let near = 9px; gesture a; press; start"
  expect gestures_in("{lets}; lift for for near near")
    == gestures_in("{lets}; lift for 5ms near 9px")
  expect gestures_in("{lets}; lift within for drift near")
    == gestures_in("{lets}; lift within 5ms drift 9px")
}

test "a gesture can't wait for a stranger, or in a circle" {
  expect mistake_in("gesture a; press; yield to b") == "3: no gesture is named `b`"
  expect mistake_in("gesture a; press; yield to a")
    == "1: these gestures would wait forever: a -> a"
  expect mistake_in("gesture a; press; yield to b; gesture b; press; yield to a")
    == "1: these gestures would wait forever: a -> b -> a"
}

test "a gesture may allow resting fingers" {
  expect gestures_in("gesture a; allow resting 9px; press")[0].resting == 9
  expect mistake_in("gesture a; allow {each("resting", "other 9px", "resting 9px 1px")}")
    == "2: expected `allow resting DISTANCE`"
  expect mistake_in("gesture a; allow resting 9px; allow resting 9px")
    == "3: `allow resting` is given twice"
}

test "a name stands for a measure" {
  expect gestures_in("let far = 9px; gesture a; press; move far; allow resting far")
    == gestures_in("; gesture a; press; move 9px; allow resting 9px")
  expect mistake_in("let far = 9px; gesture a; press; wait far")
    == "4: expected a time, such as 300ms, but found `far`"
  expect mistake_in("let far = 9px; let far = 8px") == "2: `far` is already defined"
  expect mistake_in(each("let far 9px", "let far = 9", "let 1px = 2px"))
    == "1: expected a name and a measure, as in `let tremor = 20px`"
}

test "a tried value stands in for a `let`'s, and for no measure that's written out" {
  text = "let far = 9px\nlet near = 9px\ngesture a\npress\nmove far\nmove near\nmove 9px"
  expect parse(text, Map.of_pairs([("far", "5px")]))
    == parse(text.replace("far = 9px", "far = 5px"))
  expect parse(text).lets.measures == Map.of_pairs([("far", "9px"), ("near", "9px")])
}
