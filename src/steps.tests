fn step_in(text: Str) -> Step? {
  lets: Measures = Map()
  var words = Words(Line { number: 7, words: text.words().list() }, lets)
  words.step()
}

fn mistake_in(text: Str) -> Text {
  _ = step_in(text) catch e { return e.message }
  "no mistake"
}

test "each kind of step is read" {
  expect step_in("press") == Step { line: 7, action: :press(near: none) }
  expect step_in("lift") == Step { line: 7, action: :lift(none) }
  expect step_in("wait 0.5ms") == Step { line: 7, action: :wait(0.5) }
  expect step_in("move 10px") == Step { line: 7, action: :move(10, none) }
  expect step_in("pinch 30px") == Step { line: 7, action: :pinch(30) }
  expect step_in("spread 30px") == Step { line: 7, action: :spread(30) }
  expect step_in("shake") is none
}

test "limits come in any order" {
  expect step_in(each("press within 9ms near 8px drift 7px", "press drift 7px near 8px within 9ms"))
    == Step { line: 7, action: :press(near: 8), within: 9, drift: 7 }
}

test "a move may veer 45 degrees unless it says otherwise" {
  expect step_in("move 5px up")?.action == :move(5, Heading { direction: :up, veer: 45 })
  expect step_in("move 5px left veer 180deg")?.action
    == :move(5, Heading { direction: :left, veer: 180 })
}

test "a measure needs the right unit, and has a range" {
  expect mistake_in("wait") == "expected a time, such as 300ms, but the line ends"
  expect mistake_in("wait 10px") == "expected a time, such as 300ms, but found `10px`"
  expect mistake_in("move 10") == "expected a distance, such as 10px, but found `10`"
  expect mistake_in("move 0px") == "`0px` must be above 0 and at most 1000000px"
  expect mistake_in("wait -1ms") == "`-1ms` must be above 0 and at most 86400000ms"
  expect mistake_in("move 5px up veer 180.01deg")
    == "`180.01deg` must be above 0 and at most 180deg"
}

test "a limit that would have no effect is refused" {
  expect mistake_in("lift drift 1px drift 2px") == "`drift` is given twice"
  expect mistake_in("wait 5ms within 9ms") == "`wait` takes `drift`, not `within`"
  expect mistake_in("lift veer 9deg") == "`lift` takes `within` and `drift`, not `veer`"
  expect mistake_in("move 5px veer 9deg").starts_with("`move` takes a direction")
}

test "a lift may have both `for` and `near`, in either order, and then no other limit" {
  expect step_in(each("lift for 50ms near 30px", "lift near 30px for 50ms"))
    == Step { line: 7, action: :lift(SkipLimits { time: 50, near: 30 }) }
  expect mistake_in("lift for 0ms near 9px") == "`0ms` must be above 0 and at most 86400000ms"
  expect mistake_in("lift for 5ms near 9ms") == "expected a distance, such as 10px, but found `9ms`"
}

test "a `lift for` that lacks a limit, repeats one or has another is refused" {
  limits = each(
    "near 9px",
    "for 5ms",
    "for 5ms for 5ms near 9px",
    "near 9px for 5ms near 9px",
    "for 5ms near 9px within 5ms",
    "for 5ms drift 9px near 9px",
    "within 5ms for 5ms near 9px",
    "drift 9px near 9px for 5ms",
  )

  expect mistake_in("lift {limits}")
    == "expected `lift for TIME near DISTANCE`, with both limits and no other"
}
