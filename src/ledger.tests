const two_gestures: List<Gesture> = [Gesture { name: "tap" }, Gesture { name: "double_tap" }]

test "a touch joins the attempts that take it, and begins one for each gesture" {
  var book = Ledger(two_gestures)
  book.land([])
  book.land([1])
  expect book.attempts == [
    Attempt { gesture: 0, touches: [0] },
    Attempt { gesture: 1, touches: [0, 1] },
    Attempt { gesture: 0, touches: [1] },
    Attempt { gesture: 1, touches: [1] },
  ]
}

test "news changes only its own attempt" {
  var book = Ledger(two_gestures)
  book.land([])
  book.move_clock(7)
  book.record(1, :matched(Reading { line: 1, progress: :pressed(0) }))
  book.record(1, :won)
  expect book.standing(0) == :matching and book.standing(1) == :won
  expect book.log.last() == Notice { at: 7, attempt: 1, news: :won }
}
