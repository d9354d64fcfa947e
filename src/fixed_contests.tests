// Compares the program with the model on cases that chance would seldom draw.
import ./comparison { expect_agreement }
import ./model { Cause, Gesture, Place, SkipLimits, Step, Tick }

// What a hand does, with touches by number. A move lists the fingers that move together.
type Act = down(Int, Place) | move(List<(Int, Place)>) | up(Int) | cancel(Int)

// Takes each act with its time, and works out where all the touches are after it.
fn ticks_of(acts: [(Int, Act)]) -> List<Tick> {
  var ticks = List<Tick>(), glass = Map<Int, Place>()
  for (time, act) in acts {
    match act {
      :down(touch, place) => glass[touch] = place
      :move(moves) => for (touch, place) in moves { glass[touch] = place }
      :up(touch) | :cancel(touch) => glass.retain((other, _) => other != touch)
    }

    ticks.push(Tick { time, cause: act.cause(), glass })
  }

  ticks
}

fn Act.cause(self) -> Cause {
  match self {
    :down(touch, _) => :down(touch)
    :move(_) => :moves
    :up(touch) => :up(touch)
    :cancel(touch) => :cancel(touch)
  }
}

// Chance may miss a boundary, so this falls short of each one, meets it and passes it.
test "every goal and limit has its boundary where the model's is" {
  step = each(
    Step { kind: :pinch, goal: 2, within: 2 },
    Step { kind: :spread, goal: 2, within: 2 },
    Step { kind: :move, goal: 2, within: 2 },
    Step { kind: :move, goal: 2, way: :left },
    Step { kind: :move, goal: 2, way: :down, veer: 90 },
    Step { kind: :wait, goal: 2, drift: 2 },
    Step { kind: :lift, goal: 0, within: 2, drift: 2 },
  )

  second_press = Step { kind: :press, goal: 0, near: 5 }
  defined = [
    Gesture { steps: [second_press, step], start: none, yields_to: [], resting: none },
    Gesture { steps: [Step { kind: :lift, goal: 0 }], start: none, yields_to: [0], resting: 2 },
  ]

  (apart, time) = each((4, 1), (5, 2), (5, 3), (6, 1))
  (x, y) = (each(-3..4), each(0, 2, 3))
  first = each((0, 0), (x, y))
  second = (apart + x, y)
  expect_agreement(defined, ticks_of([
    (0, :down(0, (0, 0))),
    (0, :down(1, (apart, 0))),
    (time, :move([(0, first), (1, second)])),
    (time, :up(0)),
  ]))
}

// A thumb rests and then slides, while a finger is off the glass and another lands.
test "a skip's limits, and a resting finger's during it, have their boundaries where the model's are" {
  ending = Step { kind: :lift, goal: 0, skip_limits: SkipLimits { time: 2, near: 2 } }
  defined = [Gesture { steps: [ending], start: 0, yields_to: [], resting: 2 }]
  (slide, away, elapsed) = (each(1..=3), each(1..=3), each(1..=3))
  expect_agreement(defined, ticks_of([
    (0, :down(0, (0, 0))),
    (0, :down(1, (50, 0))),
    (1, :move([(0, (9, 0)), (1, (51, 0))])),
    (2, :up(0)),
    (3, :move([(1, (50 + slide, 0))])),
    (2 + elapsed, :down(2, (9 + away, 0))),
    (9, :up(2)),
  ]))
}

test "a cancellation that only a waiting gesture feels has its own time in the model too" {
  defined = [
    Gesture { steps: [Step { kind: :press, goal: 0 }], start: none, yields_to: [1], resting: none },
    Gesture { steps: [Step { kind: :wait, goal: 6 }], start: none, yields_to: [], resting: 1 },
  ]

  expect_agreement(defined, ticks_of([
    (0, :down(0, (0, 0))),
    (1, :down(1, (5, 0))),
    (2, :move([(0, (2, 0))])),
    (3, :cancel(1)),
  ]))
}

test "a win that a skip brings about has the skip's time in the model too" {
  lift = Step { kind: :lift, goal: 0 }
  ending = Step { ..lift, skip_limits: SkipLimits { time: 6, near: 1 } }
  defined = [
    Gesture { steps: [Step { kind: :move, goal: 1 }, ending], start: 1, yields_to: [], resting: 9 },
    Gesture {
      steps: [lift, Step { kind: :press, goal: 0 }],
      start: none,
      yields_to: [],
      resting: 9,
    },
    Gesture { steps: [lift], start: none, yields_to: [1], resting: 9 },
  ]

  expect_agreement(defined, ticks_of([
    (0, :down(0, (0, 0))),
    (1, :move([(0, (1, 0))])),
    (2, :down(1, (9, 0))),
    (3, :up(1)),
    (4, :up(0)),
    (7, :down(2, (1, 0))),
  ]))
}

test "a touch that a winner skips on with makes it no earlier rivals in the model either" {
  ending = Step { kind: :lift, goal: 0, skip_limits: SkipLimits { time: 6, near: 5 } }
  defined = [
    Gesture { steps: [Step { kind: :press, goal: 0 }], start: none, yields_to: [], resting: 9 },
    Gesture { steps: [ending], start: 0, yields_to: [0, 2], resting: 9 },
    Gesture { steps: [Step { kind: :wait, goal: 6 }], start: none, yields_to: [], resting: 9 },
  ]

  expect_agreement(defined, ticks_of([
    (0, :down(0, (0, 0))),
    (1, :up(0)),
    (2, :down(1, (6, 0))),
    (3, :down(2, (2, 0))),
    (4, :up(1)),
    (5, :down(3, (5, 0))),
  ]))
}
