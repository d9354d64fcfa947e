// A slow model of the rules in README.md, which shares no code with the program. It follows each
// attempt alone, a millisecond at a time, and only then works out who beat whom.

pub type Kind = press | lift | wait | move | pinch | spread

// A bearing is clockwise from the right, since y grows downward.
pub table Way | bearing: F64 {
  right       | 0.0
  down        | 90.0
  left        | 180.0
  up          | -90.0
}

pub data Step {
  kind: Kind,
  goal: Int,
  way: Way? = none,
  veer: Int? = none,
  near: Int? = none,
  within: Int? = none,
  drift: Int? = none,
}

// `steps` are those after the first press, and `start` counts the ones that come before it.
pub data Gesture { steps: List<Step>, start: Int?, yields_to: List<Int>, resting: Int? }

pub type Place = (Int, Int)
pub type Cause = waits | down(Int) | moves | up(Int) | cancel(Int) | trace_end | limits | clock_end

// One thing that happens, and where the touches are after it.
pub data Tick { time: Int, cause: Cause, glass: Map<Int, Place> }

// Puts the ticks of the clock among a trace's own, and runs it on until `horizon`.
fn with_clock(points: [Tick], horizon: Int) -> List<Tick> {
  var ticks = List<Tick>(), glass = Map<Int, Place>()
  for time in 0..=horizon {
    ticks.push(Tick { time, cause: :waits, glass })
    ticks.extend(points.filter(point => point.time == time))
    glass = ticks[ticks.size - 1].glass
    if time == points[points.size - 1].time { ticks.push(Tick { time, cause: :trace_end, glass }) }
    ticks.push(Tick { time, cause: :limits, glass })
  }

  ticks + [Tick { time: horizon, cause: :clock_end, glass }]
}

fn hundredths(number: F64) -> Int { (number * 100.0).round().to_int() else panic("it's small") }
fn apart(a: Place, b: Place) -> Int { hundredths(F64(a.0 - b.0).hypot(F64(a.1 - b.1))) }

// What would become of an attempt with no rivals. Its numbers are positions among the ticks.
data Fate {
  gesture: Int,
  taken: List<(Int, Int)>,  // when it took each touch
  steps_ended: List<Int>,
  failure: (Int, Text)? = none,
}

fn Fate.touches(self, now: Int) -> List<Int> {
  @taken.filter(((when, _)) => when <= now).map(((_, touch)) => touch)
}

data Out { why: Text }

fn check_other_fingers(gesture: Gesture, own: [Int], ticks: [Tick], began: Int, now: Int) {
  for touch, place in ticks[now].glass {
    if own.has(touch) { continue }
    limit = gesture.resting else fail Out { why: "extra {touch}" }
    seen = ticks[began..].first_where(tick => tick.glass.has(touch)) else panic("it's there now")
    moved = apart(seen.glass[touch], place)
    if moved > limit * 100 { fail Out { why: "restless {touch} {moved}" } }
  }
}

// Returns whether this tick completes the attempt's step.
fn completes(gesture: Gesture, fate: Fate, ticks: [Tick], now: Int) -> Bool {
  step = gesture.steps[fate.steps_ended.size - 1]
  (began, first) = fate.taken[0]
  from = ticks[fate.steps_ended[fate.steps_ended.size - 1]]
  tick = ticks[now]
  own = fate.touches(now).filter(touch => from.glass.has(touch))
  match tick.cause {
    :waits => return step.kind == :wait and tick.time - from.time == step.goal
    :limits => if step.within == tick.time - from.time { fail Out { why: "late" } }
    :cancel(touch) => if own.has(touch) { fail Out { why: "interrupted {touch}" } }
    :up(touch) => if own.has(touch) {
      if step.kind != :lift { fail Out { why: "lifted {touch}" } }
      return true
    }
    :trace_end => if own.size > 0 or (step.kind != :wait and step.within is none) {
      fail Out { why: "ended" }
    }
    :clock_end => fail Out { why: "ended" }
    :down(touch) => {
      away = apart(ticks[began].glass[first], tick.glass[touch])
      is_far = step.near is some(limit) and away > limit * 100
      if step.kind == :press and not is_far { return true }
      if step.kind == :press and gesture.resting is none { fail Out { why: "far {touch} {away}" } }
      check_other_fingers(gesture, own, ticks, began, now)
    }
    :moves => {
      for touch in own {
        moved = apart(from.glass[touch], tick.glass[touch])
        if step.drift is some(limit) and moved > limit * 100 {
          fail Out { why: "drifted {touch} {moved}" }
        }
      }

      check_other_fingers(gesture, own, ticks, began, now)
      return arrives(step, own, from.glass, tick.glass)
    }
  }

  false
}

fn arrives(step: Step, own: [Int], from: Map<Int, Place>, to: Map<Int, Place>) -> Bool {
  goal = step.goal * 100
  if step.kind is :pinch | :spread {
    growth = apart(to[own[0]], to[own[1]]) - apart(from[own[0]], from[own[1]])
    return if step.kind == :pinch { growth <= -goal } else { growth >= goal }
  }

  if step.kind != :move { return false }
  if own.any(touch => apart(from[touch], to[touch]) < goal) { return false }
  way = step.way else return true
  for touch in own {
    bearing = F64(to[touch].1 - from[touch].1).atan2(F64(to[touch].0 - from[touch].0)).to_degrees()
    turn = (bearing - way.bearing).abs()
    angle = hundredths(min(turn, 360.0 - turn))
    if angle > (step.veer else 45) * 100 { fail Out { why: "veered {touch} {angle}" } }
  }

  true
}

fn fate_of(defined: [Gesture], gesture: Int, ticks: [Tick], began: Int, touch: Int) -> Fate {
  var fate = Fate { gesture, taken: [(began, touch)], steps_ended: [began] }
  steps = defined[gesture].steps
  check_other_fingers(defined[gesture], [touch], ticks, began, began) catch out {
    return Fate { ..fate, failure: (began, out.why) }
  }

  for now in began + 1..ticks.size {
    if fate.steps_ended.size > steps.size { break }
    is_done = completes(defined[gesture], fate, ticks, now) catch out {
      return Fate { ..fate, failure: (now, out.why) }
    }

    if not is_done { continue }
    fate.steps_ended.push(now)
    if ticks[now].cause is :down(next) { fate.taken.push((now, next)) }
  }

  fate
}

type State = possible | started | over

fn share(one: Fate, other: Fate, now: Int) -> Bool {
  one.touches(now).any(touch => other.touches(now).has(touch))
}

fn next_winner(defined: [Gesture], fates: [Fate], states: [State], now: Int) -> Int? {
  for id, fate in fates {
    gesture = defined[fate.gesture]
    matched = fate.steps_ended.get(gesture.start else gesture.steps.size) else continue
    if states[id] != :possible or matched > now { continue }
    must_wait = any other, rival in fates {
      states[other] == :possible
        and gesture.yields_to.has(rival.gesture)
        and share(fate, rival, now)
    }

    if not must_wait { return id }
  }

  none
}

// Returns a line for each thing that's decided: its time, its attempt's number, and what it was.
pub fn story(defined: [Gesture], points: [Tick], horizon: Int) -> List<Text> {
  ticks = with_clock(points, horizon)
  var fates = List<Fate>()
  for now, tick in ticks {
    :down(touch) = tick.cause else continue
    for gesture in 0..defined.size { fates.push(fate_of(defined, gesture, ticks, now, touch)) }
  }

  var states = List.filled(fates.size, State.possible), lines = List<Text>(), time = 0
  for now, tick in ticks {
    // The clock stops at the last point or the last timer, whichever is later.
    is_felt = any id, fate in fates {
      states[id] != :over and (fate.steps_ended.has(now) or fate.failure?.0 == now)
    }

    if tick.cause == :trace_end or (is_felt and tick.cause != :clock_end) { time = tick.time }
    for id, fate in fates {
      if states[id] != :over and fate.failure is some((when, why)) and when == now {
        lines.push("{time} {id} {if states[id] == :started { "cancelled" } else { "out" }} {why}")
        states[id] = :over
      }
    }

    while next_winner(defined, fates, states, now) is some(winner) {
      lines.push("{time} {winner} won")
      states[winner] = if defined[fates[winner].gesture].start is none { :over } else { :started }
      for id, fate in fates {
        if states[id] != :possible or not share(fate, fates[winner], now) { continue }
        lines.push("{time} {id} beaten {winner}")
        states[id] = :over
      }

      if states[winner] == :started { lines.push("{time} {winner} started") }
    }

    for id, fate in fates {
      completed = fate.steps_ended.get(defined[fate.gesture].steps.size) else continue
      if states[id] != :started or completed > now { continue }
      lines.push("{time} {id} finished")
      states[id] = :over
    }
  }

  lines
}
