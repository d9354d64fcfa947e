// Runs random gestures over random traces. Times and distances are small, so that ties are common.
import random { Rng }
import ./contest
import ./findings { Fault }
import ./language
import ./ledger { Notice }
import ./model { Gesture, Kind, Place, Step, Tick }
import ./report
import ./traces
import ./units

fn small(edit rng: Rng) -> Int { 1 + rng.below(6) }

fn maybe_small(edit rng: Rng) -> Int? {
  if rng.below(2) == 0 { small(edit rng) } else { none }
}

fn random_step(edit rng: Rng, fingers: Int, has_started: Bool) -> Step {
  var kinds: List<Kind> = [:wait]
  if not has_started { kinds.extend([:press, :press]) }
  if fingers > 0 { kinds.extend([:lift, :lift, :lift, :move, :move_right]) }
  if fingers == 2 { kinds.extend([:pinch, :spread]) }
  kind = kinds[rng.below(kinds.size)]
  var step = Step { kind, amount: small(edit rng) }
  if kind != :wait { step.within = maybe_small(edit rng) }
  if fingers > 0 and kind is :press | :lift | :wait { step.drift = maybe_small(edit rng) }
  step
}

fn random_gestures(edit rng: Rng) -> List<Gesture> {
  // A gesture yields only to those of a lower rank, so there's no circle.
  ranks = List.filled_by(1 + rng.below(4), _ => rng.below(4))
  ranks.map(rank => {
    var gesture = Gesture { steps: [], start: none, yields_to: [], resting: maybe_small(edit rng) }
    for other, its_rank in ranks {
      if its_rank < rank and rng.below(3) > 0 { gesture.yields_to.push(other) }
    }

    var fingers = 1
    for position in 0..rng.below(5) {
      if gesture.start is none and rng.below(5) == 0 { gesture.start = position }
      step = random_step(edit rng, fingers, has_started: gesture.start is not none)
      fingers += Int(step.kind == :press) - Int(step.kind == :lift)
      gesture.steps.push(step)
    }

    gesture
  })
}

fn random_points(edit rng: Rng) -> List<Tick> {
  var points = List<Tick>(), glass = Map<Int, Place>(), time = 0, touches = 0
  for _ in 0..=rng.below(20) {
    time += rng.below(3)
    choice = rng.below(10)
    if glass.is_empty() or choice < 2 {
      glass[touches] = (rng.below(5), rng.below(5))
      points.push(Tick { time, cause: :down(touches), glass })
      touches += 1
    } else if choice < 6 {
      time += 1
      for _, edit place in glass {
        place = (place.0 + rng.below(6) - 2, place.1 + rng.below(5) - 2)
      }

      points.push(Tick { time, cause: :moves, glass })
    } else {
      touch = glass.keys()[rng.below(glass.size)]
      glass.retain((other, _) => other != touch)
      points.push(Tick {
        time,
        cause: if choice == 9 { :cancel(touch) } else { :up(touch) },
        glass,
      })
    }
  }

  points
}

fn step_text(step: Step) -> Text {
  var text = match step.kind {
    :press => "press near {step.amount}px"
    :lift => "lift"
    :wait => "wait {step.amount}ms"
    :move_right => "move {step.amount}px right"
    :move | :pinch | :spread => "{step.kind.name} {step.amount}px"
  }

  if step.within is some(limit) { text.add(" within {limit}ms") }
  if step.drift is some(limit) { text.add(" drift {limit}px") }
  text
}

fn gestures_text(defined: [Gesture]) -> Text {
  var text = ""
  for number, gesture in defined {
    text.add("gesture g{number}\npress\n")
    for position, step in gesture.steps {
      if gesture.start == position { text.add("start\n") }
      text.add("{step_text(step)}\n")
    }

    for other in gesture.yields_to { text.add("yield to g{other}\n") }
    if gesture.resting is some(limit) { text.add("allow resting {limit}px\n") }
  }

  text
}

fn point_text(point: Tick) -> Text {
  match point.cause {
    :down(touch) => "{point.time} down {touch} {point.glass[touch].0} {point.glass[touch].1}"
    :moves => point.glass.map((touch, (x, y)) => "{point.time} move {touch} {x} {y}").join("\n")
    :up(touch) => "{point.time} up {touch}"
    :cancel(touch) => "{point.time} cancel {touch}"
    else => panic("the clock's ticks aren't in a trace")
  }
}

// Runs the program from text to report, and returns its log.
fn log_of(defined: [Gesture], points: [Tick]) -> List<Notice> {
  parsed = language.parse(gestures_text(defined))
  recording = traces.parse(points.map(point_text).join("\n"), "random")[0]
  book = contest.run(parsed, recording.events)

  // Each attempt is in the report once, as a winner or as a loser.
  lines = report.verdicts(book, recording.landings).lines()
  expect lines.count(line => line.contains("certain at") or line.starts_with("    g"))
    == defined.size * recording.landings.size

  book.log
}

fn fault_text(fault: Fault) -> Text {
  match fault {
    :drifted(touch, length, _) => "drifted {touch} {length.units}"
    :too_far(touch, length, _) => "far {touch} {length.units}"
    :veered(touch, angle, _) => "veered {touch} {angle.units}"
    :restless(touch, length, _) => "restless {touch} {length.units}"
    :timed_out(_) => "late"
    :lifted_early(touch) => "lifted {touch}"
    :extra_finger(touch) => "extra {touch}"
    :interrupted(touch) => "interrupted {touch}"
    :trace_ended => "ended"
  }
}

fn story_line(notice: Notice) -> Text? {
  news = match notice.news {
    :matched(_) => return none
    :won => "won"
    :started => "started"
    :finished => "finished"
    :cancelled(fault, _) => "cancelled {fault_text(fault)}"
    :missed(fault, _) => "out {fault_text(fault)}"
    :beaten(winner, _) => "beaten {winner}"
  }

  "{notice.at.to_int(:down)} {notice.attempt} {news}"
}

test "every verdict, time and measurement matches the model's" (seed: u64) {
  var rng = random.new(seed)
  for _ in 0..10 {
    defined = random_gestures(edit rng)
    points = random_points(edit rng)
    expect log_of(defined, points).filter_map(story_line)
      == model.story(defined, points, horizon: points[points.size - 1].time + 30)
  }
}

test "later points don't change an earlier verdict" (seed: u64) {
  var rng = random.new(seed)
  defined = random_gestures(edit rng)
  points = random_points(edit rng)
  whole = log_of(defined, points)
  for last, point in points {
    expect log_of(defined, points[..last + 1]).filter(notice => notice.at < units.Ms(point.time))
      == whole.filter(notice => notice.at < units.Ms(point.time))
  }
}
