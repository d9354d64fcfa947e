// Draws gestures and points at random. Times and distances are small, so that ties are common.
import random { Rng }
import ./model { Gesture, Kind, Place, SkipLimits, Step, Tick, Way }

pub fn small(edit rng: Rng) -> Int { 1 + rng.below(6) }

pub fn maybe_small(edit rng: Rng) -> Int? {
  if rng.below(2) == 0 { small(edit rng) } else { none }
}

fn random_step(edit rng: Rng, fingers: Int, has_started: Bool) -> Step {
  var kinds: List<Kind> = [:wait]
  if not has_started { kinds.extend([:press, :press]) }
  if fingers > 0 { kinds.extend([:lift, :lift, :lift, :move, :move]) }
  if fingers == 2 {
    kinds.extend([:pinch, :pinch, :pinch, :spread, :spread, :spread])
  }

  kind = kinds[rng.below(kinds.size)]
  var step = Step { kind, goal: small(edit rng) }
  if kind == :press and rng.below(4) > 0 { step.near = small(edit rng) }
  if kind == :move and rng.below(2) == 0 {
    step.way = Way.all[rng.below(4)]
    step.veer = maybe_small(edit rng).map(sixths => sixths * 30)
  }

  if kind != :wait { step.within = maybe_small(edit rng) }
  if fingers > 0 and kind is :press | :lift | :wait { step.drift = maybe_small(edit rng) }
  step
}

pub fn random_lift_for(edit rng: Rng) -> Step {
  Step {
    kind: :lift,
    goal: 0,
    skip_limits: SkipLimits { time: small(edit rng), near: small(edit rng) },
  }
}

pub fn random_gestures(edit rng: Rng) -> List<Gesture> {
  // A gesture yields only to those of a lower rank, so there's no circle.
  ranks = List.filled_by(1 + rng.below(4), _ => rng.below(4))
  ranks.map(rank => {
    var gesture = Gesture { steps: [], start: none, yields_to: [], resting: maybe_small(edit rng) }
    for other, its_rank in ranks {
      if its_rank < rank and rng.below(3) > 0 { gesture.yields_to.push(other) }
    }

    var fingers = 1
    for position in 0..rng.below(5) {
      if gesture.start is none and rng.below(5) == 0 { gesture.start = position }
      step = random_step(edit rng, fingers, has_started: gesture.start is not none)
      fingers += Int(step.kind == :press) - Int(step.kind == :lift)
      gesture.steps.push(step)
    }

    if gesture.start is none and rng.below(8) == 0 { gesture.start = gesture.steps.size }
    if gesture.start is not none and fingers == 1 and rng.below(2) == 0 {
      gesture.steps.push(random_lift_for(edit rng))
    }

    gesture
  })
}

pub fn random_points(edit rng: Rng) -> List<Tick> {
  var points = List<Tick>(), glass = Map<Int, Place>(), time = 0, touches = 0

  // Half the hands keep to one row, where every distance is whole and so can equal a limit.
  leaves_row = rng.below(2)
  for _ in 0..=rng.below(20) {
    time += rng.below(3)
    choice = rng.below(10)
    if glass.is_empty() or choice < 2 {
      glass[touches] = (rng.below(7), leaves_row * rng.below(5))
      points.push(Tick { time, cause: :down(touches), glass })
      touches += 1
    } else if choice < 6 {
      time += 1
      for _, edit place in glass {
        if rng.below(4) == 0 { continue }
        place = (place.0 + rng.below(7) - 3, place.1 + leaves_row * (rng.below(7) - 3))
      }

      points.push(Tick { time, cause: :moves, glass })
    } else {
      touch = glass.keys()[rng.below(glass.size)]
      glass.retain((other, _) => other != touch)
      points.push(Tick {
        time,
        cause: if choice == 9 { :cancel(touch) } else { :up(touch) },
        glass,
      })
    }
  }

  points
}
