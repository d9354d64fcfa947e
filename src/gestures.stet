// What a designer defines.
import ./skips { SkipLimits }
import ./units { Degrees, Direction, Ms, Px }

pub data Heading { direction: Direction, veer: Degrees }

pub type Action =
  | press(near: Px?)  // `near` is measured from where the gesture's first touch landed
  | lift(SkipLimits?)
  | wait(Ms)
  | move(Px, Heading?)
  | pinch(Px)
  | spread(Px)

// `within` and `drift` are both measured from the moment when the step began.
pub data Step { line: Int, action: Action, within: Ms? = none, drift: Px? = none }

pub data Gesture {
  name: Text,
  steps: List<Step> = [],      // the first is always a press
  start_after: Size? = none,   // how many steps come before `start`, if it has one
  yields_to: List<Size> = [],  // positions in the list of gestures
  resting: Px? = none,         // how far other fingers may stray, if it allows any
}

pub fn Gesture.announces_start(self) -> Bool { @start_after is not none }

// How many of its steps a gesture has to match before it can win.
pub fn Gesture.steps_to_win(self) -> Size { @start_after else @steps.size }

// Its timers end after it begins, and a `lift for` has no other.
pub spec fn Step.is_sound(self) -> Bool {
  (if @action is :wait(goal) { goal > 0 })
    and (if @action is :lift(some(limits)) { limits.time > 0 and @within is none })
    and (if @within is some(limit) { limit > 0 })
}

// It has all of its touches by the time that it matches.
pub spec fn Gesture.is_sound(self) -> Bool {
  @steps_to_win() <= @steps.size and every index, step in @steps {
    step.is_sound() and if step.action is :press(_) { index < @steps_to_win() }
  }
}

pub spec fn Gesture.is_playable(self) -> Bool {
  @is_sound() and @steps.first() is some(step) and step.action is :press(_)
}

pub spec fn presses_in(steps: [Step]) -> Int { steps.count(step => step.action is :press(_)) }

// Each gesture in the group yields to one that's also in it.
pub spec fn is_circle(defined: [Gesture], group: [Size]) -> Bool {
  group.size > 0 and every member in group {
    member < defined.size and any other in defined[member].yields_to { group.has(other) }
  }
}

pub spec fn has_no_circle(defined: [Gesture]) -> Bool {
  opaque
  every group: List<Size> { not is_circle(defined, group) }
}

// What a contest needs of its gestures, and what reading a file of them makes sure of.
pub spec fn are_playable(defined: [Gesture]) -> Bool {
  has_no_circle(defined) and every gesture in defined { gesture.is_playable() }
}
