// What a designer defines.
import ./units { Degrees, Direction, Ms, Px }

pub data Heading { direction: Direction, veer: Degrees }

pub type Action =
  | press(near: Px?)  // `near` is measured from where the gesture's first touch landed
  | lift
  | wait(Ms)
  | move(Px, Heading?)
  | pinch(Px)
  | spread(Px)

// `within` and `drift` are both measured from the moment when the step began.
pub data Step { line: Int, action: Action, within: Ms? = none, drift: Px? = none }

pub data Gesture {
  name: Text,
  steps: List<Step> = [],      // the first is always a press
  start_after: Size? = none,   // how many steps come before `start`, if it has one
  yields_to: List<Size> = [],  // positions in the list of gestures
  resting: Px? = none,         // how far other fingers may stray, if it allows any
}

pub fn Gesture.announces_start(self) -> Bool { @start_after is not none }

// How many of its steps a gesture has to match before it can win.
pub fn Gesture.steps_to_win(self) -> Size { @start_after else @steps.size }
