// What a recognizer measured. These are the reasons that a report gives.
import ./gestures { Heading }
import ./traces { Touch }
import ./units { Degrees, Ms, Px }

// How far one step had got.
pub type Progress =
  | awaiting_press(elapsed: Ms)
  | awaiting_nearer_press(nearest: Touch, Px, limit: Px)
  | pressed(Touch)
  | awaiting_lift(elapsed: Ms)
  | lifted(Touch, elapsed: Ms)
  | waited(Ms, goal: Ms)
  | moved(Px, goal: Px)
  | pinched(Px, goal: Px)
  | spread(Px, goal: Px)

pub spec fn Progress.has_arrived(self) -> Bool {
  self is :moved(length, goal) | :pinched(length, goal) | :spread(length, goal) and length >= goal
}

// `line` is the step's line in the file of gestures.
pub data Reading { line: Int, progress: Progress }

// How the fingers broke a gesture's definition.
pub type Fault =
  | drifted(Touch, Px, limit: Px)
  | too_far(Touch, Px, limit: Px)
  | veered(Touch, Degrees, Heading)
  | timed_out(limit: Ms)
  | lifted_early(Touch)
  | extra_finger(Touch)
  | restless(Touch, Px, limit: Px)

// Why an attempt was stopped. A recognizer can only find a fault, and the contest finds the rest.
pub type Cause = fault(Fault) | touch_cancelled(Touch) | trace_ended

// If it sets a measurement beside a limit, then the measurement is over that limit.
pub spec fn Fault.is_fair(self) -> Bool {
  match self {
    :drifted(_, length, limit) | :too_far(_, length, limit) | :restless(_, length, limit) =>
      length > limit
    :veered(_, angle, heading) => angle > heading.veer
    :timed_out(_) | :lifted_early(_) | :extra_finger(_) => true
  }
}
