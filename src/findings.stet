// What a recognizer measured. These are the reasons that a report gives.
import ./gestures { Heading }
import ./traces { Touch }
import ./units { Degrees, Ms, Px }

// How far one step had got.
pub type Progress =
  | awaiting_press(elapsed: Ms)
  | awaiting_nearer_press(nearest: Touch, Px, limit: Px)
  | pressed(Touch)
  | awaiting_lift(elapsed: Ms)
  | lifted(Touch, elapsed: Ms)
  | waited(Ms, goal: Ms)
  | moved(Px, goal: Px)
  | pinched(Px, goal: Px)
  | spread(Px, goal: Px)

// `line` is the step's line in the file of gestures.
pub data Reading { line: Int, progress: Progress }

// How the fingers broke a gesture's definition.
pub type Fault =
  | drifted(Touch, Px, limit: Px)
  | too_far(Touch, Px, limit: Px)
  | veered(Touch, Degrees, Heading)
  | timed_out(limit: Ms)
  | lifted_early(Touch)
  | extra_finger(Touch)
  | restless(Touch, Px, limit: Px)
  | interrupted(Touch)
  | trace_ended
