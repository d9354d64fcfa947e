// A skip is a finger that loses the glass for a moment, and comes back as a new touch.
//
// A gesture that ends with `lift for … near …` has `SkipLimits`. When its finger lifts at that
// step, its recognizer holds a `PendingSkip`. If a finger lands within the limits, the gesture
// carries on with it, and the pending skip becomes a `Skip`, which the ledger dates in a
// `SkipNotice`. If none does, there was no skip after all, and the lift finishes the gesture.
import ./gestures { Gesture }
import ./traces { Contact, Touch }
import ./units { Ms, Point, Px, distance }

// How soon after the lift, and how near to it, the finger has to come back.
pub data SkipLimits { time: Ms, near: Px }

// The finger is off the glass, and may yet come back. This is where and when it lifted.
pub data PendingSkip { lifted: Contact, at: Ms, limits: SkipLimits }

pub fn PendingSkip.reaches(self, point: Point) -> Bool {
  distance(@lifted.point, point) <= @limits.near
}

// The finger came back as this touch, so far from where it lifted and so long after. `line` is that
// of the `lift for`.
pub data Skip { line: Int, touch: Touch, away: Px, elapsed: Ms }

// The gesture has a `lift for` at that line, and the skip is within both of its limits.
pub spec fn Skip.is_allowed_by(self, gesture: Gesture) -> Bool {
  any step in gesture.steps {
    step.line == @line
      and step.action is :lift(some(limits))
      and @away <= limits.near
      and @elapsed <= limits.time
  }
}
