# Notes

## Rules that must always hold
1. Each touch belongs to at most one winning gesture.
2. A gesture told to wait for another never wins while that one is still possible.
3. Any gesture that announced its start gets exactly one finish or cancellation, and no other gesture
   gets either.
4. A gesture wins only if it has matched, and it wins as soon as it has nobody left to wait for.
5. Every rival that loses is reported once, with the time and the true measurement that put it out.
6. A verdict never depends on points that came after it.
7. Every attempt gets a verdict, and verdicts are in order of time.
8. No gesture wins with a touch that the system has already cancelled.
9. No gesture wins after the end of the trace has put out a rival that it yields to.
10. The counts for tried values are exactly those that come of writing the values into the file and
    scoring it.
11. Every labelled trace is counted once, and as its own report reads it.
12. A label never changes a verdict.
13. A gesture carries on only with a finger that lands within both limits of its `lift for … near …`.
    That touch then belongs to it, for rule 1.
14. Nothing cancels a gesture while it waits for its finger to come back.
15. A gesture whose own lift lets it win survives a skip, just as if it had started earlier.
16. No gesture wins by a move that's written after the cancel of one of its touches.

## Other rules
- A finger stays where it was last seen until its next point. Nothing is interpolated, and y grows
  downward.
- A distance is a straight line, and not the length of a path, so a tremor doesn't add up.
- Times, coordinates, distances and angles are rounded to hundredths before they're compared. A
  measure in a gesture may have at most two decimal places.
- Limits and goals include their ends: exactly 10px keeps `drift 10px`, and also meets `move 10px`.
- Within one instant, waits end first, then points arrive in the file's order, and then time limits
  expire. But different fingers' moves at one instant count as one point, which comes where the first
  of them does. If fingers move more than once in an instant, their first moves are one point, their
  second moves the next, and so on. The moves on each side of any `cancel` line are grouped apart.
- A point completes at most one step of an attempt. But the line `up FINGER X Y` is two points, a move
  and then a lift, so it can complete a `move`, `pinch` or `spread` and also the `lift` after it.
- The durations in a report count from when the step began, except for a skip's.
- An attempt that has done all its steps can only lose to a winner, a cancelled touch or the end of
  the trace. One that has reached `start` but has to wait goes on with its steps, and if it breaks one,
  it's out with nothing announced.
- A gesture waits only for attempts that share a touch with it, so a thumb at the edge of the glass
  holds up no tap elsewhere.
- A start is announced only on winning. A winner that's cancelled later keeps its touches, and its
  rivals stay out.
- A `press` takes the first finger that lands near enough, even with `allow resting`. If a winner
  carries on with that finger, the attempt that pressed with it is out, since the winner "won first".
- Every attempt that begins with a touch that a winner carries on with is out because that "won first",
  even one that's a lone `press`, that the winner yields to, or that a resting finger would put out.
- A lift at `lift for` is plain if it's something later that lets the gesture win, even at that instant.
- Each skip is measured from the latest lift. Carrying on doesn't begin the step again, or change where
  a resting finger is measured from.
- A landing that an earlier gesture carries on with is, to any other that's waiting for its finger, like
  one that's too far away: it counts as resting, or finishes a gesture that has no `allow resting`.
- A resting finger that lifts or is cancelled during a skip changes nothing.
- A step that follows `lift for … near …` is a mistake at the line of that `lift`.
- Without `allow resting`, an attempt that begins while another finger is down is out at once, even if
  `press` is its only step.
- A resting finger is measured from where the attempt first saw it. It has attempts of its own, and
  can win.
- When a trace ends, unfinished attempts that have a finger down, or that await a press with no time
  limit, are out or cancelled. For the others, the clock runs on until their timers have all ended. Any
  that has come to a press with no time limit by then is out then.
- An attempt that goes out with a rival at the end is "still waiting for" it, unless the end puts it
  out by itself at that time. Of several such rivals, it names the one with the earliest first touch,
  and then the one that's defined first. Its own timer stops with it.
- Under a touch, the attempts that the end puts out at one time are listed in order of definition.
- A gesture is refused if it presses after `start`, has a step without the fingers for it, or yields
  in a circle. A trace is refused if time goes backward, or a finger lands twice or acts while it's up.
- Lines end with LF or CR LF. A file is refused if it has a CR in the middle of a line or a comment.
- A coordinate is at most 1,000,000 either side of 0, a trace's time is from 0 to 10^13 ms, and a
  gesture's measures are above 0 and at most a day, 1,000,000px or 180deg.
- A report lists each attempt once, under its first touch. A mistake in any file, or a wrong
  argument, means no output.
- Every name in a `meant` line has to be a defined gesture. `(nothing)` stands alone, and then means
  that nothing should win, even if a gesture has that name.
- A file that has just a `meant` line is one unnamed trace, with no points.
- Traces that have the same name, or whose file is given twice, are each counted.
- Repeated values count toward the 1,000 combinations, and the file as written doesn't.
- `--try` is checked after the gestures are read, and before any trace is.
- A tried value is read as a measure in a gesture is, so `12.500px` is 12.5px and `12.505px` is refused.
