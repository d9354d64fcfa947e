# Notes

## Rules that must always hold
1. Each touch belongs to at most one winning gesture, whether that pressed with it or carried on with it.
2. A gesture told to wait for another never wins while that one is still possible, or after the end of
   the trace has put that one out.
3. Any gesture that announced its start gets exactly one finish or cancellation, and no other gesture
   gets either.
4. A gesture wins only if it has matched, and it wins as soon as it has nobody left to wait for.
5. Every attempt gets a verdict, and verdicts are in order of time. Each attempt is reported once, under
   its first touch, and a loser with the time and the true measurement that put it out.
6. A verdict never depends on a label, or on points that came after it.
7. No gesture wins with a touch that the system has already cancelled, or by a move that's written after
   the cancel of one of its touches.
8. A gesture carries on only with a finger that lands within both limits of its `lift for … near …`, and
   nothing cancels it while it waits for that finger.
9. A gesture whose own lift lets it win survives a skip, just as if it had started earlier.
10. Every labelled trace is counted once, and as its own report reads it.
11. The counts for tried values are exactly those that come of writing the values into the file and
    scoring it.

## Other rules

### Measuring
- A finger stays where it was last seen until its next point. Nothing is interpolated, and y grows
  downward.
- A distance is a straight line, and not the length of a path, so a tremor doesn't add up.
- Times, coordinates, distances and angles are rounded to hundredths before they're compared.
- Limits and goals include their ends: exactly 10px keeps `drift 10px`, and also meets `move 10px`.
- A resting finger is measured from where the attempt first saw it. A skip is measured from the latest
  lift. A report's other durations count from when the step began, however often the gesture has
  carried on since.

### Within one instant
- Waits end first, then points arrive in the file's order, and then time limits expire.
- A point that several fingers' moves share comes where the first of them does. If fingers move more than
  once, their first moves are one point, their second moves the next, and so on.
- A point completes at most one step of an attempt. But the line `up FINGER X Y` is two points, so it can
  complete a `move`, `pinch` or `spread` and also the `lift` after it.

### Winning and losing
- A gesture waits only for attempts that share a touch with it, so a thumb at the edge of the glass
  holds up no tap elsewhere.
- An attempt that has done all its steps can only lose to a winner, a cancelled touch or the end of
  the trace. But without `allow resting`, one that begins while another finger is down is out at once,
  even if `press` is its only step.
- A start is announced only on winning. An attempt that has reached `start` but has to wait goes on with
  its steps, and if it breaks one, it's out with nothing announced.
- A winner that's cancelled later keeps its touches, and its rivals stay out.

### Skips
- Every attempt that begins or presses with a touch that a winner carries on with is out because that
  "won first". That includes one that's a lone `press`, that the winner yields to, or that a resting
  finger would put out.
- To any other gesture that's waiting for its finger, that landing is like one that's too far away.
- A lift at `lift for` is plain if it's something later that lets the gesture win, even at that instant.

### The end of a trace
- The clock runs on until the timers of the attempts that are left have all ended. Any that has come to a
  press with no time limit by then is out then. One that has started is cancelled where another would be out.
- An attempt that goes out with a rival is "still waiting for" it, unless the end puts it out by itself
  at that time. Of several such rivals, it names the one with the earliest first touch, and then the one
  that's defined first. Its own timer stops with it.

### The order of a report
- A winner's `waited until` lines aren't in order of time. They go by the earliest touch that each rival
  shares with the winner, then by the rival's own first touch, and then by order of definition.
- Under a touch, the attempts that the end of the trace puts out at one time are in order of definition.

### What's accepted and what's refused
- A mistake in any file, or a wrong argument, means no output. `--try` is checked after the gestures are
  read, and before any trace is.
- Lines end with LF or CR LF. A file is refused if it has a CR in the middle of a line or a comment.
- A gesture is refused if it presses after `start`, has a step without the fingers for it, or yields
  in a circle. A step that follows `lift for … near …` is a mistake at the line of that `lift`.
- A measure, whether in a gesture or tried, is above 0 and at most a day, 1,000,000px or 180deg. It has at
  most two decimal places, so `12.500px` is 12.5px and `12.505px` is refused.
- A trace is refused if time goes backward, or a finger lands twice or acts while it's up. Its times are
  from 0 to 10^13 ms, and its coordinates are at most 1,000,000 either side of 0.
- Every name in a `meant` line has to be a defined gesture. `(nothing)` stands alone, and then means
  that nothing should win, even if a gesture has that name.
- A file that has just a `meant` line is one unnamed trace, with no points.
- Traces that have the same name, or whose file is given twice, are each counted.
- Repeated values count toward the 1,000 combinations, and the file as written doesn't.
