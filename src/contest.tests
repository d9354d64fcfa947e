import ./shorthand { gestures_in, trace_in }

// Returns each notice as its time, gesture, first touch and news.
fn story(definitions: Str, points: Str) -> List<Text> {
  defined = gestures_in(definitions)
  book = run(defined, trace_in(points, defined).events)
  book.log.filter(notice => notice.news is not :matched(_)).map(notice => {
    news = match notice.news {
      :cancelled(:fault(fault), _) => "cancelled {fault}"
      :cancelled(cause, _) => "cancelled {cause}"
      :missed(:fault(fault), _) => "{fault}"
      :missed(cause, _) => "{cause}"
      :beaten(winner, _) => "beaten by {book.gesture(winner).name}"
      :stranded(rival, _) => "waiting for {book.gesture(rival).name}/{book.first_touch(rival)}"
      else => "{notice.news}"
    }

    name = "{book.gesture(notice.attempt).name}/{book.attempts[notice.attempt].touches[0]}"
    "{notice.at} {name} {news}".replace(".00", "").replace(":", "")
  })
}

const tap = "gesture tap; press; lift drift 10px;"
const double = "gesture double; press; lift; press within 100ms; lift drift 10px;"
const drag = "gesture drag; press; move 10px; start; lift;"

// ---- Winning and yielding

test "a shaky tap becomes a drag" {
  expect story(tap + drag, "0 down a 0 0; 5 move a 12 0; 9 up a 0 0")
    == ["5 tap/0 drifted(0, 12, 10)", "5 drag/0 won", "5 drag/0 started", "9 drag/0 finished"]
}

test "a tap that doesn't yield takes the touch from a double tap" {
  expect story(double + tap, "0 down a 0 0; 9 up a") == ["9 tap/0 won", "9 double/0 beaten by tap"]
}

test "a tap that yields wins when the double tap runs out of time, even after the last point" {
  expect story("{double}{tap} yield to double", "0 down a 0 0; 9 up a")
    == ["109 double/0 timed_out(100)", "109 tap/0 won"]
}

test "a double tap at the last instant takes both touches" {
  expect story("{double}{tap} yield to double", "0 down a 0 0; 9 up a; 109 down a 0 0; 120 up a")
    == [
      "120 double/0 won",
      "120 tap/0 beaten by double",
      "120 double/1 beaten by double",
      "120 tap/1 beaten by double",
    ]
}

test "the touches of a failed double tap can go to two winners" {
  points = "0 down a 0 0; 9 up a; 50 down a 0 0; 60 move a 20 0; 70 up a"
  expect story("{drag}{double}{tap} yield to double", points).filter(line => line.ends_with("won"))
    == ["60 tap/0 won", "60 drag/1 won"]
}

test "a rival that's itself waiting is still possible" {
  triple = "gesture triple; press; lift; press within 100ms; lift; press within 100ms; lift;"
  points = "0 down a 0 0; 9 up a; 50 down a 0 0; 60 up a"
  news = story("{triple}{tap} yield to double; {double} yield to triple", points)
  expect news.filter(line => line.ends_with("won")) == ["160 double/0 won"]
}

test "a tie goes to the gesture that's defined first" {
  expect story("gesture b; press; gesture a; press", "0 down a 0 0")
    == ["0 b/0 won", "0 a/0 beaten by b"]
}

// ---- Starts and finishes

test "a gesture that waits announces nothing until it wins" {
  waiting = "gesture flick; press; lift; press within 20ms; {drag} yield to flick"
  expect story(waiting, "0 down a 0 0; 5 move a 20 0; 9 up a")[1..]
    == ["29 drag/0 won", "29 drag/0 started", "29 drag/0 finished"]
  expect story(waiting, "0 down a 0 0; 5 move a 20 0; 9 cancel a")
    == ["9 flick/0 touch_cancelled(0)", "9 drag/0 touch_cancelled(0)"]
}

test "a started gesture is cancelled once, whatever stops it" {
  started = "0 down a 0 0; 5 move a 20 0"
  expect story(drag, started)[2..] == ["5 drag/0 cancelled trace_ended"]
  expect story(drag, "{started}; 7 cancel a")[2..] == ["7 drag/0 cancelled touch_cancelled(0)"]
  expect story(drag, "{started}; 7 down b 9 9; 8 up a; 9 up b")[2..]
    == ["7 drag/0 cancelled extra_finger(1)", "7 drag/1 extra_finger(0)"]
}

test "a gesture whose last line is start finishes at once" {
  expect story("gesture hold; press; wait 5ms; start", "0 down a 0 0; 9 cancel a")
    == ["5 hold/0 won", "5 hold/0 started", "5 hold/0 finished"]
}

// ---- What one point completes

test "a lift that has a place is a move and then a lift, so it can complete both" {
  flick = "gesture flick; press; move 10px; lift"
  expect story(flick, "0 down a 0 0; {each("9 up a 10 0", "9 move a 10 0; 9 up a")}")
    == ["9 flick/0 won"]
  expect story(flick, "0 down a 0 0; 9 up a 9.99 0") == ["9 flick/0 lifted_early(0)"]

  (step, x) = each(("pinch", 40), ("spread", 60))
  zoom = "gesture zoom; press; press; {step} 10px; lift"
  expect story(zoom, "0 down a 0 0; 0 down b 50 0; 9 up b {x} 0")[1..] == ["9 zoom/0 won"]
}

test "one move completes only one step, however far it goes" {
  expect story("gesture twice; press; move 10px; move 10px; lift", "0 down a 0 0; 9 up a 90 0")
    == ["9 twice/0 lifted_early(0)"]
}

test "two fingers that slide side by side and lift at one instant don't pinch" {
  defined = "gesture pinch; press; press; pinch 30px; gesture pan; press; press; move 30px"
  points =
    "0 down a 0 0; 0 down b 100 0;" + "16 move a 40 0; 16 up a 40 0; 16 move b 140 0; 16 up b 140 0"
  expect story(defined, points).filter(line => line.ends_with("won")) == ["16 pan/0 won"]
}

// ---- Other fingers

test "a lone press is out if another finger is down" {
  expect story("gesture poke; press", "0 down a 0 0; 5 down b 9 9")
    == ["0 poke/0 won", "5 poke/1 extra_finger(0)"]
}

test "a thumb that rests throughout holds up no tap, and can still win by itself" {
  forgiving = "{tap} allow resting 5px; yield to drag; {drag} allow resting 5px"
  points = "0 down t 0 0; 10 down a 90 0; 20 up a; 30 down a 90 0; 40 up a; 50 up t 10 0"
  expect story(forgiving, points).filter(line => line.ends_with("won"))
    == ["20 tap/1 won", "40 tap/2 won", "50 drag/0 won"]
}

test "a finger rests from where it was when the attempt began" {
  points = "0 down t 0 0; 5 move t 50 0; 10 down a 90 0; 15 move t 56 0"
  expect story("{tap} allow resting 5px", points)[1..] == ["15 tap/1 restless(0, 6, 5)"]
}

// ---- Touches that the system cancels

test "a cancelled touch puts out a gesture that's part of the way through" {
  expect story(tap, "0 down a 0 0; 1 cancel a") == ["1 tap/0 touch_cancelled(0)"]
}

test "a gesture that's waiting is out when its touch is cancelled, though its rival goes on" {
  defined = "gesture two; press; press; yield to hold; gesture hold; press; wait 50ms;"
    + "allow resting 5px"
  expect story(defined, "0 down a 0 0; 5 down b 9 0; 9 cancel b; 60 up a")[1..]
    == ["9 two/0 touch_cancelled(1)", "9 hold/1 touch_cancelled(1)", "50 hold/0 won"]
}

test "a win stands if its touch is cancelled afterward, even at the same instant" {
  expect story("gesture hold; press; wait 5ms", "0 down a 0 0; {each(5, 6)} cancel a")
    == ["5 hold/0 won"]
}

// ---- The end of a trace

test "a finger that's down when the trace ends isn't assumed to stay" {
  expect story("gesture hold; press; wait 50ms", "0 down a 0 0; 9 move a 1 0")
    == ["9 hold/0 trace_ended"]
}

test "a press with no time limit is given up when the trace ends, with those that wait for it" {
  patient = "gesture slow; press; lift; wait 50ms; press; {tap} yield to slow"
  expect story(patient, "0 down a 0 0; 9 up a")
    == ["59 slow/0 trace_ended", "59 tap/0 waiting for slow/0"]
}

test "a gesture that hasn't matched goes out with its rival, though its own timer is running" {
  defined = "gesture pause; press; lift; wait 50ms; yield to slow; gesture slow; press; lift; press"
  expect story(defined, "0 down a 0 0; 9 up a")
    == ["9 pause/0 waiting for slow/0", "9 slow/0 trace_ended"]
}

test "of the rivals that the end puts out, it names the first, even one that was itself waiting" {
  defined = "{tap} yield to slow; yield to other;"
    + "gesture other; press; lift; yield to slow; gesture slow; press; lift; press"
  expect story(defined, "0 down a 0 0; 9 up a")
    == ["9 tap/0 waiting for other/0", "9 other/0 waiting for slow/0", "9 slow/0 trace_ended"]
}

test "the end of a trace doesn't stop a gesture that yields to none of those that it puts out" {
  defined = "gesture slow; press; lift; press; {double}{tap} yield to double"
  expect story(defined, "0 down a 0 0; 9 up a")
    == ["9 slow/0 trace_ended", "109 double/0 timed_out(100)", "109 tap/0 won"]
}

// ---- Skips

const skipping = "gesture drag; press; move 10px; start; lift for 50ms near 30px;"
const skipped = "0 down a 0 0; 5 move a 20 0; 100 up a 90 0"

test "a drag whose finger stays off finishes when its time is up, even if the trace has ended" {
  expect story(skipping, skipped)[2..] == ["150 drag/0 finished"]
  expect story(skipping, "{skipped}; 150.01 down a 90 0")[2..]
    == ["150 drag/0 finished", "150.01 drag/1 trace_ended"]
}

test "a finger that lands too far from the lift finishes it, unless fingers may rest" {
  points = "{skipped}; 120 down b 120.01 0"
  expect story(skipping, points)[2..] == ["120 drag/0 finished", "120 drag/1 trace_ended"]
  expect story("{skipping} allow resting 5px", points)[2..]
    == ["120 drag/1 trace_ended", "150 drag/0 finished"]
}

test "a resting finger can finish a drag whose finger is off, but can't cancel it" {
  (point, finish) = each(
    ("110 move t 505 0", 150),
    ("110 move t 505.01 0", 110),
    ("110 up t", 150),
    ("110 cancel t", 150),
  )

  points = "0 down a 0 0; 5 move a 20 0; 9 down t 500 0; 100 up a 90 0; {point}"
  expect story("{skipping} allow resting 5px", points)[2..]
    == ["100 drag/1 restless(0, 70, 5)", "{finish} drag/0 finished"]
}

test "a lift before the start may be a skip only if it brings the start about" {
  (steps, start, finish) = each(("move 200px", 100, 150), ("lift; press within 20ms", 120, 120))
  expect story("{skipping} yield to other; gesture other; press; {steps}", skipped)[1..]
    == ["{start} drag/0 won", "{start} drag/0 started", "{finish} drag/0 finished"]
}

test "a lift whose own move brings the start about may be a skip" {
  expect story(skipping, "0 down a 0 0; 9 up a 10 0")
    == ["9 drag/0 won", "9 drag/0 started", "59 drag/0 finished"]
}

test "a lift is plain if something later in its instant brings the start about" {
  defined = "{skipping} allow resting 5px; yield to two; gesture two; press; press; lift; wait 9ms"
  ending = each("100 up b", "100 cancel b", "100 down c 20 0")
  points = "0 down a 0 0; 1 down b 90 0; 5 move a 20 0; 100 up a; {ending}"
  expect story(defined, points).filter(line => line.contains(" drag/0 "))
    == ["100 drag/0 won", "100 drag/0 started", "100 drag/0 finished"]
}

test "a touch that a winner carries on with is won by nothing else, not even a lone press" {
  defined = "{skipping} gesture poke; press; yield to drag"
  expect story(defined, "{skipped}; 120 down b 90 0; 130 up b")[3..]
    == ["120 drag/1 beaten by drag", "120 poke/1 beaten by drag", "180 drag/0 finished"]
}

test "an attempt that presses with that touch is out, which frees those that wait for it" {
  resting = "allow resting 100px;"
  defined = "{skipping}{resting} gesture two; press; lift; press near 500px; {resting}"
    + "{tap}{resting} yield to two"
  points = "0 down a 0 0; 5 move a 20 0; 9 down t 500 0; 20 up t; 100 up a 90 0; 120 down b 90 0"
  expect story(defined, points).filter(line => line.starts_with("120")) == [
    "120 two/1 beaten by drag",
    "120 drag/2 beaten by drag",
    "120 two/2 beaten by drag",
    "120 tap/2 beaten by drag",
    "120 tap/1 won",
    "120 drag/0 cancelled trace_ended",
  ]
}

test "of two drags that could carry on with a finger, the earlier does and the other waits on" {
  defined = "{skipping} allow resting 100px"
  both_off = "0 down a 0 0; 1 down b 0 20; 5 move a 20 0; 5 move b 20 20; 90 up b; 100 up a"
  expect story(defined, "{both_off}; 110 down c 20 20; 200 up c")[4..]
    == ["110 drag/2 beaten by drag", "140 drag/1 finished", "250 drag/0 finished"]
  expect story(defined, "{both_off}; 110 down c 20 20; 120 down d 20 20; 200 up c; 300 up d")[6..]
    == ["250 drag/0 finished", "350 drag/1 finished"]
}

test "a drag that allows no resting finger finishes when an earlier one takes the landing" {
  defined = "gesture wide; press; move 10px right; start; lift for 50ms near 30px;"
    + "allow resting 100px; {skipping}"
  points = "{skipped}; 105 down b 90 40; 110 move b 90 20; 115 up b; 120 down a 90 10; 200 up a"
  expect story(defined, points).filter(line => line.ends_with("finished"))
    == ["120 drag/1 finished", "250 wide/0 finished"]
}

test "once its finger is back, a drag can be cancelled as before" {
  expect story(skipping, "{skipped}; 120 down a 90 0; 130 down b 90 0")[3..]
    == ["130 drag/0 cancelled extra_finger(2)", "130 drag/2 extra_finger(1)"]
}
