#!/bin/sh
# Runs a million points through the built program: 50,000 shaky taps beside a thumb that never lifts.
# If the work for a point grew with the length of the trace, this wouldn't finish.
set -eu

cat > defined <<'END'
gesture tap
  press
  lift within 900ms drift 24px
  allow resting 24px
  yield to double_tap
gesture double_tap
  press
  lift within 900ms drift 24px
  press within 500ms near 60px
  lift
  allow resting 24px
gesture drag
  press
  move 24px
  start
  lift
  allow resting 24px
END

awk 'BEGIN {
  print 0, "down thumb 5 700"
  for (tap = 1; tap <= 50000; tap++) {
    print tap * 1000, "down index 200 300"
    for (i = 1; i <= 18; i++) print tap * 1000 + i * 8, "move index", 200 + i % 3 * 7, 300 - i % 4 * 5
    print tap * 1000 + 200, "up index"
  }
}' > session

"$PROGRAM" defined session > out
test "$(grep -c 'winner: tap,' out)" = 50000
test "$(grep -c 'no winner' out)" = 1
