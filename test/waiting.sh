#!/bin/sh
# Runs 2,000 scattered taps, each of which waits for a double tap that has no time limit.
set -eu

cat > defined <<'END'
gesture tap
  press
  lift
  allow resting 24px
  yield to double_tap
gesture double_tap
  press
  lift
  press near 20px
  lift
  allow resting 24px
END

awk 'BEGIN {
  for (tap = 0; tap < 2000; tap++) {
    x = tap % 50 * 40; y = int(tap / 50) * 40
    print tap * 1000, "down index", x, y
    for (i = 1; i <= 8; i++) print tap * 1000 + i * 8, "move index", x + i % 3 * 7, y - i % 4 * 5
    print tap * 1000 + 200, "up index"
  }
}' > session

timeout 60 "$PROGRAM" defined session > out
test "$(grep -c 'winner: tap,' out)" = 2000
