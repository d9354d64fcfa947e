#!/bin/sh
# Runs one drag that skips 200,000 times through the built program, beside a knuckle that the system
# keeps cancelling. If the work for a skip grew with the skips before it, this wouldn't finish.
set -eu

cat > defined <<'END'
gesture tap
  press
  lift within 300ms drift 10px
gesture drag
  press
  move 10px
  start
  lift for 50ms near 30px
  allow resting 10px
END

awk 'BEGIN {
  print "meant drag"
  print 0, "down index 0 0"
  for (skip = 1; skip <= 200000; skip++) {
    print skip * 100, "up index", skip % 2 * 40, 20
    print skip * 100 + 30, "down index", skip % 2 * 40 + 3, 24
    print skip * 100 + 40, "down knuckle 500 500"
    print skip * 100 + 50, "cancel knuckle"
  }
  print skip * 100, "up index"
}' > session

"$PROGRAM" defined session > out
test "$(grep -c 'carried on at .* landed 5px away after 30ms (line 8)$' out)" = 200000
test "$(grep -c 'winner: drag (from touch 1)$' out)" = 200000
grep -qx '    finished at 20000150ms' out
grep -qx 'meant drag: right' out
