#!/bin/sh
# Tries 1,000 combinations on 900 recordings through the built program, and checks the best against
# the score of a file that has its values written in.
set -eu

write_gestures() {
  cat > "$1" <<END
let tremor = $2
let linger = $3
gesture tap
  press
  lift within linger drift tremor
gesture drag
  press
  move tremor
  start
  lift
END
}

# Taps shake by up to 29px and last up to 890ms. Drags go at least 35px.
awk 'BEGIN {
  for (n = 0; n < 900; n++) {
    is_drag = n % 7 == 0
    print "trace recording", n
    print "meant", is_drag ? "drag" : "tap"
    print 0, "down index 200 300"
    for (i = 1; i <= 10; i++) print i * 8, "move index", 200 + i % 2 * (n % 30 + is_drag * 35), 300
    print 100 + n % 80 * 10, "up index"
  }
}' > recordings

write_gestures defined 10px 400ms
"$PROGRAM" --try tremor=2px..100px/2px --try linger=50ms..1000ms/50ms defined - < recordings > out
test "$(grep -c 'fixed, .* broken$' out)" = 1000
grep -qx 'best: tremor=30px linger=900ms' out

write_gestures better 30px 900ms
"$PROGRAM" --score better recordings > expected
grep -qx '900 of 900 right, 0 unlabelled' expected
sed '1,/^best:/d' out | diff expected -
