#!/bin/sh
# Runs 2,000 scattered taps that each wait for a patient rival, so that a thousand or more wait at
# once. Each open attempt has to see each point, but waiting mustn't cost much more than that. So
# the time limit comes from a run of the rival alone, which has half as many attempts open.
set -eu

awk 'BEGIN {
  for (tap = 0; tap < 2000; tap++) {
    x = tap % 50 * 40; y = int(tap / 50) * 40
    print tap * 1000, "down index", x, y
    for (i = 1; i <= 8; i++) print tap * 1000 + i * 8, "move index", x + i % 3 * 7, y - i % 4 * 5
    print tap * 1000 + 200, "up index"
  }
}' > session

failed=0

# Takes the steps that keep the rival possible after a tap, any last line for the tap, and what the
# report should say of every tap.
try_rival() {
  printf 'gesture rival\n press\n lift\n %b\n allow resting 24px\n' "$1" > defined
  began=$(date +%s)
  "$PROGRAM" defined session > out
  limit=$((($(date +%s) - began + 2) * 10))

  printf 'gesture tap\n press\n lift\n %b\n allow resting 24px\n yield to rival\n' "$2" >> defined
  if ! timeout "$limit" "$PROGRAM" defined session > out; then
    echo "no report in $limit s, with a rival that has: $1"
    failed=1
  elif [ "$(grep -c "$3" out)" != 2000 ]; then
    echo "not every tap has '$3', with a rival that has: $1"
    failed=1
  fi
}

try_rival 'press near 20px\n lift' '' 'tap .* the trace ended: still waiting for rival (line 9)'
try_rival 'press near 20px within 1000000ms' 'start' 'winner: tap,'
try_rival 'wait 1000000ms\n press within 1ms' '' 'winner: tap,'
exit "$failed"
