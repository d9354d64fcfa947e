#!/bin/sh
# Runs the built program, $PROGRAM, on a file and a pipe, and checks its output and exit codes.
set -eu

cat > defined <<'END'
gesture tap
  press
  lift drift 10px
gesture drag
  press
  move 10px
  start
  lift
END

cat > expected <<'END'
== standard input ==
touch 1: finger a, down at 0ms
  winner: drag, certain at 40ms
    matched at 40ms: moved 13px, needs 10px (line 6)
    started at 40ms
    finished at 90ms
  out:
    tap  40ms  touch 1 drifted 13px, limit 10px (line 3)
END

printf '0 down a 0 0\n40 move a 5 12\n90 up a 0 0\n' | "$PROGRAM" defined - > out
diff expected out

code=0
echo '0 up a' | "$PROGRAM" defined - > out 2> err || code=$?
test "$code" = 1
test ! -s out
grep -qF 'standard input:1: finger' err
