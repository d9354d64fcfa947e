# Reviews

## 2027-01-08, at 35d2cad
**No bug found.**

### What was tried
- By hand: a skip at both limits and just past its time, a cancel or the trace's end after a skip, two
  drags that skip at once, wrong forms of `lift for`, odd numbers and names, wrong `--try` values,
  pipes, a file cut short, and a report fed back in.
- About 690,000 random traces with random gestures, in which a gesture carried on about 140,000 times.
  A separate script checked the printed reports for one verdict for each attempt, yields within a touch,
  one end for each start, and each skip's time and distance against the trace. It also compared the
  number right under `--score` and `--try`. There was no mismatch and no panic.
- Large inputs, each under 3 s: 100,000 taps, 100,000 skips, 20 fingers for a million points, 20,000
  taps at one instant, 200,000 labelled traces, and 200 gestures that each yield to all before them.

### For the owner to decide
Each of these follows a written rule, but could hurt a user. The most harmful is first. They use
examples/forgiving.gestures unless they say otherwise, and `/` separates a trace's lines.

1. **The forgiving drag still drops on an early skip.** It yields to `zoom_in`, so it can't start in
   its first 300ms, and a lift before the start is plain. This is read as `drag drag`:
   `0 down a 200 300 / 100 move a 200 340 / 250 up a 200 400 / 280 down a 200 404 / 600 up a 200 500`.
2. **A thumb that comes to rest up to 300ms before that drag leaves it unprotected until it lifts.**
   The two fingers stay a possible zoom, so this is `drag drag` too, though it skips after 700ms:
   `0 down t 20 700 / 200 down a 200 300 / 400 move a 240 300 / 900 up a 260 330 / 930 down a 262 330 /
   1400 up a 330 380 / 2000 up t`. Should a drag that's waiting to start survive a skip?
3. **A tap that skips is a double tap,** and a `press` can't ask for a least time, so no limit mends
   it: `0 down a 200 300 / 100 up a / 130 down a 200 302 / 250 up a`.
4. **Other fingers can still break a drag at a skip.** A thumb that lands far away during the 30ms
   finishes it, even with `allow resting`. So does a recorder that writes the new contact before the
   old one's lift, as in `600 down b 200 424 / 600 up a`. Both are read as `drag drag`.
5. **Two drags that skip together can swap fingers** (NOTES.md's open question). With a drag that has
   `allow resting 100px`, two fingers 25px apart lift, and come back to the same places, the second one
   first. Each drag carries on with the other's finger, 25px away, though its own is 0px away.
6. **Stray contacts win, or spoil a zoom** (README.md's Limits). An 80ms knuckle beside a drag gives
   `drag tap`, a thumb that rests alone for 2 s is a `long_press`, and a knuckle that lands between a
   zoom's two fingers leaves no winner.
7. **A gesture can win at the very time that the system cancels its touch,** since waits end first.
   A gesture of `press / wait 500ms` wins on `0 down a 0 0 / 500 cancel a`.
8. **Three slips in a trace file get no warning.** A `meant` line above the first `trace` line labels an
   empty trace, which counts as misread. `trace tap #1` and `trace tap #2` are both named `tap`. A file
   that's cut within its last number, so that `90 up a 201 300` ends in `30`, turns a tap into a drag.
9. **A step with no `within` slows a long session** (README.md's Speed). With a double tap whose second
   press is `press near 20px`, and `allow resting`, 5,000 scattered taps take 3 s and 20,000 take 14 s.

## 2027-01-08, at 9027845
**No bug found.** This review looked where the one above didn't.

### What was tried
- **Whether the fingers really did each step.** A separate model, which ticks through every millisecond,
  played 400,000 random traces against 10,000 random gesture files. They had every step and limit, chains
  of yields, several points in an instant, cancels, skips and clipped ends. It agreed with the reports on
  each winner, time, wait and skip, on each loser's kind of reason and line, and on each distance or angle
  that broke a limit. It follows README.md and NOTES.md, but was written after reading the code.
- The same traces with times that count from 1970, fractions, and places near the edge of the range gave
  the same verdicts and measurements.
- Files and arguments: links, a folder, names that aren't UTF-8 or begin with a dash, `-` twice, a pipe that
  stalls for 70 s, 5,000 files at once, files joined with `cat`, and a full disk (a message, and exit 101).
- Text: keywords and `a=b` as names, other scripts and emoji, a byte order mark, tabs, a repeated yield,
  and circles of yields. README.md's first report, its tally and its `--try` run are as printed.
- Large inputs: 10 million points (4 s and 1.2 GB), and 1,000 combinations over 900 recordings (7 s). Each
  of these took under 1 s: a chain of 5,000 yields, a gesture of 100,000 steps, 20,000 taps against
  gestures of 1 to 20 taps, 600,000 moves at one instant, and 50,000 traces with long labels.

### For the owner to decide
These are in addition to the nine above, and are written in the same way. The most harmful is first.

1. **A drag away from a thumb that has just come to rest is a zoom.** This is read as `zoom_in`, but as
   `drag` if the finger lands at 400ms:
   `0 down t 20 700 / 200 down a 200 300 / 600 move a 260 240 / 900 up a / 2000 up t`.
   A `spread` can't ask that both fingers move.
2. **A skip turns a zoom or a hold into another action,** and `lift for` can't be used with two fingers
   down or before `start`.
   - This zoom is `zoom_in drag`: `0 down a 200 300 / 20 down b 300 300 / 200 move b 360 300 / 400 up b /
     430 down b 362 300 / 600 move b 420 300 / 800 up a / 800 up b`.
   - This long press is a `double_tap`: `0 down a 200 300 / 800 up a / 830 down a 201 300 / 1600 up a`.
   - This resting thumb is a `tap`: `0 down t 20 700 / 5000 up t / 5030 down t 21 700 / 5400 up t`.
3. **Two fingers that slide side by side can zoom, if the recorder gives each its own time.** With
   examples/standard.gestures this is `zoom_in`, but has no winner if both moves are at 100ms:
   `0 down a 200 300 / 20 down b 300 300 / 100 move b 332 300 / 101 move a 232 300 / 300 up a / 300 up b`.
4. **A thumb's twitch can let a gesture win with a touch that was cancelled on an earlier line.** An
   instant's moves all count where the first does, so `b` moves before the cancel here. It's read as
   `zoom_in (cancelled)`, but as `drag` without the thumb's move: `0 down t 20 700 / 1000 down a 200 300 /
   1050 down b 300 300 / 1200 move t 21 700 / 1200 cancel a / 1200 move b 360 300 / 1300 up b / 1400 up t`.
5. **A broken recording can skew a score with no warning.**
   - One lost lift, with examples/standard.gestures, loses every later tap. This is `long_press (cancelled)`:
     `0 down x 0 0 / 1000 down a 200 300 / 1050 up a / 2000 down b 200 300 / 2050 up b`.
   - Under `meant (nothing)`, a trace with no points is right, and so is one clipped before its drag starts:
     `0 down a 200 300 / 100 move a 200 400`.
   - When files are joined with `cat`, one with no `trace` or `meant` line and later times becomes part of
     the trace before it, so a right `tap` is read as `tap tap`.
6. **Trying a `let` that no gesture uses says `best: as written`,** as if no value could help. Put
   `let tremor = 10px` above examples/standard.gestures, and try `tremor=30px` on examples/shaky.trace.
7. **A right-to-left mark (U+200F) in a trace's name refuses the file,** with `this line has a control
   character`. It can't be seen, and often comes with pasted Hebrew or Arabic. No written rule gives this.
