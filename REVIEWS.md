# Reviews

## 2027-01-08, at 35d2cad
**No bug found.**

### What was tried
- By hand: a skip at both limits and just past its time, a cancel or the trace's end after a skip, two
  drags that skip at once, wrong forms of `lift for`, odd numbers and names, wrong `--try` values,
  pipes, a file cut short, and a report fed back in.
- About 690,000 random traces with random gestures, in which a gesture carried on about 140,000 times.
  A separate script checked the printed reports for one verdict for each attempt, yields within a touch,
  one end for each start, and each skip's time and distance against the trace. It also compared the
  number right under `--score` and `--try`. There was no mismatch and no panic.
- Large inputs, each under 3 s: 100,000 taps, 100,000 skips, 20 fingers for a million points, 20,000
  taps at one instant, 200,000 labelled traces, and 200 gestures that each yield to all before them.

### For the owner to decide
Each of these follows a written rule, but could hurt a user. The most harmful is first. They use
examples/forgiving.gestures unless they say otherwise, and `/` separates a trace's lines.

1. **The forgiving drag still drops on an early skip.** It yields to `zoom_in`, so it can't start in
   its first 300ms, and a lift before the start is plain. This is read as `drag drag`:
   `0 down a 200 300 / 100 move a 200 340 / 250 up a 200 400 / 280 down a 200 404 / 600 up a 200 500`.
2. **A thumb that comes to rest up to 300ms before that drag leaves it unprotected until it lifts.**
   The two fingers stay a possible zoom, so this is `drag drag` too, though it skips after 700ms:
   `0 down t 20 700 / 200 down a 200 300 / 400 move a 240 300 / 900 up a 260 330 / 930 down a 262 330 /
   1400 up a 330 380 / 2000 up t`. Should a drag that's waiting to start survive a skip?
3. **A tap that skips is a double tap,** and a `press` can't ask for a least time, so no limit mends
   it: `0 down a 200 300 / 100 up a / 130 down a 200 302 / 250 up a`.
4. **Other fingers can still break a drag at a skip.** A thumb that lands far away during the 30ms
   finishes it, even with `allow resting`. So does a recorder that writes the new contact before the
   old one's lift, as in `600 down b 200 424 / 600 up a`. Both are read as `drag drag`.
5. **Two drags that skip together can swap fingers** (NOTES.md's open question). With a drag that has
   `allow resting 100px`, two fingers 25px apart lift, and come back to the same places, the second one
   first. Each drag carries on with the other's finger, 25px away, though its own is 0px away.
6. **Stray contacts win, or spoil a zoom** (README.md's Limits). An 80ms knuckle beside a drag gives
   `drag tap`, a thumb that rests alone for 2 s is a `long_press`, and a knuckle that lands between a
   zoom's two fingers leaves no winner.
7. **A gesture can win at the very time that the system cancels its touch,** since waits end first.
   A gesture of `press / wait 500ms` wins on `0 down a 0 0 / 500 cancel a`.
8. **Three slips in a trace file get no warning.** A `meant` line above the first `trace` line labels an
   empty trace, which counts as misread. `trace tap #1` and `trace tap #2` are both named `tap`. A file
   that's cut within its last number, so that `90 up a 201 300` ends in `30`, turns a tap into a drag.
9. **A step with no `within` slows a long session** (README.md's Speed). With a double tap whose second
   press is `press near 20px`, and `allow resting`, 5,000 scattered taps take 3 s and 20,000 take 14 s.
