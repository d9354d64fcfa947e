# The same gestures, for hands that tremble, linger and rest on the glass.

let tremor = 24px
let linger = 1000ms

gesture tap
  press
  lift within linger drift tremor
  allow resting tremor
  yield to double_tap

gesture double_tap
  press
  lift within linger drift tremor
  press within 500ms near 60px
  lift within linger drift tremor
  allow resting tremor

# Any other finger puts this out, but a thumb that rests alone for 1 to 4 s does become one.
gesture long_press
  press
  wait linger drift tremor
  lift within 3000ms drift tremor

gesture drag
  press
  move tremor
  start
  lift for 50ms near 30px
  allow resting tremor
  yield to swipe_left
  yield to zoom_in

gesture swipe_left
  press
  move 80px left within 250ms
  lift within 300ms
  allow resting tremor

gesture zoom_in
  press
  press within 300ms
  spread 48px
  start
  lift
  allow resting tremor
