# Gestures as most tablets define them, which is for steady hands.

gesture tap
  press
  lift within 400ms drift 10px
  yield to double_tap

gesture double_tap
  press
  lift within 400ms drift 10px
  press within 300ms near 40px
  lift within 400ms drift 10px

gesture long_press
  press
  wait 500ms drift 10px
  start
  lift

gesture drag
  press
  move 10px
  start
  lift
  yield to swipe_left

gesture swipe_left
  press
  move 80px left veer 30deg within 150ms
  lift within 200ms

gesture zoom_in
  press
  press within 150ms
  spread 30px
  start
  lift
