// Files of gestures that the tests of more than one feature use.

pub const tap_and_drag = """
  let tremor = 10px
  let linger = 400ms
  gesture tap
    press
    lift within linger drift tremor
    allow resting tremor
  gesture drag
    press
    move tremor
    start
    lift

  """

pub const tap_and_spare = """
  let tremor = 10px
  let spare = 10px

  gesture tap
    press
    lift within 400ms drift tremor

  """

pub const drag_and_zoom = """
  gesture drag
    press
    move 24px
    start
    lift for 50ms near 30px
    allow resting 24px
    yield to zoom_in

  gesture zoom_in
    press
    press within 300ms
    spread 48px
    start
    lift
    allow resting 24px
  """

pub const tap_and_skipping_drag = """
  gesture tap
    press
    lift within 300ms drift 10px

  gesture drag
    press
    move 10px
    start
    lift for 50ms near 30px

  """
