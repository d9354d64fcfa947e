// Touch traces, and how they're read from a file.
import ./gestures { Gesture }
import ./source { Line, Mistake }
import ./units { Coordinate, Ms, Point, Px, ms }

// One stay of one finger on the glass. A trace's touches are numbered from 0, as they land.
pub type Touch = Size

pub data Contact { touch: Touch, point: Point }

pub type Change =
  | land(Contact)
  | move(List<Contact>)  // fingers that moved at the same instant
  | lift(Touch)
  | cancel(Touch)  // the system cancelled the touch

pub data Event { at: Ms, change: Change }

pub data Landing { finger: Text, at: Ms }

pub data Trace {
  name: Text,
  meant: List<Text>? = none,  // the gestures that its label names, if it has a label
  landings: List<Landing> = [],
  events: List<Event> = [],
}

// How a list of no gestures is written.
pub const nothing = "(nothing)"

pub spec fn is_in_order(events: [Event]) -> Bool {
  every later in 1..events.size { events[later - 1].at <= events[later].at }
    and every event in events { event.at >= 0 }
}

pub spec fn touches_in(events: [Event]) -> Int { events.count(event => event.change is :land(_)) }

// Touches are numbered as they land, so no two have the same number.
pub spec fn is_numbered(events: [Event]) -> Bool {
  every index, event in events {
    if event.change is :land(contact) { contact.touch == touches_in(events[..index]) }
  }
}

pub spec fn Trace.is_sound(self) -> Bool {
  is_in_order(@events) and is_numbered(@events) and @landings.size == touches_in(@events)
}

// This leaves room for times that count from 1970.
const latest_time: Ms = 10_000_000_000_000

// A recording with more fingers down than this has lost some of its lifts.
const max_fingers = 20

// Reads all of a file's traces. Lines that come before any `trace` line make one named
// `file_name`. A label may only name gestures that are `defined`.
pub fn parse(contents: [u8], file_name: Str, defined: [Gesture]) -> List<Trace> {
  claim if succeeds {
    every trace in result { trace.is_sound() }
  }

  // The first builder is the unnamed trace's, which is dropped if it gets no line.
  var builders: List<Builder> = [Builder(file_name)]
  source.each_line(contents, line => {
    latest = builders.size - 1
    match line.words[..] {
      ["trace"] => fail line.mistake("a trace needs a name")
      ["trace", ..] => {
        builders[0].refuse_lone_label()
        builders.push(Builder(line.words[1..].join(" ")))
      }
      ["meant", ..] => builders[latest].label(line, defined)
      else => builders[latest].add(line)
    }
  })

  if builders[0].is_empty() { _ = builders.remove(0) }
  if builders.is_empty() { fail Mistake { line: none, message: "there are no traces" } }
  var traces = List<Trace>()
  for builder in take builders { traces.push(take builder.built) }
  traces
}

// A trace that's being read, and its fingers that are on the glass.
type Builder {
  built: Trace,
  fingers: Map<Text, Finger> = Map(),
  label_line: Int? = none,
  after_last_cancel: Size = 0,  // a position in its events
}
  claim @built.is_sound()
  claim @fingers.size <= max_fingers
  claim every index, event in @built.events {
    if event.change is :cancel(_) { index < @after_last_cancel }
  }

  // No later line adds to or changes what came before a cancel.
  claim every method { keeps_cancels(old @built.events, @built.events) }

spec fn keeps_cancels(before: [Event], after: [Event]) -> Bool {
  every index, event in before {
    if event.change is :cancel(_) {
      index < after.size and every earlier in 0..=index { after[earlier] == before[earlier] }
    }
  }
}

// `last_event` is the position of the event that has its latest point.
data Finger { touch: Touch, last_event: Size }

fn Builder.new(name: Str) -> Builder { Builder { built: Trace { name } } }

fn Builder.is_empty(self) -> Bool { @built.meant is none and @built.events.is_empty() }

fn Builder.label(edit self, line: Line, defined: [Gesture]) {
  if @built.meant is not none { fail line.mistake("`meant` is given twice") }
  if not @built.events.is_empty() {
    fail line.mistake("`meant` comes before a trace's first point")
  }

  @built.meant = parse_meaning(line, defined)
  @label_line = line.number
}

// If the unnamed trace has only a label when a `trace` line comes, that label is on the wrong side
// of it.
fn Builder.refuse_lone_label(self) {
  if @label_line is some(line) and @built.events.is_empty() {
    fail Mistake { line, message: "this label belongs under its `trace` line" }
  }
}

fn parse_meaning(line: Line, defined: [Gesture]) -> List<Text> {
  names = line.words[1..]
  if names.is_empty() {
    fail line.mistake("expected `meant GESTURE...` or `meant {nothing}`")
  }

  if names == [nothing] { return [] }
  for name in names {
    if not defined.any(gesture => gesture.name == name) {
      fail line.mistake("no gesture is named `{name}`")
    }
  }

  names.map(name => Text(name))
}

fn Builder.add(edit self, line: Line) {
  at = parse_time(line)
  if @built.events.last() is some(previous) and at < previous.at {
    fail line.mistake("time goes backward, from {ms(previous.at)} to {ms(at)}")
  }

  match line.words[1..] {
    ["down", finger, x, y] => @land(line, at, finger, parse_point(line, x, y))
    ["move", finger, x, y] => @move(line, at, finger, parse_point(line, x, y))
    ["up", finger, x, y] => {
      @move(line, at, finger, parse_point(line, x, y))
      @leave(line, at, finger, touch => :lift(touch))
    }
    ["up", finger] => @leave(line, at, finger, touch => :lift(touch))
    ["cancel", finger] => @leave(line, at, finger, touch => :cancel(touch))
    else => fail line.mistake("expected `TIME down|move|up FINGER X Y` or `TIME up|cancel FINGER`")
  }
}

spec fn may_come_next(events: [Event], at: Ms) -> Bool {
  at >= 0 and if events.last() is some(previous) { previous.at <= at }
}

fn Builder.land(edit self, line: Line, at: Ms, finger: Str, point: Point) {
  proved require may_come_next(@built.events, at)

  if @fingers.has(finger) { fail line.mistake("finger `{finger}` is already down") }
  if @fingers.size == max_fingers { fail @too_many_fingers(line) }
  contact = Contact { touch: @built.landings.size, point }
  @fingers[finger] = Finger { touch: contact.touch, last_event: @built.events.size }
  @built.landings.push(Landing { finger, at })
  @built.events.push(Event { at, change: :land(contact) })
}

fn Builder.too_many_fingers(self, line: Line) -> Mistake {
  oldest = @fingers.keys().min_by(name => @fingers[name].touch) else panic("fingers are down")
  line.mistake(
    "more than {max_fingers} fingers are down at once, and `{oldest}` has been down longest"
  )
}

fn Builder.move(edit self, line: Line, at: Ms, finger: Str, point: Point) {
  proved require may_come_next(@built.events, at)
  claim may_come_next(@built.events, at)

  edit held = @fingers.get(finger) else fail not_down(line, finger)
  contact = Contact { touch: held.touch, point }
  from = max(held.last_event + 1, @after_last_cancel)
  held.last_event = add_move(edit @built.events, at, contact, from)
}

fn Builder.leave(edit self, line: Line, at: Ms, finger: Str, change: fn(Touch) -> Change) {
  proved require may_come_next(@built.events, at)

  held = @fingers.swap_remove(finger) else fail not_down(line, finger)
  event = Event { at, change: change(held.touch) }
  if event.change is :cancel(_) { @after_last_cancel = @built.events.size + 1 }
  @built.events.push(event)
}

fn not_down(line: Line, finger: Str) -> Mistake { line.mistake("finger `{finger}` isn't down") }

// Fingers that move at the same instant share an event. Taken one at a time, two fingers that slide
// side by side would seem to spread and then pinch. A move joins the instant's first such event
// `from` this position on, so that it passes neither its own finger's points nor a cancel. Returns
// the event's position.
fn add_move(edit events: List<Event>, at: Ms, contact: Contact, from: Int) -> Size {
  proved require is_in_order(events) and is_numbered(events) and may_come_next(events, at)
  claim is_in_order(events) and is_numbered(events) and may_come_next(events, at)
  claim touches_in(events) == touches_in(old events)

  instant_begins = events.partition_point(event => event.at < at)
  for index in max(instant_begins, from)..events.size {
    if edit events[index].change is :move(contacts) {
      contacts.push(contact)
      return index
    }
  }

  events.push(Event { at, change: :move([contact]) })
  events.size - 1
}

fn parse_time(line: Line) -> Ms {
  word = line.words[0]
  if rounded<Ms>(word) is some(time) and 0 <= time <= latest_time { return time }
  latest = latest_time.to_int(:down)
  fail line.mistake("expected a time from 0 to {latest} milliseconds, but found `{word}`")
}

fn parse_point(line: Line, x: Str, y: Str) -> Point {
  Point { x: parse_coordinate(line, x), y: parse_coordinate(line, y) }
}

fn parse_coordinate(line: Line, word: Str) -> Coordinate {
  if rounded<Px>(word) is some(number) and Coordinate.of(number) is some(coordinate) {
    return coordinate
  }

  fail line.mistake("expected a coordinate from -1000000 to 1000000, but found `{word}`")
}

fn rounded<D: Decimal>(word: Str) -> D? { D.from_float(try word.to_float(), :half_up) }
