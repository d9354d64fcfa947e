// Reads a file of gestures, and refuses those that no hand could make or no contest could settle.
import graph
import ./gestures { Gesture, Step, are_playable, has_no_circle, is_circle }
import ./measures { Measures, is_measure }
import ./source { Line, Mistake }
import ./steps { Words }

// All that a file of gestures says.
pub data Definitions { gestures: List<Gesture>, lets: Lets }

// What the `let` lines say, and which of their names the gestures use.
pub data Lets { measures: Measures = Map(), used_names: Set<Text> = Set() }

// A `let` whose name is in `tried` is read as if it had the measure that's there.
pub fn parse(contents: [u8], tried: Measures = Map()) -> Definitions {
  claim if succeeds { are_playable(result.gestures) }

  var parser = Parser {}
  source.each_line(contents, line => parser.add(line, tried))
  Definitions { gestures: parser.finish(), lets: parser.lets }
}

type Parser { drafts: List<Draft> = [], positions: Map<Text, Size> = Map(), lets: Lets = Lets {} }

// A gesture that's being read. It may yield to gestures that haven't been defined yet.
type Draft { gesture: Gesture, line: Int, fingers_down: Size = 0, yields: List<Yield> = [] }
  claim @gesture.is_sound() and (@gesture.steps.is_empty() or @gesture.is_playable())

data Yield { line: Int, name: Text }

fn Parser.add(edit self, line: Line, tried: Measures) {
  match line.words[..] {
    ["gesture", name] => {
      if @positions.has(name) { fail line.mistake("`{name}` is already defined") }
      @positions[name] = @drafts.size
      @drafts.push(Draft { gesture: Gesture { name }, line: line.number })
    }
    ["let", name, "=", value] if is_measure(value) and not is_measure(name) => {
      if @lets.measures.has(name) { fail line.mistake("`{name}` is already defined") }
      @lets.measures[name] = tried.get(name) else value
    }
    ["let", ..] => fail line.mistake("expected a name and a measure, as in `let tremor = 20px`")
    [first, ..] if first != "gesture" and not @drafts.is_empty() => {
      @drafts[@drafts.size - 1].add(line, edit @lets)
    }
    else => fail line.mistake("expected `gesture NAME`")
  }
}

fn Draft.add(edit self, line: Line, edit lets: Lets) {
  var words = Words(line, lets.measures)
  match line.words[..] {
    ["start"] => @add_start(line)
    ["start", ..] => fail line.mistake("expected nothing after `start`")
    ["yield", "to", name] => @yields.push(Yield { line: line.number, name })
    ["yield", ..] => fail line.mistake("expected `yield to NAME`")
    ["allow", ..] => {
      if @gesture.resting is not none { fail line.mistake("`allow resting` is given twice") }
      @gesture.resting = words.resting_limit()
    }
    else => {
      step =
        words.step() else fail line.mistake("expected {line_kinds}, but found `{line.words[0]}`")

      @add_step(line, step)
    }
  }

  lets.used_names.extend(words.used_names)
}

const line_kinds = "press, lift, wait, move, pinch, spread, start, yield or allow"
const must_begin_with_press = "a gesture begins with a `press` that has no limits"

fn Draft.add_start(edit self, line: Line) {
  if @gesture.steps.is_empty() { fail line.mistake(must_begin_with_press) }
  if @gesture.announces_start() { fail line.mistake("a gesture starts only once") }
  @gesture.start_after = @gesture.steps.size
}

fn Draft.add_step(edit self, line: Line, step: Step) {
  proved require step.is_sound()

  if @gesture.steps.last() is some(last) and last.action is :lift(some(_)) {
    fail Mistake { line: last.line, message: "`lift for` has to be the last step" }
  }

  if @objection_to(step) is some(message) { fail line.mistake(message) }
  if step.action is :press(_) { @fingers_down += 1 }
  if step.action is :lift(_) { @fingers_down -= 1 }
  @gesture.steps.push(step)
}

fn Draft.objection_to(self, step: Step) -> Str? {
  if @gesture.steps.is_empty() and step != Step { line: step.line, action: :press(near: none) } {
    return must_begin_with_press
  }

  match step.action {
    :press(_) if @gesture.announces_start() => "a gesture takes no more fingers after `start`"
    :lift(_) | :move(_, _) if @fingers_down == 0 => "no finger is down at this step"
    :lift(some(_)) if not @gesture.announces_start() => "`lift for` has to come after `start`"
    :lift(some(_)) if @fingers_down != 1 => "this step needs exactly one finger down"
    :pinch(_) | :spread(_) if @fingers_down != 2 => "this step needs exactly two fingers down"
    _ if step.drift is not none and @fingers_down == 0 => "no finger is down to drift at this step"
    else => none
  }
}

fn Parser.finish(self) -> List<Gesture> {
  claim if succeeds { are_playable(result) }

  if @drafts.is_empty() {
    fail Mistake { line: none, message: "there are no gestures" }
  }

  finished = @drafts.map(draft => @resolve(draft))
  @refuse_circle(finished)
  finished
}

fn Parser.resolve(self, draft: Draft) -> Gesture {
  claim if succeeds { result.is_playable() }

  if draft.gesture.steps.is_empty() {
    fail Mistake { line: draft.line, message: "`{draft.gesture.name}` has no steps" }
  }

  Gesture { ..draft.gesture, yields_to: draft.yields.map(each => @position_of(each)) }
}

fn Parser.position_of(self, target: Yield) -> Size {
  @positions.get(target.name)
    else fail Mistake { line: target.line, message: "no gesture is named `{target.name}`" }
}

// Gestures that yield to each other in a circle would all wait forever.
fn Parser.refuse_circle(self, finished: [Gesture]) {
  claim if succeeds { has_no_circle(finished) }

  order = yields_graph(finished).reverse_toposort() catch circle {
    first = @drafts[circle.nodes[0]]
    names = circle.nodes.map(node => finished[node].name).join(" -> ")
    message = "these gestures would wait forever: {names} -> {first.gesture.name}"
    fail Mistake { line: first.line, message }
  }

  prove has_no_circle(finished) by {
    prove every group: List<Size> { not is_circle(finished, group) } by {
      ordered_has_no_circle(finished, order, group)
    }
  }
}

fn yields_graph(defined: [Gesture]) -> graph.Graph {
  claim result.node_count == defined.size
  claim every position, gesture in defined {
    every other in gesture.yields_to {
      other < defined.size and result.has_edge(position, u32.wrap(other))
    }
  }

  var edges = List<(Int, Int)>()
  for position, gesture in defined {
    invariant every earlier in 0..position {
      every other in defined[earlier].yields_to { edges.has((earlier, other)) }
    }

    edges.append(gesture.yields_to.map(other => (Int(position), Int(other))))
  }

  graph.Graph.from_edges(defined.size, edges) else panic("each yield names a gesture")
}

// No member of a circle can be the first of them in an order that has each after those it yields
// to.
proof fn ordered_has_no_circle(defined: [Gesture], order: [u32], group: [Size]) {
  require every position in 0..defined.size {
    any node in order { Int(node) == position }
  }

  require every rank, node in order {
    Int(node) < defined.size and every other in defined[node].yields_to {
      any earlier in 0..rank { Int(order[earlier]) == other }
    }
  }

  claim not is_circle(defined, group)

  if order.find_where(node => group.has(Size(node))) is some(first) {
    // Those that the first member yields to are earlier still, so none of them is a member.
    prove every other in defined[order[first]].yields_to { not group.has(other) }
  } else {
    prove if group.size > 0 { group[0] >= defined.size }
  }
}
