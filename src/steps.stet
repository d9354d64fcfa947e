// Reads one step of a gesture, such as `lift within 300ms drift 10px`.
import ./gestures { Action, Heading, Step }
import ./measures { Measures, Unit }
import ./skips { SkipLimits }
import ./source { Line }
import ./units { Degrees, Direction, Ms, Px }

// With this much, the four directions cover every heading.
const default_veer: Degrees = 45

// A line that's being read, and the measures that `let` lines above it have named.
pub type Words {
  line: Line,
  lets: read Measures,
  position: Size,                            // of the next word
  pub readonly used_names: List<Text> = [],  // the `let` names that it has read as measures
}

// Starts after the line's first word, which says what kind of line it is.
pub fn Words.new(line: Line, lets: Measures) -> Words { Words { line, lets, position: 1 } }

fn Words.next(edit self) -> Text? {
  word = try @line.words.get(@position)
  @position += 1
  word
}

fn Words.measure<D: Decimal>(edit self, unit: Unit) -> D {
  claim if succeeds { result.units > 0 }

  word = @next() else fail @line.mistake("expected {unit.example}, but the line ends")
  if @lets.has(word) { @used_names.push(word) }
  amount = unit.parse<D>(@lets.get(word) else word, word) catch e { fail @line.mistake(e.message) }
  amount else fail @line.mistake("expected {unit.example}, but found `{word}`")
}

// Reads the rest of `allow resting DISTANCE`.
pub fn Words.resting_limit(edit self) -> Px {
  if @line.words.size != 3 or @next() != "resting" {
    fail @line.mistake("expected `allow resting DISTANCE`")
  }

  @measure<Px>(:px)
}

// Returns none if the line's first word isn't the name of a step.
pub fn Words.step(edit self) -> Step? {
  claim if succeeds and result is some(step) { step.is_sound() }

  var step = Step { line: @line.number, action: try @action() }, seen = Set<Text>()
  while @next() is some(limit) {
    if seen.has(limit) { fail @line.mistake("`{limit}` is given twice") }
    @add_limit(edit step, limit)
    seen.add(limit)
  }

  step
}

fn Words.action(edit self) -> Action? {
  claim if succeeds and result is some(:wait(goal)) { goal > 0 }
  claim if succeeds and result is some(:lift(some(limits))) { limits.time > 0 }

  match @line.words[0] {
    "press" => :press(near: none)
    "lift" => :lift(@skip_limits())
    "wait" => :wait(@measure<Ms>(:ms))
    "move" => :move(@measure<Px>(:px), @heading())
    "pinch" => :pinch(@measure<Px>(:px))
    "spread" => :spread(@measure<Px>(:px))
    else => none
  }
}

fn Words.heading(edit self) -> Heading? {
  direction = try Direction.from_name(try @line.words.get(@position))
  @position += 1
  Heading { direction, veer: default_veer }
}

const lift_for_form = "expected `lift for TIME near DISTANCE`, with both limits and no other"

// Reads the rest of `lift for TIME near DISTANCE`. Returns none for any other lift.
fn Words.skip_limits(edit self) -> SkipLimits? {
  if @line.words.get(@position) is not some("for" | "near") { return none }

  var time: Ms? = none, near: Px? = none
  while @next() is some(limit) {
    match limit {
      "for" if time is none => time = @measure<Ms>(:ms)
      "near" if near is none => near = @measure<Px>(:px)
      else => fail @line.mistake(lift_for_form)
    }
  }

  SkipLimits {
    time: time else fail @line.mistake(lift_for_form),
    near: near else fail @line.mistake(lift_for_form),
  }
}

fn Words.add_limit(edit self, edit step: Step, limit: Str) {
  claim if (old step).is_sound() { step.is_sound() }

  match (limit, step.action) {
    ("within", :press(_) | :lift(none) | :move(_, _) | :pinch(_) | :spread(_)) => {
      step.within = @measure<Ms>(:ms)
    }
    ("drift", :press(_) | :lift(none) | :wait(_)) => step.drift = @measure<Px>(:px)
    ("near", :press(_)) => step.action = :press(near: @measure<Px>(:px))
    ("for" | "near", :lift(_)) => fail @line.mistake(lift_for_form)
    ("veer", :move(goal, some(heading))) => {
      step.action = :move(goal, Heading { ..heading, veer: @measure<Degrees>(:deg) })
    }
    else => fail @line.mistake("`{@line.words[0]}` takes {limits_of(step.action)}, not `{limit}`")
  }
}

fn limits_of(action: Action) -> Str {
  match action {
    :press(_) => "`within`, `near` and `drift`"
    :lift(_) => "`within` and `drift`"
    :wait(_) => "`drift`"
    :move(_, none) => "a direction (left, right, up or down) after its distance, and `within`"
    :move(_, some(_)) => "`veer` and `within`"
    :pinch(_) | :spread(_) => "`within`"
  }
}
