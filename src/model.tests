// A slow model of the rules in README.md, which shares no code with the program. It follows each
// attempt alone, a millisecond at a time, and only then works out who beat whom. Skips are the
// exception: they depend on who has started, so they're followed as the contest goes.

pub type Kind = press | lift | wait | move | pinch | spread

// A bearing is clockwise from the right, since y grows downward.
pub table Way | bearing: F64 {
  right       | 0.0
  down        | 90.0
  left        | 180.0
  up          | -90.0
}

pub data Step {
  kind: Kind,
  goal: Int,
  way: Way? = none,
  veer: Int? = none,
  near: Int? = none,
  within: Int? = none,
  drift: Int? = none,
  skip_limits: SkipLimits? = none,
}

pub data SkipLimits { time: Int, near: Int }

// `steps` are those after the first press, and `start` counts the ones that come before it.
pub data Gesture { steps: List<Step>, start: Int?, yields_to: List<Int>, resting: Int? }

// In its file, each gesture has this many lines, and its steps come right after its name.
pub const lines_per_gesture = 20

pub type Place = (Int, Int)
pub type Cause = waits | down(Int) | moves | up(Int) | cancel(Int) | trace_end | limits | clock_end

// One thing that happens, and where the touches are after it.
pub data Tick { time: Int, cause: Cause, glass: Map<Int, Place> }

// The longest that the clock could keep an attempt going, if each of its timers ran in full.
fn Gesture.longest_time(self) -> Int {
  @steps.sum(step => {
    if step.kind == :wait { step.goal } else { (step.within else step.skip_limits?.time) else 0 }
  })
}

// Puts the ticks of the clock among a trace's own, and runs it on until every timer has ended.
fn with_clock(defined: [Gesture], points: [Tick]) -> List<Tick> {
  longest = defined.map(gesture => gesture.longest_time()).max() else panic("there's a gesture")
  horizon = points[points.size - 1].time + longest
  var ticks = List<Tick>(), glass = Map<Int, Place>()
  for time in 0..=horizon {
    ticks.push(Tick { time, cause: :waits, glass })
    ticks.extend(points.filter(point => point.time == time))
    glass = ticks[ticks.size - 1].glass
    if time == points[points.size - 1].time { ticks.push(Tick { time, cause: :trace_end, glass }) }
    ticks.push(Tick { time, cause: :limits, glass })
  }

  ticks + [Tick { time: horizon, cause: :clock_end, glass }]
}

fn hundredths(number: F64) -> Int { (number * 100.0).round().to_int() else panic("it's small") }
fn number_text(length: Int) -> Text { "{F64(length) / 100.0}" }
fn apart(a: Place, b: Place) -> Int { hundredths(F64(a.0 - b.0).hypot(F64(a.1 - b.1))) }

// At a `lift for`, an attempt has the finger that it came with, or none, or a later one.
type Finger = first | off(since: Int, Place) | back(touch: Int)

// What would become of an attempt with no rivals. Its numbers are positions among the ticks.
data Fate {
  gesture: Int,
  taken: List<(Int, Int)>,  // when it took each touch
  steps_ended: List<Int>,
  failure: (Int, Text)? = none,
  finger: Finger = :first,
}

fn Fate.touches(self, now: Int) -> List<Int> {
  @taken.filter(((when, _)) => when <= now).map(((_, touch)) => touch)
}

// Why an attempt went out, in the report's words. A % stands for how far its step had got.
data Out { why: Text }

fn over_limit(length: Int, limit: Int) -> Text { "{number_text(length)}px, limit {limit}px" }

fn too_far(touch: Int, away: Int, limit: Int) -> Text {
  "touch {touch + 1} landed {number_text(away)}px away, limit {limit}px"
}

fn check_other_fingers(gesture: Gesture, own: [Int], ticks: [Tick], began: Int, now: Int) {
  for touch, place in ticks[now].glass {
    if own.has(touch) { continue }
    limit = gesture.resting else fail Out { why: "touch {touch + 1} was also on the glass" }
    seen = ticks[began..].first_where(tick => tick.glass.has(touch)) else panic("it's there now")
    moved = apart(seen.glass[touch], place)
    if moved > limit * 100 {
      fail Out { why: "touch {touch + 1} wasn't resting: it moved {over_limit(moved, limit)}" }
    }
  }
}

// Returns whether this tick completes the attempt's step.
fn completes(gesture: Gesture, fate: Fate, ticks: [Tick], now: Int) -> Bool {
  step = gesture.steps[fate.steps_ended.size - 1]
  (began, first) = fate.taken[0]
  from = ticks[fate.steps_ended[fate.steps_ended.size - 1]]
  tick = ticks[now]
  own = fate.touches(now).filter(touch => from.glass.has(touch))
  match tick.cause {
    :waits => return step.kind == :wait and tick.time - from.time == step.goal
    :limits => if step.within is some(limit) and limit == tick.time - from.time {
      fail Out {
        why: "time ran out: %{if step.kind is :press | :lift { "" } else { " in {limit}ms" }}",
      }
    }
    :cancel(touch) => if own.has(touch) {
      fail Out { why: "the system cancelled touch {touch + 1}" }
    }
    :up(touch) => if own.has(touch) {
      if step.kind != :lift { fail Out { why: "touch {touch + 1} lifted too soon: %" } }
      return true
    }
    :trace_end => if own.size > 0 or (step.kind != :wait and step.within is none) {
      fail Out { why: "the trace ended: %" }
    }
    :clock_end => fail Out { why: "the trace ended: %" }
    :down(touch) => {
      away = apart(ticks[began].glass[first], tick.glass[touch])
      if step.near is some(limit) and away > limit * 100 {
        if gesture.resting is none { fail Out { why: too_far(touch, away, limit) } }
      } else if step.kind == :press {
        return true
      }

      check_other_fingers(gesture, own, ticks, began, now)
    }
    :moves => {
      for touch in own {
        moved = apart(from.glass[touch], tick.glass[touch])
        if step.drift is some(limit) and moved > limit * 100 {
          fail Out { why: "touch {touch + 1} drifted {over_limit(moved, limit)}" }
        }
      }

      check_other_fingers(gesture, own, ticks, began, now)
      return arrives(step, own, from.glass, tick.glass)
    }
  }

  false
}

fn arrives(step: Step, own: [Int], from: Map<Int, Place>, to: Map<Int, Place>) -> Bool {
  goal = step.goal * 100
  if step.kind is :pinch | :spread {
    growth = apart(to[own[0]], to[own[1]]) - apart(from[own[0]], from[own[1]])
    return if step.kind == :pinch { growth <= -goal } else { growth >= goal }
  }

  if step.kind != :move { return false }
  if own.any(touch => apart(from[touch], to[touch]) < goal) { return false }
  way = step.way else return true
  for touch in own {
    bearing = F64(to[touch].1 - from[touch].1).atan2(F64(to[touch].0 - from[touch].0)).to_degrees()
    turn = (bearing - way.bearing).abs()
    angle = hundredths(min(turn, 360.0 - turn))
    limit = step.veer else 45
    why = "touch {touch + 1} veered {number_text(angle)}deg from {way.name}, limit {limit}deg"
    if angle > limit * 100 { fail Out { why } }
  }

  true
}

fn fate_of(defined: [Gesture], gesture: Int, ticks: [Tick], began: Int, touch: Int) -> Fate {
  var fate = Fate { gesture, taken: [(began, touch)], steps_ended: [began] }
  steps = defined[gesture].steps
  check_other_fingers(defined[gesture], [touch], ticks, began, began) catch out {
    return Fate { ..fate, failure: (began, out.why) }
  }

  for now in began + 1..ticks.size {
    if fate.steps_ended.size > steps.size { break }
    is_done = completes(defined[gesture], fate, ticks, now) catch out {
      return Fate { ..fate, failure: (now, out.why) }
    }

    if not is_done { continue }
    fate.steps_ended.push(now)
    if ticks[now].cause is :down(next) { fate.taken.push((now, next)) }
  }

  fate
}

// Follows an attempt that has started through one tick, if it ends with `lift for`. Returns how it
// carried on, if it did. `is_free` says that no other has carried on at this tick.
fn Fate.skip(edit self, gesture: Gesture, ticks: [Tick], now: Int, is_free: Bool) -> Text? {
  limits = try gesture.steps.last()?.skip_limits
  tick = ticks[now]
  began = @taken[0].0
  match (@finger, tick.cause) {
    (:first, :up(touch)) if @steps_ended.get(gesture.steps.size) == now => {
      _ = @steps_ended.pop()
      @finger = :off(now, ticks[now - 1].glass[touch])
    }
    (:back(own), :up(touch)) if touch == own => @finger = :off(now, ticks[now - 1].glass[touch])
    (:back(_), :trace_end) => @failure = (now, "the trace ended: %")
    (:back(own), :down(_) | :moves) => {
      check_other_fingers(gesture, [own], ticks, began, now) catch out { @failure = (now, out.why) }
    }
    (:off(since, _), :limits) if tick.time == ticks[since].time + limits.time => {
      @steps_ended.push(now)
    }
    (:off(_, _), :moves) => {
      check_other_fingers(gesture, [], ticks, began, now) catch _ { @steps_ended.push(now) }
    }
    (:off(since, place), :down(touch)) => {
      away = apart(place, tick.glass[touch])
      if away <= limits.near * 100 and is_free {
        @finger = :back(touch)
        @taken.push((now, touch))
        elapsed = tick.time - ticks[since].time
        return "touch {touch + 1} landed {number_text(away)}px away after {elapsed}ms"
      }

      check_other_fingers(gesture, [], ticks, began, now) catch _ { @steps_ended.push(now) }
    }
    else => {}
  }

  none
}

// Where a touch was last seen.
fn place_of(touch: Int, ticks: [Tick]) -> Place {
  seen = ticks.last_where(tick => tick.glass.has(touch)) else panic("it has landed")
  seen.glass[touch]
}

// Says how far an attempt had got by a tick with one of its steps. Its first press is step 0.
fn progress(gesture: Gesture, fate: Fate, ticks: [Tick], number: Int, now: Int) -> Text {
  if fate.steps_ended.get(number) == now and ticks[now].cause is :down(touch) {
    return "touch {touch + 1} landed"
  }

  step = gesture.steps[number - 1]
  began = fate.steps_ended[number - 1]
  elapsed = ticks[now].time - ticks[began].time
  own = fate.touches(now).filter(touch => ticks[began].glass.has(touch))
  paths = own.map(touch => (ticks[began].glass[touch], place_of(touch, ticks[..now + 1])))
  match step.kind {
    :press => {
      home = ticks[fate.taken[0].0].glass[fate.taken[0].1]
      strays = ticks[began + 1..now + 1].filter_map(tick => {
        if tick.cause is :down(touch) { (apart(home, tick.glass[touch]), touch) } else { none }
      })

      (some((away, touch)), some(limit)) =
        (strays.min(), step.near) else return "no press in {elapsed}ms"
      too_far(touch, away, limit)
    }
    :lift if fate.steps_ended.get(number) == now and ticks[now].cause is :up(touch) => {
      "touch {touch + 1} lifted after {elapsed}ms"
    }
    :lift => "no lift in {elapsed}ms"
    :wait => "waited {elapsed}ms, needs {step.goal}ms"
    :move => {
      least = paths.map(((from, to)) => apart(from, to)).min() else panic("a finger is down")
      "moved {number_text(least)}px, needs {step.goal}px"
    }
    :pinch | :spread => {
      growth = apart(paths[0].1, paths[1].1) - apart(paths[0].0, paths[1].0)
      (verb, length) = if step.kind == :pinch { ("pinched", -growth) } else { ("spread", growth) }
      "{verb} {number_text(length)}px, needs {step.goal}px"
    }
  }
}

// Fills in a reason's %, and adds its step's line.
fn explain(defined: [Gesture], fate: Fate, ticks: [Tick], step: Int, now: Int, why: Str) -> Text {
  gesture = defined[fate.gesture]
  is_after_start = gesture.start is some(start) and step > start
  line = fate.gesture * lines_per_gesture + 2 + step + Int(is_after_start)

  // A step that has ended is measured at its end.
  when = min(now, fate.steps_ended.get(step) else now)
  "{why.replace("%", progress(gesture, fate, ticks, step, when))} (line {line})"
}

// The step that it's on, or its last if it has done them all.
fn Fate.step(self, defined: [Gesture], now: Int) -> Int {
  min(@steps_ended.count(ended => ended <= now), defined[@gesture].steps.size)
}

// Why this tick puts it out, whatever its rivals do. A cancellation can, even after its last step.
fn Fate.why_out(self, tick: Tick, now: Int) -> Text? {
  if tick.cause is :cancel(touch) and @touches(now).has(touch) {
    return "the system cancelled touch {touch + 1}"
  }

  (when, why) = try @failure
  if when == now { why } else { none }
}

fn Fate.first_touch(self) -> Int { @taken[0].1 }

fn Fate.name(self, seen_from: Int) -> Text {
  if @first_touch() == seen_from { return "g{@gesture}" }
  "g{@gesture} (from touch {@first_touch() + 1})"
}

type State = possible | started | over

fn share(one: Fate, other: Fate, now: Int) -> Bool {
  one.touches(now).any(touch => other.touches(now).has(touch))
}

// One thing that was decided about an attempt.
pub data News { time: Int, attempt: Int, what: Text, reason: Text? = none }

pub type Outcome { fates: List<Fate>, pub story: List<News> }

// Goes through the ticks, and decides among the attempts. Its `now` is a position among the ticks.
type Referee {
  defined: [Gesture],
  ticks: List<Tick>,
  fates: List<Fate>,
  states: List<State>,
  story: List<News> = [],
  time: Int = 0,  // what the news is dated
}

pub fn play(defined: [Gesture], points: [Tick]) -> Outcome {
  ticks = with_clock(defined, points)
  var fates = List<Fate>()
  for now, tick in ticks {
    :down(touch) = tick.cause else continue
    for gesture in 0..defined.size { fates.push(fate_of(defined, gesture, ticks, now, touch)) }
  }

  var referee = Referee { defined, ticks, fates, states: List.filled(fates.size, State.possible) }
  for now in 0..ticks.size {
    referee.follow_skips(now)
    referee.move_clock(now)
    referee.tell_losses(now)
    referee.tell_matches(now)
    referee.tell_wins(now)
    referee.tell_finishes(now)
  }

  Outcome { fates: referee.fates, story: referee.story }
}

fn Referee.gesture(self, id: Int) -> read Gesture { @defined[@fates[id].gesture] }

fn Referee.tell(edit self, id: Int, what: Str, take reason: Text? = none) {
  @story.push(News { time: @time, attempt: id, what, reason })
}

// Explains something that happened to an attempt, at the step that it's on.
fn Referee.reason(self, id: Int, now: Int, why: Str) -> Text {
  explain(@defined, @fates[id], @ticks, @fates[id].step(@defined, now), now, why)
}

fn Referee.follow_skips(edit self, now: Int) {
  var carrier: Int? = none
  for id in 0..@fates.size {
    if @states[id] != :started { continue }
    how = @follow_skip(id, now, is_free: carrier is none) else continue
    @time = @ticks[now].time
    @tell(id, "carried on", @reason(id, now, how))
    carrier = id
  }

  if carrier is some(winner) { @beat_rivals(winner, now) }
}

fn Referee.follow_skip(edit self, id: Int, now: Int, is_free: Bool) -> Text? {
  gesture = @defined[@fates[id].gesture]
  @fates[id].skip(gesture, @ticks, now, is_free)
}

// The clock stops at the last point or the last timer, whichever is later.
fn Referee.move_clock(edit self, now: Int) {
  tick = @ticks[now]
  is_felt = any id, fate in @fates {
    @states[id] != :over and (fate.steps_ended.has(now) or fate.why_out(tick, now) is not none)
  }

  if tick.cause == :clock_end {
    @ticks[now].time = @time
  } else if is_felt or tick.cause == :trace_end {
    @time = tick.time
  }
}

fn Referee.tell_losses(edit self, now: Int) {
  ended = @ended_by(now)
  for id in 0..@fates.size {
    if @states[id] == :over { continue }
    waiting = @first_awaited(id, ended, now).map(rival => {
      "the trace ended: still waiting for {@fates[rival].name(seen_from: @fates[id].first_touch())}"
    })

    why = (@fates[id].why_out(@ticks[now], now) else waiting) else continue
    @tell(id, if @states[id] == :started { "cancelled" } else { "out" }, @reason(id, now, why))
    @states[id] = :over
  }
}

// The attempts that the end of the trace puts out at this tick, by themselves or through a rival.
fn Referee.ended_by(self, now: Int) -> List<Int> {
  var ended = List<Int>()
  if @ticks[now].cause is not :trace_end | :clock_end { return ended }

  // No chain of yields is longer than the list of gestures.
  for _ in @defined {
    for id, fate in @fates {
      if @states[id] != :possible { continue }
      if fate.failure?.0 == now or @first_awaited(id, ended, now) is not none {
        ended.push_unique(id)
      }
    }
  }

  ended
}

// The first of these attempts that this one yields to and shares a touch with.
fn Referee.first_awaited(self, id: Int, among: [Int], now: Int) -> Int? {
  among
    .filter(other => @gesture(id).yields_to.has(@fates[other].gesture))
    .filter(other => share(@fates[id], @fates[other], now))
    .min()
}

fn Referee.tell_matches(edit self, now: Int) {
  for id in 0..@fates.size {
    step = @gesture(id).start else @gesture(id).steps.size
    if @states[id] == :possible and @fates[id].steps_ended.get(step) == now {
      @tell(id, "matched", explain(@defined, @fates[id], @ticks, step, now, "%"))
    }
  }
}

fn Referee.tell_wins(edit self, now: Int) {
  while @next_winner(now) is some(winner) {
    @tell(winner, "won")
    @states[winner] = if @gesture(winner).start is none { :over } else { :started }
    @beat_rivals(winner, now)
    if @states[winner] != :started { continue }
    @tell(winner, "started")

    // If its own lift let it win, the start counts as coming before this tick.
    _ = @follow_skip(winner, now, is_free: false)
  }
}

fn Referee.next_winner(self, now: Int) -> Int? {
  for id, fate in @fates {
    gesture = @gesture(id)
    matched = fate.steps_ended.get(gesture.start else gesture.steps.size) else continue
    if @states[id] != :possible or matched > now { continue }
    must_wait = any other, rival in @fates {
      @states[other] == :possible
        and gesture.yields_to.has(rival.gesture)
        and share(fate, rival, now)
    }

    if not must_wait { return id }
  }

  none
}

fn Referee.beat_rivals(edit self, winner: Int, now: Int) {
  for id in 0..@fates.size {
    if @states[id] != :possible or not share(@fates[id], @fates[winner], now) { continue }
    why = "{@fates[winner].name(seen_from: @fates[id].first_touch())} won first: %"
    @tell(id, "out", @reason(id, now, why))
    @states[id] = :over
  }
}

fn Referee.tell_finishes(edit self, now: Int) {
  for id in 0..@fates.size {
    completed = @fates[id].steps_ended.get(@gesture(id).steps.size) else continue
    if @states[id] != :started or completed > now { continue }
    @tell(id, "finished")
    @states[id] = :over
  }
}

const ever = Int.max_value()

pub fn Outcome.report(self, defined: [Gesture], points: [Tick]) -> List<Text> {
  var lines = List<Text>()
  for point in points {
    :down(touch) = point.cause else continue
    lines.push("touch {touch + 1}: finger {touch}, down at {point.time}ms")
    wins =
      @story.filter(news => news.what == "won" and @fates[news.attempt].touches(ever).has(touch))
    if wins.is_empty() { lines.push("  no winner") }
    for win in wins { lines.append(@win_lines(defined, win, touch)) }
    lines.append(@loss_lines(touch))
  }

  lines
}

fn Outcome.win_lines(self, defined: [Gesture], win: News, touch: Int) -> List<Text> {
  fate = @fates[win.attempt]
  if fate.first_touch() != touch { return ["  winner: {fate.name(touch)}"] }
  var lines: List<Text> = ["  winner: {fate.name(touch)}, certain at {win.time}ms"]
  for news in @story {
    if news.attempt != win.attempt or news == win { continue }
    reason = news.reason.map(text => ": {text}") else ""
    lines.push("    {news.what} at {news.time}ms{reason}")
    if news.what != "matched" { continue }

    // Rivals are named by the first touch that they share with the winner, and then by number.
    // Those that it carried on with came too late to count.
    gesture = defined[fate.gesture]
    pressed = fate.touches(fate.steps_ended[gesture.start else gesture.steps.size])
    rivals = @story[..@story.find(win) else panic("it won")]
      .filter(other => other.what == "out" and other.time > news.time)
      .filter(other => gesture.yields_to.has(@fates[other.attempt].gesture))
      .filter_map(other => {
        held = @fates[other.attempt].touches(ever)
        (try pressed.find_where(each => held.has(each)), other.attempt, other.time)
      })

    for (_, rival, until) in rivals.sorted() {
      lines.push("    waited until {until}ms for {@fates[rival].name(touch)}")
    }
  }

  lines
}

fn Outcome.loss_lines(self, touch: Int) -> List<Text> {
  losses = @story.filter(news => news.what == "out" and @fates[news.attempt].first_touch() == touch)
  width = losses.map(loss => "{loss.time}".size).max() else return []
  var lines: List<Text> = ["  out:"]
  for loss in losses {
    time = "{loss.time}".pad_start(width)
    lines.push("    {@fates[loss.attempt].name(touch)}  {time}ms  {loss.reason else ""}")
  }

  lines
}

// The winners of each touch in turn, each under its first touch alone.
pub fn Outcome.read_as(self, points: [Tick]) -> Text {
  var words = List<Text>()
  for point in points {
    :down(touch) = point.cause else continue
    for win in @story {
      if win.what != "won" or @fates[win.attempt].first_touch() != touch { continue }
      words.push(@fates[win.attempt].name(touch))
      if @story.any(news => news.attempt == win.attempt and news.what == "cancelled") {
        words.push("(cancelled)")
      }
    }
  }

  if words.is_empty() { "(nothing)" } else { words.join(" ") }
}

// How one trace came out.
pub data Result { trace: Text, meant: Text?, read_as: Text }

pub fn Result.is_right(self) -> Bool { @meant == @read_as }

pub fn tally(results: [Result]) -> Text {
  labelled = results.filter(each => each.meant is not none)
  right = labelled.count(each => each.is_right())
  unlabelled = results.count(each => each.meant is none)
  var text = "{right} of {labelled.size} right, {unlabelled} unlabelled\n"
  for index, first in labelled {
    if labelled[..index].any(each => each.meant == first.meant) { continue }
    same = labelled.filter(each => each.meant == first.meant)
    text.add("{first.meant else ""}: {same.count(each => each.is_right())} of {same.size} right\n")
    for count in reverse 1..same.size + 1 {
      for position, wrong in same {
        if wrong.is_right() or same[..position].any(each => each.read_as == wrong.read_as) {
          continue
        }

        if same.count(each => each.read_as == wrong.read_as) != count { continue }
        text.add("  {count} read as {wrong.read_as}, first: {wrong.trace}\n")
      }
    }
  }

  text
}

// Takes each combination's title and results, after those of the file as written.
pub fn sweep(runs: [(Text, List<Result>)]) -> Text {
  rights = runs.map(((_, results)) => {
    Set.of(List.filled_by(results.size, index => index).filter(index => results[index].is_right()))
  })

  var text = "as written: {rights[0].size} right\n"
  for index, right in rights {
    (fixed, broken) = (right.difference(rights[0]).size, rights[0].difference(right).size)
    if index > 0 {
      text.add("{runs[index].0}: {right.size} right, {fixed} fixed, {broken} broken\n")
    }
  }

  ranking = List.filled_by(runs.size, index => {
    (-rights[index].size, rights[0].difference(rights[index]).size, index)
  })

  (title, results) = runs[ranking.sorted()[0].2]
  "{text}best: {title}\n{tally(results)}"
}
