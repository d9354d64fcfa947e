// Follows one gesture's steps, from one first touch. It knows nothing of its rivals.
import ./findings { Fault, Progress, Reading }
import ./gestures { Gesture, Heading, Step, presses_in }
import ./skips { PendingSkip, Skip }
import ./traces { Change, Contact, Touch }
import ./units { Ms, Point, Px, distance }

pub type Recognizer {
  pub readonly gesture: read Gesture,
  first: Contact,                  // its first touch, where that landed
  fingers: List<Finger>,           // its own touches that are still on the glass
  resting: List<Finger> = [],      // the other touches that are on the glass
  near_miss: (Touch, Px)? = none,  // the nearest touch that landed too far away for this step
  pub readonly has_started: Bool = false,
  // a pointer, so that other attempts stay small
  pub readonly pending_skip: Frozen<PendingSkip>? = none,
  pub readonly steps_done: Size,
  step_began: Ms,
  pub readonly last_match: Reading,                               // what completed the latest step
  pub readonly touches: ProofOnly<List<Touch>>,                   // those that its presses took
  pub readonly carried: ProofOnly<List<Touch>> = proof_only([]),  // those that it carried on with
}
  claim @gesture.is_playable() and @steps_done <= @gesture.steps.size

  // It has taken one touch for each `press` so far, and follows no finger but those and the ones
  // that it carried on with.
  claim @touches.size == presses_in(@gesture.steps[..@steps_done])
  claim if @steps_done >= @gesture.steps_to_win() { @touches.size == presses_in(@gesture.steps) }
  claim every finger in @fingers { @touches.has(finger.touch) or @carried.has(finger.touch) }

  // It waits for a finger to come back only once it has matched, and within its own step's limits.
  claim if @has_started { @steps_done >= @gesture.steps_to_win() }
  claim if @pending_skip is some(pending) {
    @steps_done >= @gesture.steps_to_win()
      and @gesture.steps.get(@steps_done) is some(step)
      and step.action == :lift(pending.limits)
  }

// `from` is where the finger was when the step began, or for a resting one, when it was first seen.
data Finger { touch: Touch, from: Point, now: Point }

fn Finger.new(contact: Contact) -> Finger {
  Finger { touch: contact.touch, from: contact.point, now: contact.point }
}

fn Finger.travel(self) -> Px { distance(@from, @now) }

// The order of things within one instant. It makes both `wait` and `within` include their ends.
pub type Phase = waits_end | points_arrive | limits_expire

pub data Instant { at: Ms, phase: Phase }

pub fn Instant.order(self) -> (Ms, Int) { (@at, Int(@phase)) }

// The first touch completes the first step, which is a plain press.
pub fn Recognizer.new(gesture: Gesture, at: Ms, first: Contact) -> Recognizer {
  proved require gesture.is_playable()
  claim result.gesture == gesture and result.touches == [first.touch] and result.is_quiet_until(at)
  claim result.carried.size == 0 and not result.has_started

  Recognizer {
    gesture,
    first,
    fingers: [Finger(first)],
    steps_done: 1,
    step_began: at,
    last_match: Reading { line: gesture.steps[0].line, progress: :pressed(first.touch) },
    touches: proof_only([first.touch]),
  }
}

// ---- Where it has got to

pub fn Recognizer.has_matched(self) -> Bool { @steps_done >= @gesture.steps_to_win() }
pub fn Recognizer.is_complete(self) -> Bool { @steps_done == @gesture.steps.size }
pub fn Recognizer.is_touching(self) -> Bool { not @fingers.is_empty() }
pub fn Recognizer.began_with(self, touch: Touch) -> Bool { @first.touch == touch }
pub fn Recognizer.holds(self, touch: Touch) -> Bool { @fingers.any(each => each.touch == touch) }

// Tells it that it has won, and that its start has been announced.
pub fn Recognizer.start(edit self) {
  proved require @has_matched()
  claim @has_started

  @has_started = true
}

fn Recognizer.step(self) -> Step { @gesture.steps[@steps_done] }

// Says how far it has got with the step that it's on.
pub fn Recognizer.reading(self, now: Ms) -> Reading {
  if @is_complete() { return @last_match }
  Reading { line: @step().line, progress: @progress(now) }
}

fn Recognizer.progress(self, now: Ms) -> Progress {
  elapsed = now - @step_began
  match @step().action {
    :press(some(limit)) if @near_miss is some((touch, away)) => {
      :awaiting_nearer_press(touch, away, limit)
    }
    :press(_) => :awaiting_press(elapsed)
    :lift(_) if @pending_skip is some(pending) =>
      :lifted(pending.lifted.touch, pending.at - @step_began)
    :lift(_) => :awaiting_lift(elapsed)
    :wait(goal) => :waited(elapsed, goal)
    :move(goal, _) => :moved(@least_travel(), goal)
    :pinch(goal) => :pinched(-@spread_so_far(), goal)
    :spread(goal) => :spread(@spread_so_far(), goal)
  }
}

fn Recognizer.least_travel(self) -> Px {
  slowest = @fingers.min_by(finger => finger.travel()) else panic("a move has a finger down")
  slowest.travel()
}

fn Recognizer.spread_so_far(self) -> Px {
  [one, other] = @fingers[..] else panic("a pinch or a spread has two fingers down")
  distance(one.now, other.now) - distance(one.from, other.from)
}

fn Recognizer.finish_step(edit self, at: Ms, progress: Progress, pressed: Contact? = none) {
  proved require not @is_complete() and (pressed is not none) == (@step().action is :press(_))
  claim @is_quiet_until(at) and @steps_done == old @steps_done + 1
  claim @touches
    == if pressed is some(contact) { old @touches + [contact.touch] } else { old @touches }

  @last_match = Reading { line: @step().line, progress }
  @steps_done += 1
  @step_began = at
  @near_miss = none
  @pending_skip = none
  for edit finger in @fingers { finger.from = finger.now }
  if pressed is some(contact) {
    @fingers.push(Finger(contact))
    @touches = proof_only(@touches + [contact.touch])
  }
}

// ---- The clock

// Returns when the step will end by itself, if no finger does anything.
pub fn Recognizer.alarm(self) -> Instant? {
  if @is_complete() { return none }
  if @step().action is :wait(goal) { return Instant { at: @step_began + goal, phase: :waits_end } }
  if @step().within is some(limit) {
    return Instant { at: @step_began + limit, phase: :limits_expire }
  }

  pending = try @pending_skip
  Instant { at: pending.at + pending.limits.time, phase: :limits_expire }
}

// Its alarm, if it has one, isn't before this time.
pub spec fn Recognizer.is_quiet_until(self, time: Ms) -> Bool {
  step = @gesture.steps.get(@steps_done) else return true
  if @pending_skip is some(pending) {
    return time.units <= pending.at.units + pending.limits.time.units
  }

  if step.action is :wait(goal) { return time.units <= @step_began.units + goal.units }
  if step.within is some(limit) { time.units <= @step_began.units + limit.units }
}

pub fn Recognizer.ring(edit self, now: Instant) {
  claim if (old self).is_quiet_until(now.at) { @is_quiet_until(now.at) }
  claim @touches == old @touches and @steps_done >= old @steps_done

  // Time can't fault it while its finger is off, and finishes the step just when its time is up.
  claim if old @pending_skip is some(pending) {
    succeeds
      and @steps_done
        == old @steps_done + Int(
          now.phase is :limits_expire
            and now.at.units == pending.at.units + pending.limits.time.units
        )
  }

  if @alarm() != now { return }
  if @pending_skip is not none { return @give_up_skip(now.at) }
  if @step().within is some(limit) { fail Fault.timed_out(limit) }
  @finish_step(now.at, @progress(now.at))
}

// ---- The fingers

// Takes a touch that has just landed, if it's the press that the step is waiting for. This is the
// only way that it gains a finger before its start. It comes before the landing is observed.
pub fn Recognizer.try_press(edit self, at: Ms, contact: Contact) -> Bool {
  claim if result {
    not (old self).has_matched()
      and @is_quiet_until(at)
      and @touches == old @touches + [contact.touch]
  } else {
    identical(self, old self)
  }

  if @is_complete() { return false }
  :press(near) = @step().action else return false
  if near is some(limit) and distance(@first.point, contact.point) > limit { return false }
  @finish_step(at, :pressed(contact.touch), pressed: contact)
  true
}

// An event completes at most one step. Once they're all complete, no finger can undo that.
pub fn Recognizer.observe(edit self, at: Ms, change: Change) {
  claim if fails fault { fault.is_fair() }
  claim if (old self).is_quiet_until(at) { @is_quiet_until(at) }
  claim @touches == old @touches and old @steps_done <= @steps_done <= old @steps_done + 1

  // No finger can fault it while its own is off the glass.
  claim if old @pending_skip is not none { succeeds }

  // If it allows resting fingers, only one that has strayed too far can make it give up its own.
  claim if old @pending_skip is not none and @gesture.resting is some(limit) {
    (@pending_skip == old @pending_skip and @steps_done == old @steps_done)
      or any finger in @resting { finger.travel() > limit }
  }

  // A skip is pending from when one of its own fingers lifts, and has the place where that was last
  // seen.
  claim if @pending_skip is some(pending) and @pending_skip != old @pending_skip {
    pending.at == at and change == :lift(pending.lifted.touch) and any finger in old @fingers {
      finger.touch == pending.lifted.touch and finger.now == pending.lifted.point
    }
  }

  if @is_complete() { return }
  match change {
    _ if @pending_skip is not none => @watch_during_skip(at, change)
    :land(contact) => @on_land(contact)
    :move(contacts) => @on_move(at, contacts)
    :lift(touch) => @on_lift(at, touch)
    :cancel(_) => {}  // If the touch was its own, the contest has stopped it.
  }

  if change is :lift(gone) | :cancel(gone) { @resting.retain(finger => finger.touch != gone) }
}

// Tells it about a finger on the glass that isn't one of its own.
pub fn Recognizer.meet_other(edit self, contact: Contact) {
  if @gesture.resting is none { fail Fault.extra_finger(contact.touch) }
  @resting.push(Finger(contact))
}

fn Recognizer.on_land(edit self, contact: Contact) {
  if @holds(contact.touch) { return }

  away = distance(@first.point, contact.point)
  if @step().action is :press(some(limit)) and away > limit {
    if @gesture.resting is none { fail Fault.too_far(contact.touch, away, limit) }
    is_nearest = if @near_miss is some((_, nearest)) { away < nearest } else { true }
    if is_nearest { @near_miss = (contact.touch, away) }
  }

  @meet_other(contact)
}

fn Recognizer.on_lift(edit self, at: Ms, touch: Touch) {
  point = @fingers.first_where(finger => finger.touch == touch)?.now else return
  :lift(allowed) = @step().action else fail Fault.lifted_early(touch)
  @fingers.retain(finger => finger.touch != touch)

  // It may not have started yet, but this very lift may let it win. If it doesn't, `settle_lift`
  // takes the skip back.
  if @has_matched() and allowed is some(limits) {
    @pending_skip = Frozen.of(PendingSkip { lifted: Contact { touch, point }, at, limits })
  } else {
    @finish_step(at, :lifted(touch, at - @step_began))
  }
}

// Every open attempt comes here at every move, so the call itself is worth saving.
inline fn Recognizer.on_move(edit self, at: Ms, contacts: [Contact]) {
  proved require not @is_complete()

  // A step is done if its distance has reached its goal, right at the boundary too, and not before.
  claim if @steps_done == old @steps_done {
    @step_began == old @step_began
      and if succeeds and @progress(at) returns so_far { not so_far.has_arrived() }
  } else {
    @steps_done == old @steps_done + 1
      and @last_match.progress.has_arrived()
      and @is_quiet_until(at)
  }

  claim if fails fault { fault.is_fair() }
  claim @touches == old @touches

  follow(edit @fingers, contacts)
  if @step().drift is some(limit) and beyond(@fingers, limit) is some(finger) {
    fail Fault.drifted(finger.touch, finger.travel(), limit)
  }

  follow(edit @resting, contacts)
  if @gesture.resting is some(limit) and beyond(@resting, limit) is some(finger) {
    fail Fault.restless(finger.touch, finger.travel(), limit)
  }

  has_arrived = match @step().action {
    :move(goal, _) => @least_travel() >= goal
    :pinch(goal) => -@spread_so_far() >= goal
    :spread(goal) => @spread_so_far() >= goal
    :press(_) | :lift(_) | :wait(_) => false
  }

  if not has_arrived { return }

  // The heading is judged only now, since the first few pixels of a tremor can point anywhere.
  if @step().action is :move(_, some(heading)) { @check_heading(heading) }
  @finish_step(at, @progress(at))
}

fn follow(edit fingers: [Finger], contacts: [Contact]) {
  for edit finger in fingers {
    if contacts.first_where(each => each.touch == finger.touch) is some(contact) {
      finger.now = contact.point
    }
  }
}

fn beyond(fingers: [Finger], limit: Px) -> Finger? {
  fingers.first_where(finger => finger.travel() > limit)
}

fn Recognizer.check_heading(self, heading: Heading) {
  claim if fails fault { fault.is_fair() }

  for finger in @fingers {
    angle = heading.direction.angle_to(finger.from, finger.now)
    if angle > heading.veer { fail Fault.veered(finger.touch, angle, heading) }
  }
}

// ---- A pending skip, which `on_lift` begins. It ends in `carry_on` if the finger comes back, and
// otherwise in `give_up_skip`. src/skips.stet says how a skip's types relate.

// Tells it that all who could win by a lift have won. If it still hasn't started, it takes back the
// skip that `on_lift` began, and the lift is plain.
pub fn Recognizer.settle_lift(edit self, at: Ms) {
  claim @pending_skip == if @has_started { old @pending_skip } else { none }

  if @pending_skip is not none and not @has_started { @give_up_skip(at) }
}

// While its finger is off the glass, other fingers can make it finish early, but never fault it.
fn Recognizer.watch_during_skip(edit self, at: Ms, change: Change) {
  proved require @pending_skip is not none

  match change {
    // It landed too far away, or another winner has carried on with it.
    :land(_) if @gesture.resting is none => @give_up_skip(at)
    :land(contact) => @resting.push(Finger(contact))
    :move(contacts) => {
      follow(edit @resting, contacts)
      if @gesture.resting is some(limit) and beyond(@resting, limit) is not none {
        @give_up_skip(at)
      }
    }
    :lift(_) | :cancel(_) => {}
  }
}

// Whether a touch that's landing could be its finger coming back. If it were too late, the alarm
// would have given the skip up.
pub fn Recognizer.can_carry_on(self, contact: Contact) -> Bool {
  @pending_skip is some(pending) and @has_started and pending.reaches(contact.point)
}

// Follows this touch in place of the one that lifted. It comes before the landing is observed.
pub fn Recognizer.carry_on(edit self, at: Ms, contact: Contact) -> Skip {
  proved require @can_carry_on(contact) and @is_quiet_until(at)
  claim @is_quiet_until(at) and @carried == old @carried + [contact.touch]

  // The skip is measured from the lift to this landing, and is within both limits of its step.
  claim result.touch == contact.touch and result.is_allowed_by(@gesture)
  claim old @pending_skip is some(pending)
    and result.away == distance(pending.lifted.point, contact.point)
    and result.elapsed.units == at.units - pending.at.units

  pending = @pending_skip.take() else panic("its finger is off the glass")
  @fingers.push(Finger(contact))
  @carried = proof_only(@carried + [contact.touch])
  away = distance(pending.lifted.point, contact.point)
  Skip { line: @step().line, touch: contact.touch, away, elapsed: at - pending.at }
}

// The finger hasn't come back, so its lift completes the step after all.
fn Recognizer.give_up_skip(edit self, at: Ms) {
  proved require @pending_skip is not none

  @finish_step(at, @progress(at))
}
