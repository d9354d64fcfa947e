// Runs all the gestures together over a trace. Every touch begins an attempt at every gesture, and
// attempts that share a touch are rivals. So when a double tap fails, nothing has to be replayed:
// its second touch has had attempts of its own all along.
import ./findings { Cause, Fault, Reading }
import ./gestures { Gesture, are_playable }
import ./ledger {
  Attempt, CancelledTouch, Id, Ledger, Standing, are_rivals, is_told_to_wait,
  nobody_waits_needlessly, times, waits_in_vain, was_cut_off,
}
import ./recognizer { Instant, Recognizer }
import ./traces { Change, Contact, Event, Touch, is_in_order, is_numbered, touches_in }
import ./units { Ms, Point }

pub fn run(defined: [Gesture], events: [Event]) -> Ledger {
  proved require are_playable(defined)
  proved require is_in_order(events) and is_numbered(events)

  // The ledger is about these very gestures, and every touch of this trace.
  claim result.defined == defined
  claim result.touch_count == touches_in(events)

  // The ledger knows of every touch that the system cancelled, and when.
  claim has_cancelled_touches(result, events)

  // Every attempt gets a verdict.
  claim result.is_decided()

  // A winner announces its start if its gesture has a `start`, and nothing else does.
  claim every id, attempt in result.attempts {
    times(result.log, id, :started)
      == Int(attempt.standing.has_won and defined[attempt.gesture].start_after is not none)
  }

  // Each start has its finish or cancellation, wherever the trace breaks off.
  claim every id in 0..result.attempts.size {
    times(result.log, id, :ended) == times(result.log, id, :started)
  }

  var contest = Contest { book: Ledger(defined) }
  for index, event in events {
    invariant contest.book.touch_count == touches_in(events[..index])

    // All that's certain has been declared before the next point is looked at.
    invariant contest.is_settled()

    contest.ring_alarms(before: Instant { at: event.at, phase: :points_arrive })
    contest.observe(event)
  }

  // The clock runs on over an empty glass, so that a last tap can outlast its double tap.
  contest.cut_off(spares_timers: true)
  contest.ring_alarms(before: none)
  contest.cut_off(spares_timers: false)
  proof ledger.nobody_waits_forever(contest.book)
  contest.book
}

spec fn has_cancelled_touches(book: Ledger, events: [Event]) -> Bool {
  every event in events {
    if event.change is :cancel(touch) {
      any cancel in book.cancelled_touches { cancel.touch == touch and cancel.at == event.at }
    }
  }
}

type Contest {
  book: Ledger,
  // In order of id, which is how ties are broken. An attempt that closes stays here until the event
  // or the alarm that closed it is settled.
  running: Map<Id, Recognizer> = Map(),
  glass: Map<Touch, Point> = Map(),
}
  claim every gesture in @book.defined { gesture.is_playable() }

  // No alarm is overdue.
  claim every _, each in @running { each.is_quiet_until(@book.now) }

  // Every attempt that still has news to come is running. Once it's settled, no other is.
  claim every id, _ in @running { id < @book.attempts.size }
  claim every id in 0..@book.attempts.size {
    if is_open(@book, id) { @running.has(id) }
  }

  claim every attempt in @book.attempts { has_announced_rightly(@book.defined, attempt) }

  claim every id, each in @running {
    if is_open(@book, id) { is_recorded_as(each, @book.defined, @book.attempts[id]) }
  }

  claim every id, each in @running {
    if is_open(@book, id) { carries_as_recorded(each, @book, id) }
  }

  // A winner has no rivals left.
  claim every winner in @book.attempts {
    every other in @book.attempts {
      if winner.standing.has_won and other.standing.is_possible { not are_rivals(winner, other) }
    }
  }

  // That includes those that pressed with a touch that it carried on with.
  claim every attempt in @book.attempts {
    if attempt.standing.is_possible { not @book.is_overtaken(attempt) }
  }

  // Whatever held a cancelled touch, or yields to a rival that was cut off, is out of the running.
  claim every attempt in @book.attempts {
    if attempt.standing.is_possible { not @book.holds_cancelled_touch(attempt) }
  }

  claim every attempt in @book.attempts {
    if attempt.standing.is_possible {
      not waits_in_vain(@book.defined, @book.attempts, @book.log, attempt)
    }
  }

fn is_open(book: Ledger, id: Id) -> Bool { book.standing(id) is :matching | :matched | :started }

// The ledger has the gesture that a recognizer follows, and the touches that it really used.
spec fn is_recorded_as(each: Recognizer, defined: [Gesture], attempt: Attempt) -> Bool {
  each.gesture == defined[attempt.gesture]
    and each.touches == attempt.touches
    and (attempt.standing is :matching or each.has_matched())
}

// A recognizer knows whether it has started, and the ledger has each touch that it carried on with.
spec fn carries_as_recorded(each: Recognizer, book: Ledger, id: Id) -> Bool {
  each.has_started == (book.attempts[id].standing is :started)
    and every touch in each.carried { book.carrier(touch) == id }
}

spec fn has_announced_rightly(defined: [Gesture], attempt: Attempt) -> Bool {
  if attempt.standing.has_won {
    (attempt.standing is :won) == (defined[attempt.gesture].start_after is none)
  }
}

// Between two ledgers, no attempt was added or took a touch, and each standing changed as allowed.
spec fn only_changes(
  before: Ledger,
  after: Ledger,
  allows: fn(Int, Standing, Standing) -> Bool,
) -> Bool {
  after.attempts.size == before.attempts.size and every id, attempt in after.attempts {
    attempt.gesture == before.attempts[id].gesture
      and attempt.touches == before.attempts[id].touches
      and (attempt.standing == before.attempts[id].standing
        or allows(id, before.attempts[id].standing, attempt.standing))
  }
}

fn Contest.ring_alarms(edit self, before: Instant?) {
  proved require @is_settled()
  proved require if before is some(limit) { @book.now <= limit.at }
  claim @is_settled()
  claim if before is some(limit) { @is_quiet_until(limit.at) }

  while @next_alarm() is some(alarm) {
    invariant @is_settled() and if before is some(limit) { @book.now <= limit.at }

    if before is some(limit) and alarm.order() > limit.order() { return }
    @book.move_clock(alarm.at)
    @advance((each, now) => each.ring(Instant { at: now, phase: alarm.phase }))
    @settle()
  }
}

spec fn Contest.is_quiet_until(self, time: Ms) -> Bool {
  @book.now <= time and every _, each in @running { each.is_quiet_until(time) }
}

fn Contest.next_alarm(self) -> Instant? {
  claim if result is some(alarm) { @is_quiet_until(alarm.at) }
  claim if result is none {
    every _, each in @running { each.alarm() is none }
  }

  @running.filter_map((_, each) => each.alarm()).min_by(alarm => alarm.order())
}

fn Contest.observe(edit self, event: Event) {
  proved require @is_settled() and @is_quiet_until(event.at)
  proved require if event.change is :land(contact) { contact.touch == @book.touch_count }
  claim @book.touch_count == old @book.touch_count + Int(event.change is :land(_))
  claim @is_settled() and @book.now == event.at

  // A cancelled touch counts from before anything that it brings about.
  claim @book.cancelled_touches
    == if event.change is :cancel(touch) {
      old @book.cancelled_touches
        + [CancelledTouch { touch, at: event.at, log_size: old @book.log.size }]
    } else {
      old @book.cancelled_touches
    }

  @book.move_clock(event.at)
  match event.change {
    :land(contact) => @land(contact)
    :move(contacts) => {
      for contact in contacts { @glass[contact.touch] = contact.point }
      @show(event.change)
    }
    :lift(touch) => {
      @leave_glass(touch)
      @show(event.change)
      @settle_lift()
    }
    :cancel(touch) => {
      @leave_glass(touch)
      @cancel_touch(touch)
      @show(event.change)
    }
  }
}

fn Contest.leave_glass(edit self, touch: Touch) { @glass.retain((other, _) => other != touch) }

// Shows a change to every recognizer, and declares what comes of it.
fn Contest.show(edit self, change: Change) {
  claim @is_settled()

  @advance((each, now) => each.observe(now, change))
  @settle()
}

// The order of these steps matters:
// 1. The attempts that press with the touch take it, and it begins its own.
// 2. A winner may carry on with it. That puts all of those out, so they have to have it by then.
// 3. Only then are fingers counted. To those that took the touch it's no extra finger, and those
//    that a winner has put out lose to that, and not to a finger that was already down.
fn Contest.land(edit self, contact: Contact) {
  proved require contact.touch == @book.touch_count
  proved require @runs_only_open()
  claim @book.touch_count == old @book.touch_count + 1 and @is_settled()

  @enter(contact)
  if @next_carrier(contact) is some(id) { @carry_on(id, contact) }

  already_down = @glass
  @advance((each, now) => {
    if each.began_with(contact.touch) {
      for touch, point in already_down { each.meet_other(Contact { touch, point }) }
    } else {
      each.observe(now, :land(contact))
    }
  })

  @glass[contact.touch] = contact.point
  @settle()
}

// A lift may bring its own gesture's start about, so it's only once the winners are known that it
// can be taken as plain.
fn Contest.settle_lift(edit self) {
  proved require @is_settled()
  claim @is_settled()

  // Only a gesture that has started is left waiting for its finger to come back.
  claim every _, each in @running { each.pending_skip is none or each.has_started }

  for _, edit each in @running {
    invariant @has_noted_matches() and @has_noted_finishes()
    invariant every other, state in @running {
      state.pending_skip is none or state.has_started or _rest.has(other)
    }

    each.settle_lift(@book.now)
  }
}

// Stops every attempt that holds a touch that the system has cancelled, even one that has done all
// its steps and is only waiting.
fn Contest.cancel_touch(edit self, touch: Touch) {
  proved require @runs_only_open()
  claim @book.cancelled_touches
    == old @book.cancelled_touches
      + [CancelledTouch { touch, at: @book.now, log_size: old @book.log.size }]

  @book.cancel_touch(touch)
  carrier = @book.carrier(touch)
  for id, each in @running {
    invariant only_changes(
      old @book,
      @book,
      (id, was, now) => is_stop(was, now) and not _rest.has(id),
    )
    invariant every other, attempt in @book.attempts {
      if is_open(@book, other) and attempt.touches.has(touch) { _rest.has(other) }
    }

    if carrier != id and not @book.attempts[id].touches.has(touch) { continue }
    stop(edit @book, id, :touch_cancelled(touch), each.reading(@book.now))
  }
}

// Every recognizer has its turn before anyone wins, so that a loser is put out by its own
// measurement wherever it has one.
fn Contest.advance(edit self, turn: fn(edit Recognizer, Ms) fails Fault) {
  for id, edit each in @running {
    invariant only_changes(
      old @book,
      @book,
      (id, was, now) => is_stop(was, now) and not _rest.has(id),
    )
    invariant every other, state in @running {
      if is_open(old @book, other) {
        is_recorded_as(state, @book.defined, (old @book).attempts[other])
      }
    }

    invariant every other, state in @running {
      if is_open(@book, other) { carries_as_recorded(state, @book, other) }
    }

    invariant every other in 0..@book.attempts.size {
      if is_open(@book, other) { @running.has(other) }
    }

    invariant every other in 0..@book.attempts.size {
      was_cut_off(@book.log, other) == was_cut_off(old @book.log, other)
    }

    if not is_open(@book, id) { continue }
    turn(edit each, @book.now) catch fault {
      stop(edit @book, id, :fault(fault), each.reading(@book.now))
    }
  }
}

fn stop(edit book: Ledger, id: Id, cause: Cause, reading: Reading) {
  proved require id < book.attempts.size and is_open(book, id)

  has_started = book.standing(id) is :started
  book.record(id, if has_started { :cancelled(cause, reading) } else { :missed(cause, reading) })
}

spec fn is_stop(was: Standing, now: Standing) -> Bool {
  (was, now) is (:started, :ended) | (:matching | :matched, :out)
}

// Offers a touch to the attempts that await a press, and begins an attempt at each gesture with it.
fn Contest.enter(edit self, contact: Contact) {
  proved require contact.touch == @book.touch_count
  proved require @runs_only_open()
  claim @book.touch_count == old @book.touch_count + 1 and @book.is_free(contact.touch)
  claim @runs_only_open()

  var takers = List<Id>()
  for id, edit each in @running {
    invariant every taker in takers { @running.has(taker) and not _rest.has(taker) }
    invariant every later, taker in takers {
      every earlier in 0..later { takers[earlier] != taker }
    }

    invariant every other, state in @running {
      state.is_quiet_until(@book.now)
        and if takers.has(other) {
          @book.standing(other) is :matching
            and state.gesture == @book.gesture(other)
            and state.touches == @book.attempts[other].touches + [contact.touch]
        } else {
          is_recorded_as(state, @book.defined, @book.attempts[other])
        }
    }

    if each.try_press(@book.now, contact) { takers.push(id) }
  }

  first_id = @book.attempts.size
  @book.land(takers)
  for id in first_id..@book.attempts.size {
    @running[id] = Recognizer(@book.defined[id - first_id], @book.now, contact)
  }
}

// A touch has only one winner, so if several could carry on with it, it goes as any tie does.
fn Contest.next_carrier(self, contact: Contact) -> Id? {
  claim if result is some(id) { @running.has(id) and @running[id].can_carry_on(contact) }

  for id, each in @running {
    if each.can_carry_on(contact) { return id }
  }

  none
}

// Gives a touch that has just landed to a winner, which puts out each attempt that pressed with it.
fn Contest.carry_on(edit self, winner: Id, contact: Contact) {
  proved require @running.has(winner) and @running[winner].can_carry_on(contact)
  proved require @book.is_free(contact.touch) and @runs_only_open()

  @book.carry_on(winner, @running[winner].carry_on(@book.now, contact))
  put_out_beaten(edit @book, @running, winner, [contact.touch])
}

// Each match, win and finish that has become certain is in the log, and only open attempts are
// running.
spec fn Contest.is_settled(self) -> Bool {
  nobody_waits_needlessly(@book)
    and @has_noted_matches()
    and @has_noted_finishes()
    and @runs_only_open()
}

spec fn Contest.runs_only_open(self) -> Bool {
  every id, _ in @running { is_open(@book, id) }
}

spec fn Contest.has_noted_matches(self) -> Bool {
  every id, each in @running {
    if @book.standing(id) is :matching { not each.has_matched() }
  }
}

spec fn Contest.has_noted_finishes(self) -> Bool {
  every id, each in @running {
    if @book.standing(id) is :started { not each.is_complete() }
  }
}

// Declares every result that has become certain.
fn Contest.settle(edit self) {
  claim @is_settled()

  @note_matches()
  while @next_winner() is some(id) {
    invariant @has_noted_matches()

    @award(id)
  }

  @note_finishes()
  @drop_closed()
}

fn Contest.drop_closed(edit self) { @running.retain((id, _) => is_open(@book, id)) }

fn Contest.note_matches(edit self) {
  claim @has_noted_matches()

  for id, each in @running {
    invariant every other, state in @running {
      if @book.standing(other) is :matching and state.has_matched() { _rest.has(other) }
    }

    if @book.standing(id) is :matching and each.has_matched() {
      @book.record(id, :matched(each.last_match))
    }
  }
}

fn Contest.next_winner(self) -> Id? {
  claim if result is some(id) {
    id < @book.attempts.size and @book.standing(id) is :matched and @book.may_win(id)
  }

  claim if result is none { nobody_waits_needlessly(@book) }

  for id, _ in @running {
    if @book.standing(id) is :matched and not @book.must_wait(id) { return id }
  }

  none
}

fn Contest.award(edit self, winner: Id) {
  proved require winner < @book.attempts.size and @book.standing(winner) is :matched
  proved require @book.may_win(winner)
  claim if (old self).has_noted_matches() { @has_noted_matches() }

  @book.record(winner, :won)
  put_out_beaten(edit @book, @running, winner, @book.attempts[winner].touches)

  prove every id, each in @running {
    if is_open(@book, id) or id == winner { carries_as_recorded(each, @book, id) }
  }

  if @book.gesture(winner).announces_start() {
    @book.record(winner, :started)
    @running[winner].start()
    prove @running[winner].has_started and @book.standing(winner) is :started
  }

  prove every id, each in @running {
    if is_open(@book, id) {
      each.has_started == (@book.attempts[id].standing is :started)
    }
  }
}

// Puts out each attempt that pressed with one of these touches, which are now the winner's.
fn put_out_beaten(edit book: Ledger, running: Map<Id, Recognizer>, winner: Id, touches: [Touch]) {
  proved require winner < book.attempts.size and book.standing(winner).has_won
  proved require every touch in touches {
    book.attempts[winner].touches.has(touch) or book.carrier(touch) == winner
  }

  proved require every id, _ in running { id < book.attempts.size }
  proved require every id, attempt in book.attempts {
    if attempt.standing.is_possible { running.has(id) }
  }

  claim only_changes(old book, book, (_, was, now) => was.is_possible and now is :out)
  claim every attempt in book.attempts {
    if attempt.standing.is_possible { not attempt.holds_any(touches) }
  }

  claim every id in 0..book.attempts.size {
    was_cut_off(book.log, id) == was_cut_off(old book.log, id)
  }

  for id, each in running {
    invariant only_changes(old book, book, (_, was, now) => was.is_possible and now is :out)
    invariant every other, attempt in book.attempts {
      if attempt.standing.is_possible and attempt.holds_any(touches) { _rest.has(other) }
    }

    if book.standing(id).is_possible and book.attempts[id].holds_any(touches) {
      book.record(id, :beaten(winner, each.reading(book.now)))
    }
  }
}

fn Contest.note_finishes(edit self) {
  claim @has_noted_finishes()
  claim if (old self).has_noted_matches() { @has_noted_matches() }
  claim only_changes(old @book, @book, (_, was, now) => was is :started and now is :ended)

  for id, each in @running {
    invariant only_changes(old @book, @book, (_, was, now) => was is :started and now is :ended)

    invariant every other, state in @running {
      if @book.standing(other) is :started and state.is_complete() { _rest.has(other) }
    }

    if @book.standing(id) is :started and each.is_complete() { @book.record(id, :finished) }
  }
}

// Stops the attempts that need more of a trace that has ended, and all that wait for them. Nobody
// is left to win by that, so there's nothing new to settle.
fn Contest.cut_off(edit self, spares_timers: Bool) {
  proved require @is_settled()
  claim @is_settled()
  claim spares_timers
    or every attempt in @book.attempts { attempt.standing is not :matching | :started }

  leaving = @running.keys().filter(id => needs_more(@running[id], spares_timers))
  prove every id, each in @running { leaving.has(id) == needs_more(each, spares_timers) }
  stranded = @book.stranded_by(leaving)
  for id, each in @running {
    invariant only_changes(
      old @book,
      @book,
      (id, was, now) => is_stop(was, now) and not _rest.has(id),
    )
    invariant every other, _ in @running {
      is_open(@book, other) == (_rest.has(other) or not (leaving.has(other) or stranded.has(other)))
    }

    invariant every other in 0..@book.attempts.size {
      if was_cut_off(@book.log, other) {
        was_cut_off(old @book.log, other) or leaving.has(other) or stranded.has(other)
      }
    }

    if needs_more(each, spares_timers) {
      stop(edit @book, id, :trace_ended, each.reading(@book.now))
    } else if stranded.get(id) is some(rival) {
      @book.record(id, :stranded(rival, each.reading(@book.now)))
    }
  }

  // Whoever is left has lost none of the rivals that it yields to.
  prove every id, attempt in @book.attempts {
    every other, rival in @book.attempts {
      if attempt.standing.is_possible and is_told_to_wait(@book.defined, attempt, rival) {
        (old @book).depends_on(id, other)
          and not leaving.has(other)
          and not stranded.has(other)
          and rival.standing == (old @book).attempts[other].standing
      }
    }
  }

  @drop_closed()
}

// With `spares_timers`, one that has no finger down and is counting time can do without more
// points.
fn needs_more(each: Recognizer, spares_timers: Bool) -> Bool {
  is_spared = spares_timers and not each.is_touching() and each.alarm() is not none
  not each.is_complete() and not is_spared
}
