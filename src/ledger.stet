// The record of a contest: who tried, with which touches, and what became of them. Reports are
// written from it, and its claims are the spec's rules, so no contest can record a breach of them.
import ./findings { Cause, Reading }
import ./gestures { Gesture, has_no_circle, is_circle, presses_in }
import ./skips { Skip }
import ./traces { Touch }
import ./units { Ms }

// An attempt's position in the ledger, which is by first touch, and then by order of definition.
pub type Id = Size

// One gesture's try at matching. Its touches are those that its presses took, and it begins with
// the first.
pub data Attempt { gesture: Size, touches: List<Touch>, standing: Standing = :matching }

pub fn Attempt.holds_any(self, touches: [Touch]) -> Bool {
  touches.any(touch => @touches.has(touch))
}

pub table Standing | is_possible: Bool | has_won: Bool {
  matching         | true              | false
  matched          | true              | false
  won              | false             | true
  started          | false             | true
  ended            | false             | true
  out              | false             | false
}

pub table may_follow(before: Standing, after: Standing) -> Bool {
  :matching | :matched or :out => true
  :matched  | :won or :out     => true
  :won      | :started         => true
  :started  | :ended           => true
  _         | _                => false
}

pub type News =
  | matched(Reading)
  | won
  | started
  | finished
  | cancelled(Cause, Reading)
  | missed(Cause, Reading)
  | beaten(winner: Id, Reading)
  | stranded(rival: Id, Reading)  // the end of the trace put out a rival that it yields to

pub fn News.standing(self) -> Standing {
  match self {
    :matched(_) => :matched
    :won => :won
    :started => :started
    :finished | :cancelled(_, _) => :ended
    :missed(_, _) | :beaten(_, _) | :stranded(_, _) => :out
  }
}

// It's the end of the trace that put the attempt out, and nothing that a finger did.
pub spec fn News.is_cut_off(self) -> Bool { self is :missed(:trace_ended, _) | :stranded(_, _) }

pub data Notice { at: Ms, attempt: Id, news: News }

// A winner that had started carried on through a skip. That's no change in its standing, so it's
// kept apart from the log.
pub data SkipNotice { at: Ms, attempt: Id, skip: Skip }

// The system cancelled a touch, when the log had this many notices.
pub data CancelledTouch { touch: Touch, at: Ms, log_size: Size }

// How many notices in this log bring an attempt to a standing.
pub spec fn times(log: [Notice], id: Int, standing: Standing) -> Int {
  log.count(notice => notice.attempt == id and notice.news.standing() == standing)
}

// The claims' own statement of who waits for whom, which is kept apart from the code's `waits_for`.
pub spec fn is_told_to_wait(defined: [Gesture], attempt: Attempt, rival: Attempt) -> Bool {
  (any named in defined[attempt.gesture].yields_to { named == rival.gesture })
    and any touch in attempt.touches { rival.touches.has(touch) }
}

pub spec fn was_cut_off(log: [Notice], id: Int) -> Bool {
  any notice in log { notice.attempt == id and notice.news.is_cut_off() }
}

// It yields to a rival that the end of the trace has put out.
pub spec fn waits_in_vain(
  defined: [Gesture],
  attempts: [Attempt],
  log: [Notice],
  attempt: Attempt,
) -> Bool {
  any id, rival in attempts {
    was_cut_off(log, id) and is_told_to_wait(defined, attempt, rival)
  }
}

pub spec fn has_all_touches(defined: [Gesture], attempt: Attempt) -> Bool {
  attempt.touches.size == presses_in(defined[attempt.gesture].steps)
}

pub spec fn beats(
  attempts: [Attempt],
  skips: Map<Touch, SkipNotice>,
  winner: Int,
  loser: Int,
) -> Bool {
  attempts.get(winner) is some(one)
    and attempts.get(loser) is some(other)
    and one.standing.has_won
    and any touch in other.touches {
      one.touches.has(touch) or skips.get(touch)?.attempt == winner
    }
}

pub spec fn are_holders(attempts: [Attempt], holders: [List<Id>]) -> Bool {
  every touch, ids in holders {
    (every id in ids { id < attempts.size })
      and every id, attempt in attempts { ids.has(id) == attempt.touches.has(touch) }
  }
}

pub type Ledger {
  pub readonly defined: [Gesture],
  pub readonly touch_count: Size = 0,
  pub readonly now: Ms = 0,
  pub readonly attempts: List<Attempt> = [],
  pub readonly holders: List<List<Id>> = [],  // for each touch, the attempts that took it
  pub readonly log: List<Notice> = [],
  pub readonly skips: Map<Touch, SkipNotice> = Map(),  // in order of landing
  pub readonly cancelled_touches: ProofOnly<List<CancelledTouch>> = proof_only([]),
}
  claim every attempt in @attempts { attempt.gesture < @defined.size }
  claim every attempt in @attempts {
    every touch in attempt.touches { touch < @touch_count }
  }
  claim every notice in @log { notice.attempt < @attempts.size }
  claim every cancel in @cancelled_touches { cancel.touch < @touch_count }
  claim @holders.size == @touch_count and are_holders(@attempts, @holders)

  // The log is in order of time.
  claim every notice in @log { notice.at <= @now }
  claim every later, notice in @log {
    every earlier in 0..later { @log[earlier].at <= notice.at }
  }

  // Nothing that's been logged is ever changed or taken back.
  claim every method { (old @log).is_prefix_of(@log) }

  // Every touch begins one attempt at each gesture.
  claim @attempts.size == @touch_count * @defined.size
  claim every id, attempt in @attempts {
    attempt.touches.size > 0 and id == attempt.touches[0] * @defined.size + attempt.gesture
  }

  // The log and the standings agree. Nothing wins, starts, ends or goes out twice.
  claim every id, attempt in @attempts {
    times(@log, id, :won) == Int(attempt.standing.has_won)
      and times(@log, id, :started) == Int(attempt.standing is :started | :ended)
      and times(@log, id, :ended) == Int(attempt.standing is :ended)
      and times(@log, id, :out) == Int(attempt.standing is :out)
      and (attempt.standing is :out
        or times(@log, id, :matched) == Int(attempt.standing is not :matching))
  }

  // An attempt that has matched has a touch for each `press` of its gesture.
  claim every attempt in @attempts {
    if attempt.standing is not :matching | :out { has_all_touches(@defined, attempt) }
  }

  // Each touch belongs to at most one winner.
  claim every id, one in @attempts {
    every other_id, other in @attempts {
      if id != other_id and one.standing.has_won and other.standing.has_won {
        every touch in one.touches { not other.touches.has(touch) }
      }
    }
  }

  // That goes for a touch that a winner carried on with, too: nothing that pressed with it wins.
  claim every touch, _ in @skips {
    every attempt in @attempts {
      if attempt.standing.has_won { not attempt.touches.has(touch) }
    }
  }

  // Only a gesture that has started carries on, and only within both limits of its `lift for`.
  claim every touch, skipped in @skips {
    touch < @touch_count
      and skipped.skip.touch == touch
      and skipped.attempt < @attempts.size
      and @attempts[skipped.attempt].standing is :started | :ended
      and skipped.skip.is_allowed_by(@defined[@attempts[skipped.attempt].gesture])
  }

  // It does so between its start and its finish or cancellation.
  claim every _, skipped in @skips {
    skipped.at <= @now and every notice in @log {
      if notice.attempt == skipped.attempt {
        (if notice.news is :started { notice.at <= skipped.at })
          and (if notice.news.standing() is :ended { skipped.at <= notice.at })
      }
    }
  }

  // Before a gesture wins, each rival that it yields to has already gone out.
  claim every index, notice in @log {
    every id, rival in @attempts {
      if notice.news is :won and is_told_to_wait(@defined, @attempts[notice.attempt], rival) {
        times(@log[..index], id, :out) == 1
      }
    }
  }

  // No gesture wins with a touch that the system has already cancelled, even at the same instant.
  claim every cancel in @cancelled_touches {
    every index, notice in @log {
      if notice.news is :won and @attempts[notice.attempt].touches.has(cancel.touch) {
        index < cancel.log_size and notice.at <= cancel.at
      }
    }
  }

  // No gesture wins if the end of the trace has put out a rival that it yields to.
  claim every attempt in @attempts {
    if attempt.standing.has_won { not waits_in_vain(@defined, @attempts, @log, attempt) }
  }

  // An attempt is only said to be beaten by a winner that has one of its touches.
  claim every notice in @log {
    if notice.news is :beaten(winner, _) { beats(@attempts, @skips, winner, notice.attempt) }
  }

  // An attempt is only said to be still waiting for a rival that it was told to wait for.
  claim every notice in @log {
    if notice.news is :stranded(rival, _) {
      rival < @attempts.size
        and is_told_to_wait(@defined, @attempts[notice.attempt], @attempts[rival])
    }
  }

  // A win comes after a match.
  claim every index, notice in @log {
    if notice.news is :won { times(@log[..index], notice.attempt, :matched) == 1 }
  }

  // A start comes after a win.
  claim every index, notice in @log {
    if notice.news is :started { times(@log[..index], notice.attempt, :won) == 1 }
  }

  // A finish or a cancellation comes after its start.
  claim every index, notice in @log {
    if notice.news is :finished | :cancelled(_, _) {
      times(@log[..index], notice.attempt, :started) == 1
    }
  }

// The same rules, by the times that a user reads.
pub proof fn times_keep_the_rules(book: Ledger) {
  // A win is no earlier than the time at which each rival that it yields to went out.
  claim every win in book.log {
    every id, rival in book.attempts {
      if win.news is :won and is_told_to_wait(book.defined, book.attempts[win.attempt], rival) {
        has_reached(book.log, id, :out, win.at)
      }
    }
  }

  claim every notice in book.log {
    match notice.news {
      :won => has_reached(book.log, notice.attempt, :matched, notice.at)
      :started => has_reached(book.log, notice.attempt, :won, notice.at)
      :finished | :cancelled(_, _) => has_reached(book.log, notice.attempt, :started, notice.at)
      :matched(_) | :missed(_, _) | :beaten(_, _) | :stranded(_, _) => true
    }
  }
}

pub proof fn awaited_rivals_are_out(book: Ledger, winner: Id) {
  require winner < book.attempts.size and book.attempts[winner].standing.has_won
  claim every rival in book.attempts {
    if is_told_to_wait(book.defined, book.attempts[winner], rival) { rival.standing is :out }
  }

  // Each of them had gone out in the part of the log before the win, so it has in the whole log.
  if book.log.find_where(notice => notice.attempt == winner and notice.news is :won)
      is some(index) {
    prove every id, rival in book.attempts {
      if is_told_to_wait(book.defined, book.attempts[winner], rival) {
        times(book.log[..index], id, :out) == 1 and times(book.log, id, :out) >= 1
      }
    }
  }
}

spec fn has_reached(log: [Notice], id: Int, standing: Standing, deadline: Ms) -> Bool {
  any notice in log {
    notice.attempt == id and notice.news.standing() == standing and notice.at <= deadline
  }
}

pub fn are_rivals(one: Attempt, other: Attempt) -> Bool {
  one.touches.any(touch => other.touches.has(touch))
}

pub fn waits_for(defined: [Gesture], attempt: Attempt, other: Attempt) -> Bool {
  defined[attempt.gesture].yields_to.has(other.gesture) and are_rivals(attempt, other)
}

pub fn Ledger.new(defined: [Gesture]) -> Ledger { Ledger { defined } }

pub fn Ledger.standing(self, id: Id) -> Standing { @attempts[id].standing }
pub fn Ledger.gesture(self, id: Id) -> read Gesture { @defined[@attempts[id].gesture] }
pub fn Ledger.first_touch(self, id: Id) -> Touch { @attempts[id].touches[0] }

// The winner that carried on with this touch, if any did.
pub fn Ledger.carrier(self, touch: Touch) -> Id? { @skips.get(touch)?.attempt }

// Gives the next touch to the attempts that were expecting one, and begins an attempt at each
// gesture with it.
pub fn Ledger.land(edit self, takers: [Id]) {
  proved require every id in takers { id < @attempts.size and @standing(id) is :matching }
  proved require every later, id in takers {
    every earlier in 0..later { takers[earlier] != id }
  }

  claim @touch_count == old @touch_count + 1
  claim @attempts.size == old @attempts.size + @defined.size
  claim every id, attempt in @attempts {
    if id < old @attempts.size {
      is_extended((old @attempts)[id], attempt, old @touch_count, takes: takers.has(id))
    } else {
      attempt.gesture == id - old @attempts.size
        and attempt.touches == [old @touch_count]
        and attempt.standing is :matching
    }
  }

  touch = @touch_count
  @touch_count += 1
  for index, id in takers {
    invariant every each, attempt in @attempts {
      is_extended((old @attempts)[each], attempt, touch, takes: takers[..index].has(each))
    }

    @attempts[id].touches.push(touch)
  }

  first_new = @attempts.size
  newcomers = List.filled_by(@defined.size, gesture => Id(first_new + gesture))
  @attempts.append(List.filled_by(@defined.size, gesture => Attempt { gesture, touches: [touch] }))
  prove every id in first_new..@attempts.size { newcomers[id - first_new] == id }
  prove every id, attempt in @attempts {
    (takers + newcomers).has(id) == attempt.touches.has(touch)
  }

  prove are_holders(@attempts, @holders)

  @holders.push(takers + newcomers)
}

// The attempt is as it was, except that it may take this touch.
pub spec fn is_extended(before: Attempt, after: Attempt, touch: Touch, takes: Bool) -> Bool {
  after.gesture == before.gesture
    and after.standing == before.standing
    and after.touches == if takes { before.touches + [touch] } else { before.touches }
}

// The touch has landed, and belongs to no winner.
pub spec fn Ledger.is_free(self, touch: Touch) -> Bool {
  touch < @touch_count and not @skips.has(touch) and every attempt in @attempts {
    if attempt.standing.has_won { not attempt.touches.has(touch) }
  }
}

// A winner has carried on with one of its touches.
pub spec fn Ledger.is_overtaken(self, attempt: Attempt) -> Bool {
  any touch in attempt.touches { @skips.has(touch) }
}

// Gives a touch that has just landed to a winner whose finger had skipped.
pub fn Ledger.carry_on(edit self, id: Id, skip: Skip) {
  proved require id < @attempts.size and @standing(id) is :started
  proved require skip.is_allowed_by(@gesture(id)) and @is_free(skip.touch)
  claim every touch: Touch {
    @carrier(touch) == if touch == skip.touch { id } else { (old self).carrier(touch) }
  }

  @skips[skip.touch] = SkipNotice { at: @now, attempt: id, skip }
}

// Notes that the system has cancelled a touch.
pub fn Ledger.cancel_touch(edit self, touch: Touch) {
  require touch < @touch_count
  claim @cancelled_touches
    == old @cancelled_touches + [CancelledTouch { touch, at: @now, log_size: @log.size }]

  @cancelled_touches =
    proof_only(@cancelled_touches + [CancelledTouch { touch, at: @now, log_size: @log.size }])
}

pub spec fn Ledger.holds_cancelled_touch(self, attempt: Attempt) -> Bool {
  any cancel in @cancelled_touches { attempt.touches.has(cancel.touch) }
}

pub spec fn Ledger.may_win(self, id: Id) -> Bool {
  not @holds_cancelled_touch(@attempts[id])
    and not @is_overtaken(@attempts[id])
    and not waits_in_vain(@defined, @attempts, @log, @attempts[id])
    and every other in @attempts {
      (if are_rivals(@attempts[id], other) { not other.standing.has_won })
        and (if waits_for(@defined, @attempts[id], other) { other.standing is :out })
    }
}

// A gesture that has matched is left waiting only for a rival that's still possible.
pub spec fn nobody_waits_needlessly(book: Ledger) -> Bool {
  every id, attempt in book.attempts {
    if attempt.standing is :matched { is_held_up(book, id) }
  }
}

pub spec fn is_held_up(book: Ledger, id: Int) -> Bool {
  any other in book.attempts {
    other.standing.is_possible and is_told_to_wait(book.defined, book.attempts[id], other)
  }
}

// It looks only at those who share a touch, since thousands of attempts may be waiting at once.
pub fn Ledger.must_wait(self, id: Id) -> Bool {
  proved require id < @attempts.size
  claim result == is_held_up(self, id)

  attempt = @attempts[id]
  attempt.touches.any(touch => {
    @holders[touch].any(other => {
      @standing(other).is_possible and waits_for(@defined, attempt, @attempts[other])
    })
  })
}

pub fn Ledger.holders_of(self, touches: [Touch]) -> List<Id> {
  proved require every touch in touches { touch < @touch_count }
  claim every id in result { id < @attempts.size }
  claim every id, attempt in @attempts {
    result.has(id) == any touch in touches { attempt.touches.has(touch) }
  }

  var found = Set<Id>()
  for done, touch in touches {
    invariant every id in found { id < @attempts.size }
    invariant every id, attempt in @attempts {
      found.has(id) == any earlier in touches[..done] { attempt.touches.has(earlier) }
    }

    found.extend(@holders[touch])
  }

  found.keys()
}

// It's still possible, and can't win before this rival has gone out.
pub spec fn Ledger.depends_on(self, id: Int, rival: Int) -> Bool {
  @attempts.get(id) is some(attempt)
    and @attempts.get(rival) is some(other)
    and attempt.standing.is_possible
    and is_told_to_wait(@defined, attempt, other)
}

fn Ledger.dependents(self, rival: Id) -> List<Id> {
  proved require rival < @attempts.size
  claim every id in result { id < @attempts.size }
  claim every id in 0..@attempts.size { result.has(id) == @depends_on(id, rival) }

  other = @attempts[rival]
  @holders_of(other.touches)
    .filter(id => @standing(id).is_possible and waits_for(@defined, @attempts[id], other))
}

// Finds the attempts that wait for any of these, directly or along a chain of yields. With each, it
// gives the first rival that it yields to, among these and those that it found.
pub fn Ledger.stranded_by(self, leaving: [Id]) -> Map<Id, Id> {
  proved require every id in leaving { id < @attempts.size }
  claim every id, rival in result {
    @depends_on(id, rival) and (leaving.has(rival) or result.has(rival))
  }

  claim every rival in 0..@attempts.size {
    if leaving.has(rival) or result.has(rival) { has_dependents(self, result, rival) }
  }

  var found = Map<Id, Id>(), pending = copy leaving
  while pending.pop() is some(rival) {
    invariant every id in pending { id < @attempts.size and (leaving.has(id) or found.has(id)) }
    invariant every id, first in found {
      @depends_on(id, first) and (leaving.has(first) or found.has(first))
    }

    invariant every other in 0..@attempts.size {
      if leaving.has(other) or found.has(other) {
        pending.has(other) or has_dependents(self, found, other)
      }
    }

    dependents = @dependents(rival)
    for done, id in dependents {
      invariant every each in dependents[..done] {
        found.get(each) is some(first) and first <= rival
      }

      invariant every other in 0..@attempts.size {
        if other != rival and (leaving.has(other) or found.has(other)) {
          pending.has(other) or has_dependents(self, found, other)
        }
      }

      invariant every each, first in found {
        @depends_on(each, first) and (leaving.has(first) or found.has(first))
      }

      invariant leaving.has(rival) or found.has(rival)

      if not found.has(id) { pending.push(id) }
      found[id] = min(found.get(id) else rival, rival)
    }
  }

  found
}

// Each attempt that depends on this rival was found, and is given this rival or an earlier one.
pub spec fn has_dependents(book: Ledger, found: Map<Id, Id>, rival: Int) -> Bool {
  every id in 0..book.attempts.size {
    if book.depends_on(id, rival) { found.get(id) is some(first) and first <= rival }
  }
}

// If each attempt that's left were held up by another, their gestures would yield in a circle.
pub proof fn nobody_waits_forever(book: Ledger) {
  require has_no_circle(book.defined) and nobody_waits_needlessly(book)
  require every attempt in book.attempts { attempt.standing is not :matching }
  claim every attempt in book.attempts { attempt.standing is not :matched }

  waiting = book.attempts.filter(each => each.standing is :matched).map(each => each.gesture)
  prove every attempt in book.attempts {
    if attempt.standing is :matched { waiting.has(attempt.gesture) }
  }

  prove every member in waiting {
    any attempt in book.attempts { attempt.standing is :matched and attempt.gesture == member }
  }

  prove not is_circle(book.defined, waiting)
}

// Each attempt has gone out, or has won and has nothing more to announce.
pub spec fn Ledger.is_decided(self) -> Bool {
  every attempt in @attempts { attempt.standing is :out | :won | :ended }
}

// Time never goes backward, and never passes while a gesture could have been declared the winner.
pub fn Ledger.move_clock(edit self, to: Ms) {
  proved require to >= @now and nobody_waits_needlessly(self)

  @now = to
}

pub fn Ledger.record(edit self, id: Id, news: News) {
  proved require id < @attempts.size and may_follow(@standing(id), news.standing())
  proved require if news is :matched(_) { has_all_touches(@defined, @attempts[id]) }
  proved require if news is :won { @may_win(id) }
  proved require if news is :beaten(winner, _) { beats(@attempts, @skips, winner, id) }
  proved require if news is :stranded(rival, _) { @depends_on(id, rival) }
  claim @attempts.size == old @attempts.size
  claim every each, attempt in @attempts {
    attempt.gesture == (old @attempts)[each].gesture
      and attempt.touches == (old @attempts)[each].touches
      and attempt.standing
        == if each == id { news.standing() } else { (old @attempts)[each].standing }
  }

  claim every each in 0..@attempts.size {
    was_cut_off(@log, each) == (was_cut_off(old @log, each) or (each == id and news.is_cut_off()))
  }

  // No winner yields to an attempt that's only now going out.
  prove every winner, attempt in @attempts {
    if attempt.standing.has_won and @standing(id).is_possible {
      not is_told_to_wait(@defined, attempt, @attempts[id])
    }
  } by {
    if attempt.standing.has_won { awaited_rivals_are_out(self, winner) }
  }

  @attempts[id].standing = news.standing()
  @log.push(Notice { at: @now, attempt: id, news })
}
