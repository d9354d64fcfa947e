// Picks out of a finished contest what the report says about each touch. The claims here carry the
// ledger's rules over to what's shown, which leaves the report only the wording.
import ./ledger { Id, Ledger, Notice, SkipNotice, Standing, is_told_to_wait, times, waits_for }
import ./traces { Touch }

pub data Outcome { winner: Winner, losses: List<Notice> }

// A win is told in full under its first touch, and its later touches point back to that.
pub type Winner = nobody | earlier(Id) | here(Win)

pub data Win {
  matched: Notice,
  waits: List<Notice>,  // the losses that it had to wait for
  won: Notice,
  announced: Announced?,
}

pub data Announced { start: Notice, skips: List<SkipNotice>, end: Notice }

pub type Index {
  pub readonly book: read Ledger,
  histories: List<List<Size>>,       // for each attempt, where its notices are in the log
  losses: List<List<Size>>,          // for each touch, where the attempts that it began went out
  skips: Map<Id, List<SkipNotice>>,  // for each winner that carried on, its skips
}
  claim @book.is_decided()
  claim are_histories(@book, @histories)
  claim are_losses(@book, @losses)
  claim every id in 0..@book.attempts.size { (@skips.get(id) else []) == skips_of(@book, id) }

pub fn Index.new(book: Ledger) -> Index {
  proved require book.is_decided()
  claim result.book == book

  skips = book.skips.values().group_by(skipped => skipped.attempt)
  Index { book, histories: histories_in(book), losses: losses_in(book), skips }
}

pub fn Index.outcome(self, touch: Touch) -> Outcome {
  proved require touch < @book.touch_count

  // The winner that's named is the one and only attempt that won or carried on with this touch.
  claim every id, attempt in @book.attempts {
    result.winner.names(id)
      == (attempt.standing.has_won and (attempt.touches.has(touch) or @book.carrier(touch) == id))
  }

  claim match result.winner {
    :nobody => true
    :earlier(id) => id < @book.attempts.size and @book.attempts[id].touches[0] != touch
    :here(win) => win.is_true_to(@book) and @book.attempts[win.won.attempt].touches[0] == touch
  }

  // Each attempt that began with this touch and lost is listed once, in the order they went out.
  claim result.losses == @book.log.filter(notice => is_loss_from(@book, notice, touch))

  Outcome { winner: @winner(touch), losses: @losses[touch].map(position => @book.log[position]) }
}

pub spec fn Winner.names(self, id: Int) -> Bool {
  match self {
    :nobody => false
    :earlier(winner) => winner == id
    :here(win) => win.won.attempt == id
  }
}

pub spec fn Win.is_true_to(self, book: Ledger) -> Bool {
  id = @won.attempt
  is_logged(book, @won, id, :won)
    and is_logged(book, @matched, id, :matched)
    and @matched.at <= @won.at
    and @waited_rightly(book)
    and @announced_rightly(book)
}

// It's certain no earlier than the loss of any rival that it yields to, and it's said to have
// waited for just those that came after its match.
spec fn Win.waited_rightly(self, book: Ledger) -> Bool {
  are_waits(book, @matched, @waits) and every loss in book.log {
    if is_awaited(book, @won.attempt, loss) { loss.at <= @won.at }
  }
}

spec fn are_waits(book: Ledger, matched: Notice, waits: [Notice]) -> Bool {
  (every loss in waits { book.log.has(loss) }) and every loss in book.log {
    waits.has(loss) == (is_awaited(book, matched.attempt, loss) and loss.at > matched.at)
  }
}

spec fn is_awaited(book: Ledger, winner: Int, loss: Notice) -> Bool {
  loss.news.standing() is :out
    and book.attempts.get(winner) is some(attempt)
    and book.attempts.get(loss.attempt) is some(rival)
    and is_told_to_wait(book.defined, attempt, rival)
}

// If it started, then that's shown with each time that it carried on, and its one finish or
// cancellation.
spec fn Win.announced_rightly(self, book: Ledger) -> Bool {
  id = @won.attempt
  Announced { start, skips, end } = @announced else return times(book.log, id, :started) == 0
  is_logged(book, start, id, :started)
    and is_logged(book, end, id, :ended)
    and @won.at <= start.at <= end.at
    and skips == skips_of(book, id)
    and every skipped in skips { start.at <= skipped.at <= end.at }
}

spec fn skips_of(book: Ledger, id: Int) -> [SkipNotice] {
  book.skips.values().filter(skipped => skipped.attempt == id)
}

spec fn is_logged(book: Ledger, notice: Notice, id: Int, standing: Standing) -> Bool {
  book.log.has(notice) and notice.attempt == id and notice.news.standing() == standing
}

pub spec fn is_loss_from(book: Ledger, notice: Notice, touch: Int) -> Bool {
  notice.news.standing() is :out
    and book.attempts.get(notice.attempt) is some(attempt)
    and attempt.touches[0] == touch
}

fn Index.winner(self, touch: Touch) -> Winner {
  if @book.carrier(touch) is some(carrier) { return :earlier(carrier) }
  id = @book.holders[touch].first_where(holder => @book.standing(holder).has_won)
    else return :nobody
  if @book.first_touch(id) == touch { :here(@win(id)) } else { :earlier(id) }
}

fn Index.win(self, id: Id) -> Win {
  proved require id < @book.attempts.size and @book.attempts[id].standing.has_won
  claim result.won.attempt == id and result.is_true_to(@book)

  proof ledger.times_keep_the_rules(@book)
  matched = @notice(id, :matched)
  announced = if @book.standing(id) is :won { none } else { @announced(id) }

  Win { matched, waits: @waits(matched), won: @notice(id, :won), announced }
}

fn Index.announced(self, id: Id) -> Announced {
  proved require id < @book.attempts.size and @book.attempts[id].standing is :ended
  claim is_logged(@book, result.start, id, :started) and is_logged(@book, result.end, id, :ended)
  claim result.skips == skips_of(@book, id)
  claim every skipped in result.skips { result.start.at <= skipped.at <= result.end.at }

  skips = @skips.get(id) else []
  Announced { start: @notice(id, :started), skips, end: @notice(id, :ended) }
}

fn Index.waits(self, matched: Notice) -> List<Notice> {
  proved require matched.attempt < @book.attempts.size
    and @book.attempts[matched.attempt].standing.has_won
  claim are_waits(@book, matched, result)

  @awaited_rivals(matched.attempt)
    .map(rival => @notice(rival, :out))
    .filter(loss => loss.at > matched.at)
}

fn Index.awaited_rivals(self, winner: Id) -> List<Id> {
  proved require winner < @book.attempts.size and @book.attempts[winner].standing.has_won
  claim every id in result {
    id < @book.attempts.size and @book.attempts[id].standing is :out
  }

  claim every id, rival in @book.attempts {
    result.has(id) == is_told_to_wait(@book.defined, @book.attempts[winner], rival)
  }

  proof ledger.awaited_rivals_are_out(@book, winner)
  attempt = @book.attempts[winner]
  @book.holders_of(attempt.touches)
    .filter(id => waits_for(@book.defined, attempt, @book.attempts[id]))
}

// Returns the one notice that brought an attempt to a standing.
fn Index.notice(self, id: Id, standing: Standing) -> Notice {
  proved require id < @book.attempts.size and times(@book.log, id, standing) == 1
  claim never panics
  claim is_logged(@book, result, id, standing)
  claim every other in @book.log {
    if other.attempt == id and other.news.standing() == standing { other == result }
  }

  position = @histories[id].first_where(each => @book.log[each].news.standing() == standing)
    else panic("the log has this notice")
  @book.log[position]
}

spec fn are_histories(book: Ledger, histories: [List<Size>]) -> Bool {
  histories.size == book.attempts.size
    and (every position, notice in book.log { histories[notice.attempt].has(position) })
    and every id, positions in histories {
      every position in positions {
        position < book.log.size and book.log[position].attempt == id
      }
    }
}

fn histories_in(book: Ledger) -> List<List<Size>> {
  claim are_histories(book, result)

  var histories = List.filled(book.attempts.size, List<Size>())
  for position, notice in book.log { histories[notice.attempt].push(position) }
  histories
}

spec fn are_losses(book: Ledger, losses: [List<Size>]) -> Bool {
  losses.size == book.touch_count
    and every touch, positions in losses { lists_losses(book, book.log, touch, positions) }
}

spec fn lists_losses(book: Ledger, part: [Notice], touch: Int, positions: [Size]) -> Bool {
  (every position in positions { position < book.log.size })
    and positions.map(position => book.log[position])
      == part.filter(notice => is_loss_from(book, notice, touch))
}

fn losses_in(book: Ledger) -> List<List<Size>> {
  claim are_losses(book, result)

  var losses = List.filled(book.touch_count, List<Size>())
  for position, notice in book.log {
    invariant every touch, positions in losses {
      lists_losses(book, book.log[..position], touch, positions)
    }

    if notice.news.standing() is :out { losses[book.first_touch(notice.attempt)].push(position) }
  }

  losses
}
