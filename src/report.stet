// Says, for each touch of a trace, who won it, when that became certain, and why the others lost.
import unicode
import ./ledger { Id, Ledger, Notice, waits_for }
import ./traces { Landing, Touch }
import ./units { ms }
import ./wording { attempt_name, touch_name }

pub fn verdicts(book: Ledger, landings: [Landing]) -> Text {
  index = Index(book)
  var text = ""
  for touch, landing in landings {
    text.add("{touch_name(touch)}: finger {landing.finger}, down at {ms(landing.at)}\n")
    text.add(index.winner_lines(touch))
    text.add(index.loser_lines(touch))
  }

  text
}

type Index {
  book: read Ledger,
  holders: List<List<Id>>,      // for each touch, the attempts that held it
  histories: List<List<Size>>,  // for each attempt, where its notices are in the log
}

fn Index.new(book: Ledger) -> Index {
  var holders = List.filled(book.touch_count, List<Id>())
  for id, attempt in book.attempts {
    for touch in attempt.touches { holders[touch].push(id) }
  }

  var histories = List.filled(book.attempts.size, List<Size>())
  for position, notice in book.log { histories[notice.attempt].push(position) }

  Index { book, holders, histories }
}

fn Index.last_position(self, id: Id) -> Size {
  @histories[id].last() else panic("a contest decides every attempt")
}

fn Index.last_notice(self, id: Id) -> Notice { @book.log[@last_position(id)] }

fn Index.reason(self, notice: Notice) -> Text {
  wording.reason(@book, notice.attempt, notice.news) else panic("this news has a measurement")
}

fn Index.winner_lines(self, touch: Touch) -> Text {
  winner = @holders[touch].first_where(id => @book.standing(id).has_won) else return "  no winner\n"
  name = attempt_name(@book, winner, seen_from: touch)
  if @book.first_touch(winner) != touch { return "  winner: {name}\n" }

  var headline = "", details = ""
  for position in @histories[winner] {
    notice = @book.log[position]
    at = ms(notice.at)
    match notice.news {
      :won => headline = "  winner: {name}, certain at {at}\n"
      :matched(_) => {
        details.add("    matched at {at}: {@reason(notice)}\n{@wait_lines(winner, position)}")
      }
      :started => details.add("    started at {at}\n")
      :finished => details.add("    finished at {at}\n")
      :cancelled(_, _) => details.add("    cancelled at {at}: {@reason(notice)}\n")
      :missed(_, _) | :beaten(_, _) => panic("a winner never goes out")
    }
  }

  headline + details
}

// Names the rivals that held a winner up, after it had matched at this position in the log.
fn Index.wait_lines(self, winner: Id, matched: Size) -> Text {
  attempt = @book.attempts[winner]
  var text = ""
  for rival in Set.of(attempt.touches.flat_map(touch => @holders[touch])) {
    if not waits_for(@book.defined, attempt, @book.attempts[rival]) { continue }
    until = @last_notice(rival).at
    if until <= @book.log[matched].at { continue }
    name = attempt_name(@book, rival, seen_from: @book.first_touch(winner))
    text.add("    waited until {ms(until)} for {name}\n")
  }

  text
}

// An attempt is listed only under its first touch, and in the order that they went out.
fn Index.loser_lines(self, touch: Touch) -> Text {
  losers =
    @holders[touch].filter(id => @book.first_touch(id) == touch and @book.standing(id) is :out)
  if losers.is_empty() { return "" }
  rows = losers.sorted_by(id => @last_position(id)).map(id => @loser_row(id))
  "  out:\n" + unicode.format_table(rows, [:left, :right])
}

fn Index.loser_row(self, id: Id) -> List<Text> {
  notice = @last_notice(id)
  ["    {@book.gesture(id).name}", ms(notice.at), @reason(notice)]
}
