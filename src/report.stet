// Says, for each touch of a trace, who won it, when that became certain, and why the others lost.
import unicode
import ./ledger { Ledger, Notice }
import ./marks { Mark }
import ./outcomes { Announced, Index, Win, Winner }
import ./traces { Landing, Touch }
import ./units { ms }
import ./wording { attempt_name, touch_name }

pub fn verdicts(book: Ledger, landings: [Landing]) -> Text {
  proved require book.is_decided() and landings.size == book.touch_count

  index = Index(book)
  var text = ""
  for touch, landing in landings {
    outcome = index.outcome(touch)
    text.add("{touch_name(touch)}: finger {landing.finger}, down at {ms(landing.at)}\n")
    text.add(winner_lines(book, touch, outcome.winner))
    text.add(loser_lines(book, outcome.losses))
  }

  text
}

// The last line of a labelled trace's report.
pub fn mark_line(mark: Mark) -> Text {
  verdict = if mark.is_right { "right" } else { "read as {mark.read_as}" }
  "meant {mark.meant}: {verdict}\n"
}

fn reason(book: Ledger, notice: Notice) -> Text {
  wording.reason(book, notice.attempt, notice.news) else panic("this news has a measurement")
}

fn winner_lines(book: Ledger, touch: Touch, winner: Winner) -> Text {
  match winner {
    :nobody => "  no winner\n"
    :earlier(id) => "  winner: {attempt_name(book, id, seen_from: touch)}\n"
    :here(win) => win_lines(book, touch, win)
  }
}

fn win_lines(book: Ledger, touch: Touch, win: Win) -> Text {
  var text = "  winner: {book.gesture(win.won.attempt).name}, certain at {ms(win.won.at)}\n"
  text.add("    matched at {ms(win.matched.at)}: {reason(book, win.matched)}\n")
  for loss in win.waits {
    rival = attempt_name(book, loss.attempt, seen_from: touch)
    text.add("    waited until {ms(loss.at)} for {rival}\n")
  }

  Announced { start, skips, end } = win.announced else return text
  text.add("    started at {ms(start.at)}\n")
  for skipped in skips {
    text.add("    carried on at {ms(skipped.at)}: {wording.skip_text(skipped.skip)}\n")
  }

  if end.news is :finished { return text + "    finished at {ms(end.at)}\n" }
  text + "    cancelled at {ms(end.at)}: {reason(book, end)}\n"
}

fn loser_lines(book: Ledger, losses: [Notice]) -> Text {
  if losses.is_empty() { return "" }
  "  out:\n" + unicode.format_table(losses.map(loss => loser_row(book, loss)), [:left, :right])
}

fn loser_row(book: Ledger, loss: Notice) -> List<Text> {
  ["    {book.gesture(loss.attempt).name}", ms(loss.at), reason(book, loss)]
}
