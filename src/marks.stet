// Sets what a trace was read as beside what was meant. Reports and tallies both use these marks.
import ./ledger { Id, Ledger }
import ./traces { Trace, nothing }

// `is_right` isn't worked out from the two texts, since a gesture may be named `(cancelled)`.
pub data Mark { trace: Text, meant: Text, read_as: Text, is_right: Bool }

// Returns none if the trace has no label. `book` is the record of its contest.
pub fn mark(recording: Trace, book: Ledger) -> Mark? {
  claim (result is none) == (recording.meant is none)
  claim if result is some(marked) { marked.trace == recording.name }

  // It's right if just the gestures that were meant won, in that order, and none was cancelled.
  claim if result is some(marked) and recording.meant is some(meant) {
    marked.is_right
      == (meant == book.attempts
          .filter(attempt => attempt.standing.has_won)
          .map(attempt => book.defined[attempt.gesture].name)
        and every notice in book.log { notice.news is not :cancelled(_, _) })
  }

  meant = try recording.meant
  cancelled = cancelled_in(book)

  // The attempts are in order of first touch.
  var names = List<Text>(), shown = List<Text>()
  for id, attempt in book.attempts {
    if not attempt.standing.has_won { continue }
    name = book.gesture(id).name
    names.push(name)
    shown.push(if cancelled.has(id) { "{name} (cancelled)" } else { name })
  }

  Mark {
    trace: recording.name,
    meant: listed(meant),
    read_as: listed(shown),
    is_right: names == meant and cancelled.is_empty(),
  }
}

fn cancelled_in(book: Ledger) -> Set<Id> {
  Set.of(book.log.filter(notice => notice.news is :cancelled(_, _)).map(notice => notice.attempt))
}

fn listed(names: [Text]) -> Text {
  if names.is_empty() { nothing } else { names.join(" ") }
}
