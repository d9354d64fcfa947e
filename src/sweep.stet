// Scores the same traces with other values for the `let` lines, and picks the best.
import ./language
import ./marks { Mark }
import ./measures { Measures }
import ./score { right_in }
import ./traces { Trace }

// How one combination did, beside the file as it's written.
data Comparison { right: Int, fixed: Int, broken: Int }

fn compare(written: [Mark], tried: [Mark]) -> Comparison {
  require written.size == tried.size

  // What's fixed and what's broken account for the whole change in the score.
  claim result.right == tried.count(mark => mark.is_right)
  claim result.right == written.count(mark => mark.is_right) + result.fixed - result.broken
  claim result.broken == range_list(0, tried.size)
    .count(index => written[index].is_right and not tried[index].is_right)

  var fixed = 0, broken = 0
  for index, mark in tried {
    if mark.is_right and not written[index].is_right { fixed += 1 }
    if written[index].is_right and not mark.is_right { broken += 1 }
  }

  Comparison { right: right_in(tried), fixed, broken }
}

// A tie goes to the one that came first.
fn Comparison.beats(self, earlier: Comparison) -> Bool {
  @right > earlier.right or (@right == earlier.right and @broken < earlier.broken)
}

// Only the best one's marks are kept, since there may be a thousand lists of them.
data Best { title: Text, comparison: Comparison, marked: List<Mark> }

// The file is read again with the tried values in its `let` lines, so a score can't differ from the
// one that comes of writing them there.
fn marks_with(definitions: [u8], tried: Measures, recordings: [Trace]) -> List<Mark> {
  proved require every recording in recordings { recording.is_sound() }

  parsed = language.parse(definitions, tried) catch _ {
    panic("a tried value fits wherever the written one does")
  }

  score.mark_all(parsed.gestures, recordings)
}

// `definitions` is a file of gestures that has no mistakes.
pub fn run(definitions: [u8], combinations: [Measures], recordings: [Trace]) -> Text {
  proved require every recording in recordings { recording.is_sound() }

  written = marks_with(definitions, Map(), recordings)
  var text = "as written: {right_in(written)} right\n"
  var best = Best { title: "as written", comparison: compare(written, written), marked: written }
  for tried in combinations {
    title = tried.map((name, measure) => "{name}={measure}").join(" ")
    marked = marks_with(definitions, tried, recordings)
    comparison = compare(written, marked)
    Comparison { right, fixed, broken } = comparison
    text.add("{title}: {right} right, {fixed} fixed, {broken} broken\n")
    if comparison.beats(best.comparison) { best = Best { title, comparison, marked } }
  }

  "{text}best: {best.title}\n{score.tally(best.marked, recordings.size)}"
}
