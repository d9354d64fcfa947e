// Counts how many traces were read as they were meant, and what the others were read as.
import ./contest
import ./gestures { Gesture, has_no_circle }
import ./marks { Mark }
import ./traces { Trace }

// Marks each trace that has a label. The others can't change a score, so they aren't played.
pub fn mark_all(defined: [Gesture], recordings: [Trace]) -> List<Mark> {
  proved require has_no_circle(defined) and every gesture in defined { gesture.is_playable() }
  proved require every recording in recordings { recording.is_sound() }
  claim result.size == recordings.count(recording => recording.meant is not none)

  var found = List<Mark>()
  for recording in recordings {
    if recording.meant is none { continue }
    book = contest.run(defined, recording.events)
    found.push(marks.mark(recording, book) else panic("it has a label"))
  }

  found
}

pub fn right_in(marked: [Mark]) -> Int { marked.count(mark => mark.is_right) }

// The traces that have the same label.
data Meaning { meant: Text, total: Int, right: Int, misreadings: List<Misreading> }

data Misreading { read_as: Text, count: Int, first: Text }

// They're in order of first appearance.
fn meanings_in(marked: [Mark]) -> List<Meaning> {
  marked.group_by(mark => mark.meant).map((meant, group) => {
    Meaning { meant, total: group.size, right: right_in(group), misreadings: misreadings_in(group) }
  })
}

// The commonest is first. The sort is stable, so ties are in order of first appearance.
fn misreadings_in(marked: [Mark]) -> List<Misreading> {
  marked
    .filter(mark => not mark.is_right)
    .group_by(mark => mark.read_as)
    .map((read_as, group) => Misreading { read_as, count: group.size, first: group[0].trace })
    .sorted_by(misreading => -misreading.count)
}

pub fn tally(marked: [Mark], trace_count: Size) -> Text {
  var text = "{right_in(marked)} of {marked.size} right, {trace_count - marked.size} unlabelled\n"
  for meaning in meanings_in(marked) {
    text.add("{meaning.meant}: {meaning.right} of {meaning.total} right\n")
    for wrong in meaning.misreadings {
      text.add("  {wrong.count} read as {wrong.read_as}, first: {wrong.first}\n")
    }
  }

  text
}
