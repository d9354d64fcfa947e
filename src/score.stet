// Counts how many traces were read as they were meant, and what the others were read as.
import ./contest
import ./gestures { Gesture, are_playable }
import ./marks { Mark }
import ./traces { Trace }

// Marks each trace that has a label. The others can't change a score, so they aren't played.
pub fn mark_all(defined: [Gesture], recordings: [Trace]) -> List<Mark> {
  proved require are_playable(defined)
  proved require every recording in recordings { recording.is_sound() }

  // Each labelled trace has one mark, in order.
  claim result.map(mark => mark.trace)
    == recordings.filter(recording => recording.meant is not none).map(recording => recording.name)

  var found = List<Mark>()
  for recording in recordings {
    if recording.meant is none { continue }
    book = contest.run(defined, recording.events)
    found.push(marks.mark(recording, book) else panic("it has a label"))
  }

  found
}

pub fn right_in(marked: [Mark]) -> Int { marked.count(mark => mark.is_right) }

// The traces that have the same label.
data Meaning { meant: Text, total: Int, right: Int, misreadings: List<Misreading> }

data Misreading { read_as: Text, count: Int, first: Text }

// `group` is all the marks that have its label.
spec fn Meaning.is_true_to(self, group: [Mark]) -> Bool {
  @total == group.size
    and @right == group.count(mark => mark.is_right)
    and are_misreadings(@misreadings, group.filter(mark => not mark.is_right))
}

spec fn are_misreadings(listed: [Misreading], wrong: [Mark]) -> Bool {
  listed.sum(misreading => misreading.count) == wrong.size
    and (every mark in wrong {
      any misreading in listed { misreading.read_as == mark.read_as }
    })
    and every misreading in listed {
      misreading.count == wrong.count(mark => mark.read_as == misreading.read_as)
    }
}

// They're in order of first appearance.
fn meanings_in(marked: [Mark]) -> List<Meaning> {
  // Every mark is counted once.
  claim result.sum(meaning => meaning.total) == marked.size
  claim every mark in marked {
    any meaning in result { meaning.meant == mark.meant }
  }

  claim every meaning in result {
    meaning.is_true_to(marked.filter(mark => mark.meant == meaning.meant))
  }

  groups = marked.group_by(mark => mark.meant)
  proof sum_by_groups(marked, mark => mark.meant, groups, _ => 1)
  groups.map((meant, group) => {
    Meaning { meant, total: group.size, right: right_in(group), misreadings: misreadings_in(group) }
  })
}

// The commonest is first. The sort is stable, so ties are in order of first appearance.
fn misreadings_in(marked: [Mark]) -> List<Misreading> {
  claim are_misreadings(result, marked.filter(mark => not mark.is_right))

  wrong = marked.filter(mark => not mark.is_right)
  groups = wrong.group_by(mark => mark.read_as)
  proof sum_by_groups(wrong, mark => mark.read_as, groups, _ => 1)
  found =
    groups.map((read_as, group) => Misreading { read_as, count: group.size, first: group[0].trace })
  prove wrong.sum(_ => 1) == wrong.size
  prove groups.entry_list().sum(entry => entry.value.size) == wrong.size by {
    sum_same(groups.entry_list(), entry => entry.value.size, entry => entry.value.sum(_ => 1))
  }

  prove found.sum(misreading => misreading.count)
    == groups.entry_list().sum(entry => entry.value.size)
  prove are_misreadings(found, wrong)
  spec unsorted = found
  sorted = found.sorted_by(misreading => -misreading.count)
  proof permutation_sum(unsorted, sorted, misreading => misreading.count)
  prove every misreading in sorted { unsorted.has(misreading) }
  sorted
}

pub fn tally(marked: [Mark], trace_count: Size) -> Text {
  var text = "{right_in(marked)} of {marked.size} right, {trace_count - marked.size} unlabelled\n"
  for meaning in meanings_in(marked) {
    text.add("{meaning.meant}: {meaning.right} of {meaning.total} right\n")
    for wrong in meaning.misreadings {
      text.add("  {wrong.count} read as {wrong.read_as}, first: {wrong.first}\n")
    }
  }

  text
}
