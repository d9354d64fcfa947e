// Writes the model's gestures and points as files, and sets what the program makes of those beside
// what the model does.
import ./contest
import ./language
import ./ledger { Ledger, Notice, SkipNotice }
import ./marks
import ./model { Gesture, News, Place, Step, Tick }
import ./report
import ./traces
import ./wording

fn step_text(step: Step) -> Text {
  var text = match step.kind {
    :press | :lift => "{step.kind.name}"
    :wait => "wait {step.goal}ms"
    :move | :pinch | :spread => "{step.kind.name} {step.goal}px"
  }

  if step.way is some(way) { text.add(" {way.name}") }
  if step.veer is some(limit) { text.add(" veer {limit}deg") }
  if step.near is some(limit) { text.add(" near {limit}px") }
  if step.within is some(limit) { text.add(" within {limit}ms") }
  if step.drift is some(limit) { text.add(" drift {limit}px") }
  if step.skip_limits is some(limits) { text.add(" for {limits.time}ms near {limits.near}px") }
  text
}

pub fn gestures_text(defined: [Gesture]) -> Text {
  var text = ""
  for number, gesture in defined {
    text.add("gesture g{number}\npress\n")
    for position, step in gesture.steps {
      if gesture.start == position { text.add("start\n") }
      text.add("{step_text(step)}\n")
    }

    if gesture.start == gesture.steps.size { text.add("start\n") }
    for other in gesture.yields_to { text.add("yield to g{other}\n") }
    if gesture.resting is some(limit) { text.add("allow resting {limit}px\n") }
    text.add("\n".repeat((number + 1) * model.lines_per_gesture - text.count("\n")))
  }

  text
}

// A finger that stays still while another moves has no line. One that lifts right after a move has
// that move written on its `up` line.
pub fn trace_text(points: [Tick]) -> Text {
  var lines = List<Text>()
  for index, point in points {
    time = point.time
    match point.cause {
      :down(touch) => lines.push("{time} down {touch} {place_text(point.glass[touch])}")
      :moves => for touch, place in point.glass {
        before = points[index - 1].glass
        if place == before[touch] and point.glass != before { continue }
        lines.push("{time} move {touch} {place_text(place)}")
      }
      :up(touch) if points[index - 1].cause == :moves and points[index - 1].time == time => {
        place = place_text(points[index - 1].glass[touch])
        lines.retain(line => line != "{time} move {touch} {place}")
        lines.push("{time} up {touch} {place}")
      }
      :up(touch) => lines.push("{time} up {touch}")
      :cancel(touch) => lines.push("{time} cancel {touch}")
      else => panic("the clock's ticks aren't in a trace")
    }
  }

  lines.join("\n")
}

fn place_text(place: Place) -> Text { "{place.0} {place.1}" }

// The story has the log, and then each time that a winner carried on.
pub data Played { story: List<News>, report: List<Text>, mark_line: Text? }

// Runs the program from text to report.
pub fn play(defined: [Gesture], points: [Tick], label: Str = "") -> Played {
  parsed = language.parse(gestures_text(defined)).gestures
  recording = traces.parse("{label}\n{trace_text(points)}", "random", parsed)[0]
  book = contest.run(parsed, recording.events)

  // Each attempt is in the report once, as a winner or as a loser.
  lines = report.verdicts(book, recording.landings).lines()
  expect lines.count(line => line.contains("certain at") or line.starts_with("    g"))
    == defined.size * recording.landings.size

  mark_line = marks.mark(recording, book).map(mark => report.mark_line(mark))
  Played {
    mark_line,
    story: book.log.map(notice => news_of(book, notice)) + book.skips.values().map(skip_news),
    report: lines.map(line => Text(line)),
  }
}

fn news_of(book: Ledger, notice: Notice) -> News {
  what = match notice.news {
    :finished => "finished"
    :cancelled(_, _) => "cancelled"
    else => notice.news.standing().name
  }

  reason = wording.reason(book, notice.attempt, notice.news)
  News { time: notice.at.to_int(:down), attempt: notice.attempt, what, reason }
}

fn skip_news(skipped: SkipNotice) -> News {
  reason = wording.skip_text(skipped.skip)
  News { time: skipped.at.to_int(:down), attempt: skipped.attempt, what: "carried on", reason }
}

pub fn expect_agreement(defined: [Gesture], points: [Tick]) {
  played = play(defined, points)
  expected = model.play(defined, points)
  expect played.story == expected.story.sorted_by(news => news.what == "carried on")
  expect played.report == expected.report(defined, points)
}

// Returns how its own report reads a trace.
pub fn reported_reading(definitions: Str, recording: Str) -> Text {
  defined = language.parse(definitions).gestures
  parsed = traces.parse("meant (nothing)\n{recording}", "random", defined)[0]
  mark = marks.mark(parsed, contest.run(defined, parsed.events)) else panic("it has a label")
  report.mark_line(mark).trim_end().cut_text("read as ").1 else "(nothing)"
}
