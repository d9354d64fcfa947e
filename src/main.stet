// gestures [--score] [--try NAME=VALUES]... GESTURES TRACES...
//
// Exits with 1 for a mistake in a file, and with 2 for a wrong option or a file that can't be read.
import cli
import io
import printf
import system
import ./contest
import ./gestures { Gesture, are_playable }
import ./language
import ./marks
import ./report
import ./score
import ./source { Mistake }
import ./sweep
import ./traces { Trace }
import ./trials { BadTrial }

// Runs gesture definitions together over touch traces, and says which won, when and why.
data Options {
  definitions: cli.File,  // the file of gestures
  trace_files: TraceFiles,  // files of traces, or - for standard input
  score: Bool,  // print one tally of how the labelled traces were read, in place of the reports
  tries: List<Text>,  // score with other values for a `let`, as in tremor=8px,10px..20px/5px
}

type TraceFiles = List<cli.FileOrDash> where it.size > 0

Options is cli.Cli {
  definitions as "GESTURES", trace_files as "TRACES", tries as "--try NAME=VALUES"
}

data BadInput { message: Text }

// Adds the file's name to any mistake that `parse` finds.
fn in_file<T>(name: Str, parse: fn() -> T fails Mistake) -> T {
  parse() catch mistake {
    place = if mistake.line is some(line) { "{name}:{line}" } else { name }
    fail BadInput { message: "{place}: {mistake.message}" }
  }
}

fn read_traces(file: cli.FileOrDash, defined: [Gesture]) -> List<Trace> {
  claim if succeeds {
    every recording in result { recording.is_sound() }
  }

  name = if file.path() is none {
    "standard input"
  } else {
    printf.replace_control_chars(file.text())
  }

  contents = io.reader_or_stdin(file.path()).read_all()
  in_file(name, () => traces.parse(contents, name, defined))
}

// Reads every file before it prints, so that a mistake never leaves half a report.
fn run(options: Options) {
  contents = io.read(options.definitions.path())
  written = in_file(options.definitions.text(), () => language.parse(contents))
  defined = written.gestures
  combinations = trials.combinations(options.tries, written.lets)
  var recordings = List<Trace>()
  for file in options.trace_files { recordings.append(read_traces(file, defined)) }

  if not options.tries.is_empty() {
    Console.print(sweep.run(contents, combinations, recordings).trim_end())
  } else if options.score {
    Console.print(score.tally(score.mark_all(defined, recordings), recordings.size).trim_end())
  } else {
    print_reports(defined, recordings)
  }
}

fn print_reports(defined: [Gesture], recordings: [Trace]) {
  proved require are_playable(defined)
  proved require every recording in recordings { recording.is_sound() }

  for index, recording in recordings {
    if index > 0 { Console.print("") }
    book = contest.run(defined, recording.events)
    var body = report.verdicts(book, recording.landings)
    if marks.mark(recording, book) is some(mark) { body.add(report.mark_line(mark)) }
    Console.print("== {recording.name} ==\n{body}".trim_end())
  }
}

fn main() -> u8 {
  options = cli.read<Options>("gestures") catch e { return cli.report(e) }
  run(options) catch e {
    return match e {
      BadInput(bad) => io.report(1, "gestures: {system.unquoted_line(bad.message)}")
      BadTrial(bad) => io.report(2, "gestures: --try: {system.unquoted_line(bad.message)}")
      io.Error(reason) => io.report(2, "gestures: {reason}")
    }
  }

  0
}
