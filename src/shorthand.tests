// Reads gestures and traces in which a semicolon stands for a line break, which keeps a case short.
import ./gestures { Gesture }
import ./language
import ./traces { Trace }

pub fn unfold_lines(text: Str) -> Text { text.replace(";", "\n") }

pub fn gestures_in(text: Str) -> List<Gesture> { language.parse(unfold_lines(text)).gestures }

pub fn trace_in(text: Str, defined: [Gesture]) -> Trace {
  traces.parse(unfold_lines(text), "test", defined)[0]
}
