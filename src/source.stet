// What gesture files and trace files have in common: lines of words, with comments after a #.

// Something wrong in a file. It has no line if it's about the file as a whole.
pub data Mistake { line: Int?, message: Text }

pub data Line { number: Int, words: List<Str> }

pub fn Line.mistake(self, message: Str) -> Mistake { Mistake { line: @number, message } }

// Passes on each line that has any words. They're all safe to print, since names end up in reports.
pub fn each_line(contents: [u8], handle: fn(Line) fails Mistake) {
  var number = 0
  for bytes in (contents.strip_prefix("\u{feff}") else contents).split('\n') {
    number += 1
    if bytes.trim().has('\r') {
      fail Mistake {
        line: number,
        message: "lines must end with LF or CR LF, and not with CR alone",
      }
    }

    (code, _) = bytes.cut('#')
    text = code.utf8() else fail Mistake { line: number, message: "this line isn't UTF-8" }
    line = Line { number, words: text.words().list() }
    if line.words.any(word => word.chars.any(char => char.is_unsafe_to_print())) {
      fail line.mistake("this line has a control character")
    }

    if not line.words.is_empty() { handle(line) }
  }
}
