fn numbered_lines(contents: [u8]) -> List<Text> {
  var lines = List<Text>()
  each_line(contents, line => lines.push("{line.number}: {line.words.join("|")}"))
  lines
}

test "comments, blank lines, CR LF and a byte-order mark are skipped" {
  expect numbered_lines("\u{feff}a b\r\n\n# note\n\t c  é # note") == ["1: a|b", "4: c|é"]
}

test "text that can't be printed is refused" {
  expect numbered_lines(['a', '\n', 0xff]) fails Mistake {
    line: 2,
    message: "this line isn't UTF-8",
  }

  expect numbered_lines("a\u{1b}[2J") fails Mistake {
    line: 1,
    message: "this line has a control character",
  }
}
