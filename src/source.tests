fn numbered_lines(contents: [u8]) -> List<Text> {
  var lines = List<Text>()
  each_line(contents, line => lines.push("{line.number}: {line.words.join("|")}"))
  lines
}

test "comments, blank lines, CR LF and a byte-order mark are skipped" {
  expect numbered_lines("\u{feff}a b\r\n\n# note\n\t c  é # note") == ["1: a|b", "4: c|é"]
}

test "whatever ends a line, the next is read or the file is refused" {
  first = each("a", "a # note", "# note", "a ")
  ending = each("\n", "\r\n", "\r\r\n", "\n\r", "\r", "\r\r", "\r\t")
  text = "x\n{first}{ending}b{each("", "\n", "\r\n", "\r")}"
  if ending.has('\n') {
    expect numbered_lines(text).last() == "3: b"
  } else {
    expect numbered_lines(text) fails Mistake { line: 2, .. }
  }
}

test "text that can't be printed is refused" {
  expect numbered_lines(['a', '\n', 0xff]) fails Mistake {
    line: 2,
    message: "this line isn't UTF-8",
  }

  expect numbered_lines("a\u{1b}[2J") fails Mistake {
    line: 1,
    message: "this line has a control character",
  }
}
