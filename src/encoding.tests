table Word | written: Str | is_in_latin1: Bool {
  ascii    | "STUDENT "   | true
  accented | "Zoë"        | true
  degrees  | "D50/2°"     | true
  polish   | "Łucja"      | false
  mark     | "\u{feff}"   | false
}

table LineEnding | written: Str {
  unix           | "\n"
  windows        | "\r\n"
  old_mac        | "\r"
}

data File { lines: List<List<Word>>, line_ending: LineEnding, encoding: Encoding }

// Leaves out the words that its encoding can't hold.
fn File.text(self) -> Text {
  var text = ""
  for words in @lines {
    for word in words {
      if word.is_in_latin1 or @encoding == :utf8 { text.add(word.written) }
    }

    text.add(@line_ending.written)
  }

  text
}

test "joined files are read and written as what each says, whatever its encoding" (
  files: List<File>,
) {
  expected = files.map(file => file.text()).join("")
  joined = files.flat_map(file => encode(file.text(), file.encoding))
  (text, encoding) = decode(joined) else panic("it has no zero byte")
  expect text == expected
  expect decode(encode(text, encoding))?.0 == expected
}
