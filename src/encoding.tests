fn mixes_encodings(bytes: [u8]) -> Bool {
  lines = bytes.split_where(byte => byte is '\n' | '\r')
  lines.any(line => line.utf8() is none)
    and lines.any(line => line.utf8() is not none and not line.is_ascii())
}

test "what's decoded is encoded to the same bytes, unless it mixes encodings" (bytes: List<u8>) {
  match decode(bytes) {
    some((text, encoding)) => {
      expect (encode(text, encoding) != bytes) == mixes_encodings(bytes)
    }
    none => { expect bytes.has(0) }
  }
}

expect decode(concat(["é\n", [0xe9]])) == ("é\né", Encoding.utf8)

table Word | written: Str | is_in_latin1: Bool {
  ascii    | "STUDENT "   | true
  accented | "Zoë"        | true
  degrees  | "D50/2°"     | true
  polish   | "Łucja"      | false
  mark     | "\u{feff}"   | false
}

table LineEnding | written: Str {
  unix           | "\n"
  windows        | "\r\n"
  old_mac        | "\r"
}

data File { lines: List<List<Word>>, line_ending: LineEnding, encoding: Encoding }

// Leaves out the words that its encoding can't hold.
fn File.text(self) -> Text {
  var text = ""
  for words in @lines {
    for word in words {
      if word.is_in_latin1 or @encoding == :utf8 { text.add(word.written) }
    }

    text.add(@line_ending.written)
  }

  text
}

test "joined files are read and written as what each says, whatever its encoding" (
  files: List<File>,
) {
  expected = files.map(file => file.text()).join("")
  joined = files.flat_map(file => encode(file.text(), file.encoding))
  (text, encoding) = decode(joined) else panic("it has no zero byte")
  expect text == expected
  expect decode(encode(text, encoding))?.0 == expected
}
