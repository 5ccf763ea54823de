// Older meter software writes one byte for each character, as in "D50/2°" on Windows. Latin-1
// gives every byte a character, so such a file is written back with the bytes that it had.

pub type Encoding = utf8 | latin1

// Returns none for what isn't such text, as a UTF-16 file or a picture isn't. Files that were
// joined may differ, so each line is decoded by itself. If they do, only UTF-8 can hold them all.
pub fn decode(bytes: [u8]) -> (Text, Encoding)? {
  if bytes.has(0) { return none }
  if bytes.utf8() is some(text) { return (text, :utf8) }

  var text = "", encoding = Encoding.latin1
  for piece in bytes.chunks_by(byte => byte is '\n' | '\r') {
    if piece.utf8() is some(line) {
      text.add(line)
      if not line.is_ascii() { encoding = :utf8 }
    } else {
      text.add(Text.from_latin1(piece))
    }
  }

  (text, encoding)
}

// Latin-1 text has to be what `decode` returned, with nothing but ASCII added.
pub fn encode(text: Str, encoding: Encoding) -> List<u8> {
  match encoding {
    :utf8 => copy text.bytes
    :latin1 => text.char_list().map(character => u8(Int(character)))
  }
}
