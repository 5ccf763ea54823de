// Older meter software writes one byte for each character, as in "D50/2°" on Windows. Latin-1
// gives every byte a character, so such a file is written back with the bytes that it had.

pub type Encoding = utf8 | latin1

// Returns none for what isn't such text, as a UTF-16 file or a picture isn't.
pub fn decode(bytes: [u8]) -> (Text, Encoding)? {
  if bytes.has(0) { return none }
  if bytes.utf8() is some(text) { (text, :utf8) } else { (Text.from_latin1(bytes), :latin1) }
}

// Latin-1 text has to be what `decode` returned, with nothing but ASCII added.
pub fn encode(text: Str, encoding: Encoding) -> List<u8> {
  match encoding {
    :utf8 => copy text.bytes
    :latin1 => text.char_list().map(character => u8(Int(character)))
  }
}

test "what's decoded is encoded to the same bytes" (bytes: List<u8>) {
  match decode(bytes) {
    some((text, encoding)) => { expect encode(text, encoding) == bytes }
    none => { expect bytes.has(0) }
  }
}
