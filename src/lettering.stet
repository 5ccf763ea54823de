// Some meters number the strips, and give each patch along one a letter: A1 B1 C1, or 1A 1B 1C.

// The letter A is 1, in either case. The number has no leading zeros.
pub data Name { letter: Int, number: Text }

// Reads one letter and a whole number, in either order.
pub fn parse(text: Str) -> Name? {
  if text.size < 2 or not text.is_ascii() { return none }
  last = text.size - 1
  (letter, digits) = if text[0].is_letter() {
    (text[0], text[1..])
  } else {
    (text[last], text[..last])
  }

  if not letter.is_letter() or not digits.bytes.all(byte => byte.is_digit()) { return none }
  zeros = digits.bytes.find_where(byte => byte != '0') else digits.size - 1
  Name { letter: letter.lower_ascii() - 'a' + 1, number: digits[zeros..] }
}

// Whether the letters of a column with these names are its patch numbers. Munsell's hues, such as
// 5R 5Y 5G, have no A.
pub fn runs_along_strips(names: [Name]) -> Bool {
  var same_number = 0, same_letter = 0
  for at in 1..names.size {
    if names[at].number == names[at - 1].number { same_number += 1 }
    if names[at].letter == names[at - 1].letter { same_letter += 1 }
  }

  same_number > same_letter and names.any(name => name.letter == 1)
}
