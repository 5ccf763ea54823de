// Builders for the files that several modules' tests use.
import ./color { Coordinate, Lab }

// The first row is on line 3.
pub fn table_text(columns: Str, rows: Str) -> Text {
  "BEGIN_DATA_FORMAT {columns} END_DATA_FORMAT\nBEGIN_DATA\n{rows}\nEND_DATA\n"
}

pub fn grays(lightnesses: [Coordinate]) -> List<Lab> {
  lightnesses.map(lightness => Lab { lightness, a: 0, b: 0 })
}

// The ways that one scan's patches may be named.
pub type Naming = strip_a | strip_b | plain | letters | letters_last | words | empty

// The cell for a patch, whose number is from 1 to 26.
pub fn Naming.cell(self, number: Int) -> Text {
  letter = "ABCDEFGHIJKLMNOPQRSTUVWXYZ".char_list()[number - 1]
  match self {
    :strip_a => "A{number}"
    :strip_b => "b-{number}"
    :plain => "{number}"
    :letters => "{letter}7"
    :letters_last => "8{letter}"
    :words => "Patch{letter}"
    :empty => `""`
  }
}

pub fn Naming.has_numbers(self) -> Bool { self is not :words | :empty }
