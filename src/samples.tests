// Builders for the files that several modules' tests use.
import ./color { Coordinate, Lab }

// The first row is on line 3.
pub fn table_text(columns: Str, rows: Str) -> Text {
  "BEGIN_DATA_FORMAT {columns} END_DATA_FORMAT\nBEGIN_DATA\n{rows}\nEND_DATA\n"
}

pub fn grays(lightnesses: [Coordinate]) -> List<Lab> {
  lightnesses.map(lightness => Lab { lightness, a: 0, b: 0 })
}
