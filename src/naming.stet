// Reads patch names, such as B7, as positions: a strip, and a patch's number along it.
import unicode
import ./cgats { Row, Table }
import ./lettering

// The columns that may say where a patch is, most specific first.
pub const position_columns: List<Text> = ["SAMPLE_LOC", "SAMPLE_NAME", "SAMPLE_ID"]

// "B7" is patch 7 of strip B, and "7" is patch 7 of a strip with no name.
pub data Position { strip: Text, number: Int }

pub fn numbers(positions: [Position]) -> List<Int> { positions.map(position => position.number) }

// The strip that these positions are in. If they're in several, it's all of those, so that it can't
// be taken for any one of them. No strip's own name has a slash.
pub fn strip_name(positions: [Position]) -> Text {
  var names = positions.chunks_by(position => position.strip[..]).map(run => copy run[0].strip)
  names.dedup_by(name => unicode.name_key(name))
  names.join("/")
}

// A color's name, such as Munsell's "5R 4/12" or "N2.5", isn't a position.
fn parse_position(text: Str) -> Position? {
  if text.has('/') or text.has('.') { return none }
  digits_start = (text.bytes.find_last_where(byte => not byte.is_digit()) else -1) + 1
  number = try text[digits_start..].to_int()
  Position { strip: text[..digits_start].trim_chars(ascii_set(" -_:")), number }
}

// One of a table's position columns. In a lettered one, "B7" is patch 2 of strip 7.
pub type NameColumn { index: Int, is_lettered: Bool }

fn NameColumn.new(index: Int, rows: [Row]) -> NameColumn {
  names = rows.filter_map(row => lettering.parse(cgats.unquoted(row.cells[index])))
  NameColumn { index, is_lettered: names.size == rows.size and lettering.runs_along_strips(names) }
}

pub fn columns_of(source: Table) -> List<NameColumn> {
  indexes = position_columns.filter_map(name => source.column(name))
  indexes.map(index => NameColumn(index, source.rows))
}

// The column as it's read for just these rows. Letters that run along the whole table's strips do
// so in any part of it, though that may have no A.
pub fn NameColumn.narrowed_to(self, rows: [Row]) -> NameColumn {
  if @is_lettered { self } else { NameColumn(@index, rows) }
}

pub fn NameColumn.position(self, row: Row) -> Position? {
  text = cgats.unquoted(row.cells[@index])
  if not @is_lettered { return parse_position(text) }
  lettering.parse(text).map(name => Position { strip: name.number, number: name.letter })
}

// Returns a position for each of these rows, or none if no column gives them all one. A column that
// names strips is preferred to one that only counts.
pub fn read_positions(columns: [NameColumn], rows: [Row]) -> List<Position>? {
  var counted: List<Position>? = none
  for column in columns {
    positions = rows.filter_map(row => column.position(row))
    if positions.size < rows.size { continue }
    if positions.all(position => not position.strip.is_empty()) { return positions }
    if counted is none and positions.all(position => position.strip.is_empty()) {
      counted = positions
    }
  }

  counted
}
