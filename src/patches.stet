// Gives the rows of a table their meaning: a color, and the labels that say whose it is.
import ./cgats { Problem, Row, Table }
import ./color { Coordinate, Lab }

pub data Patch { row: Row, color: Lab, written_lightness: Text }

fn required_column(source: Table, name: Str) -> Int {
  source.column(name) else fail Problem { line: source.line, message: "there's no {name} column" }
}

fn coordinate(source: Table, row: Row, column: Int) -> Coordinate {
  cell = row.cells[column]
  color.parse_coordinate(cgats.unquoted(cell)) else fail Problem {
    line: row.line,
    message: "{source.columns[column]} is {cell}, which isn't a number from -1000 to 1000",
  }
}

// Returns a patch for each row.
pub fn read_all(source: Table) -> List<Patch> {
  lightness = required_column(source, "LAB_L")
  a = required_column(source, "LAB_A")
  b = required_column(source, "LAB_B")
  source.rows.map(row => Patch {
    row,
    color: Lab {
      lightness: coordinate(source, row, lightness),
      a: coordinate(source, row, a),
      b: coordinate(source, row, b),
    },
    written_lightness: cgats.unquoted(row.cells[lightness]),
  })
}

// Returns a label for each row: its cell in the column of that name, or else the table's keyword
// of that name, or else an empty text.
pub fn labels(source: Table, name: Str) -> List<Text> {
  for_table = source.keyword(name)?.value else ""
  column = source.column(name) else return source.rows.map(_ => for_table)
  source.rows.map(row => {
    own = cgats.unquoted(row.cells[column])
    if own.is_empty() { for_table } else { own }
  })
}
