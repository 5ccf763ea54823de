// Gives the rows of a table their meaning: a color, and the labels that say whose it is.
import ./cgats { Problem, Row, Table }
import ./color { Coordinate, Lab }

pub data Patch { row: Row, color: Lab, written_lightness: Text }

fn required_column(source: Table, name: Str) -> Int {
  source.column(name) else fail Problem { line: source.line, message: "there's no {name} column" }
}

fn coordinate(source: Table, row: Row, column: Int) -> Coordinate {
  cell = row.cells[column]
  color.parse_coordinate(cgats.unquoted(cell)) else fail Problem {
    line: row.line,
    message: "{source.columns[column]} is {cell}, which isn't a number from -1000 to 1000",
  }
}

// The row's cell under the column of this name reads as `value`.
spec fn has_value(source: Table, row: Row, name: Str, value: Coordinate) -> Bool {
  any column, declared in source.columns {
    declared == name
      and row.cells.get(column) is some(cell)
      and color.parse_coordinate(cgats.unquoted(cell)) == value
  }
}

// Returns a patch for each row.
pub fn read_all(source: Table) -> List<Patch> {
  claim if succeeds { result.map(patch => patch.row) == source.rows }

  // A patch's color comes from its own row, in whatever order the columns were declared.
  claim if succeeds {
    every patch in result {
      has_value(source, patch.row, "LAB_L", patch.color.lightness)
        and has_value(source, patch.row, "LAB_A", patch.color.a)
        and has_value(source, patch.row, "LAB_B", patch.color.b)
    }
  }

  lightness = required_column(source, "LAB_L")
  a = required_column(source, "LAB_A")
  b = required_column(source, "LAB_B")
  source.rows.map(row => Patch {
    row,
    color: Lab {
      lightness: coordinate(source, row, lightness),
      a: coordinate(source, row, a),
      b: coordinate(source, row, b),
    },
    written_lightness: cgats.unquoted(row.cells[lightness]),
  })
}

// Returns a label for each row: its cell in the column of that name, or else the table's keyword
// of that name, or else an empty text.
pub fn labels(source: Table, name: Str) -> List<Text> {
  for_table = source.keyword(name)?.value else ""
  column = source.column(name) else return source.rows.map(_ => for_table)
  source.rows.map(row => {
    own = cgats.unquoted(row.cells[column])
    if own.is_empty() { for_table } else { own }
  })
}
