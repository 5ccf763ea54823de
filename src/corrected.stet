// Writes the corrected measurement file. It's the meter's own text with some lines changed, and no
// value in it is ever printed from a number.
import ./cgats { Document, Row, Table }
import ./scans { Scan }
import ./strips { Strip }

// These say where a patch is or what was meant to be there, and so aren't part of its reading.
fn stays_in_place(column: Str) -> Bool {
  claim result == names_the_place(column)

  strips.position_columns.has(column)
    or column is "STUDENT" | "SCALE" | "STRIP" | "STEP"
    or column.starts_with("RGB_")
    or column.starts_with("CMYK_")
}

// Returns the cells of one row of a strip whose readings are put last to first.
fn reversed_cells(rows: [Row], at: Int, stays: [Bool]) -> List<Text> {
  require 0 <= at < rows.size
  require rows[at].cells.size == stays.size and rows[rows.size - 1 - at].cells.size == stays.size
  claim result.size == stays.size
  claim every column in 0..stays.size {
    result[column] == rows[if stays[column] { at } else { rows.size - 1 - at }].cells[column]
  }

  own = rows[at].cells
  opposite = rows[rows.size - 1 - at].cells
  List.filled_by(stays.size, column => if stays[column] { own[column] } else { opposite[column] })
}

// The columns that NOTES.md says stay in place.
spec fn names_the_place(column: Str) -> Bool {
  column is "SAMPLE_ID" | "SAMPLE_NAME" | "SAMPLE_LOC" | "STUDENT" | "SCALE" | "STRIP" | "STEP"
    or column.starts_with("RGB_")
    or column.starts_with("CMYK_")
}

// The cells of `own`, once it has the reading of `opposite`.
spec fn exchanged(columns: [Text], own: Row, opposite: Row) -> List<Text> {
  require own.cells.size == columns.size and opposite.cells.size == columns.size
  claim result.size == columns.size

  // No color is mixed from two readings, and no patch changes hands.
  claim every at, name in columns {
    if name is "LAB_L" | "LAB_A" | "LAB_B" { result[at] == opposite.cells[at] }
  }

  claim every at, name in columns {
    if name == "STUDENT" { result[at] == own.cells[at] }
  }

  range_list(0, columns.size).map(at => {
    if names_the_place(columns[at]) { own.cells[at] } else { opposite.cells[at] }
  })
}

// The line has just those cells, and then the reading's comment.
spec fn is_exchanged(line: Str, columns: [Text], own: Row, opposite: Row) -> Bool {
  opaque
  if own.cells.size != columns.size or opposite.cells.size != columns.size { return false }
  cells = exchanged(columns, own, opposite)
  words = if opposite.comment.is_empty() { cells } else { cells + [opposite.comment] }
  line == words.join(" ") or line == words.join("\t")
}

// Returns a line for each of the strip's rows, with the readings last to first.
fn reversed_lines(document: Document, strip: Strip) -> List<Text> {
  require 0 <= strip.table_index < document.tables.size
  claim result.size == strip.patches.size
  claim every at, patch in strip.patches {
    opposite = strip.patches[strip.patches.size - 1 - at]
    is_exchanged(result[at], document.tables[strip.table_index].columns, patch.row, opposite.row)
  }

  columns = document.tables[strip.table_index].columns
  stays = columns.map(column => stays_in_place(column))
  rows = strip.patches.map(patch => patch.row)
  var lines = List<Text>()
  for at, row in rows {
    invariant lines.size == at
    invariant every done, line in lines {
      is_exchanged(line, columns, rows[done], rows[rows.size - 1 - done])
    }

    var cells = reversed_cells(rows, at, stays)
    prove cells == exchanged(columns, row, rows[rows.size - 1 - at])
    comment = rows[rows.size - 1 - at].comment
    if not comment.is_empty() { cells.push(comment) }
    separator = if document.lines[row.line - 1].has('\t') { "\t" } else { " " }
    line = cells.join(separator)
    prove is_exchanged(line, columns, row, rows[rows.size - 1 - at])
    lines.push(line)
  }

  lines
}

// `lines` has what to write in place of each line of the meter's file.
fn reverse_strip(edit lines: List<List<Text>>, document: Document, strip: Strip) {
  for at, line in reversed_lines(document, strip) { lines[strip.patches[at].row.line - 1] = [line] }
  note = "{strips.note_prefix} scanned backward, so the readings of the next {strip.patches.size} rows were reversed"
  lines[strip.patches[0].row.line - 1].insert(0, note)
}

fn leave_out(edit lines: List<List<Text>>, strip: Strip) {
  for patch in strip.patches { lines[patch.row.line - 1] = [] }
  rows = strip.patches.size.with_noun("row", "rows")
  note = "{strips.note_prefix} left out a scan of {rows}, which a later scan repeats"
  lines[strip.patches[0].row.line - 1] = [note]
}

fn declare_row_count(edit lines: List<List<Text>>, source: Table, count: Int) {
  for keyword in source.keywords {
    if keyword.name == "NUMBER_OF_SETS" { lines[keyword.line - 1] = ["NUMBER_OF_SETS {count}"] }
  }
}

pub fn write(document: Document, all: [Scan]) -> Text {
  var lines: List<List<Text>> = document.lines.map(line => [line])
  var left_out = Map<Int, Int>()  // How many rows each table loses.
  for scan in all {
    if scan.replaced_by is not none {
      leave_out(edit lines, scan.strip)
      left_out.get_or_insert(scan.strip.table_index, 0) += scan.strip.patches.size
    } else if scan.is_reversed() {
      reverse_strip(edit lines, document, scan.strip)
    }
  }

  for index, count in left_out {
    source = document.tables[index]
    declare_row_count(edit lines, source, source.rows.size - count)
  }

  var text = ""
  for replacements in lines {
    for line in replacements { text.add("{line}{document.line_ending}") }
  }

  text
}
