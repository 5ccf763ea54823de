// Writes the corrected measurement file. It's the meter's own text with some lines changed, and no
// value in it is ever printed from a number.
import ./cgats { Document, Row }
import ./scans { Scan }
import ./strips { Strip }

// These say where a patch is or what was meant to be there, and so aren't part of its reading.
fn stays_in_place(column: Str) -> Bool {
  strips.position_columns.has(column)
    or column is "STUDENT" | "SCALE" | "STRIP" | "STEP"
    or column.starts_with("RGB_")
    or column.starts_with("CMYK_")
}

// Returns the cells of one row of a strip whose readings are put last to first.
fn reversed_cells(rows: [Row], at: Int, stays: [Bool]) -> List<Text> {
  require 0 <= at < rows.size
  claim result.size == stays.size
  claim every column in 0..stays.size {
    result[column] == rows[if stays[column] { at } else { rows.size - 1 - at }].cells[column]
  }

  own = rows[at].cells
  opposite = rows[rows.size - 1 - at].cells
  List.filled_by(stays.size, column => if stays[column] { own[column] } else { opposite[column] })
}

// `lines` has what to write in place of each line of the meter's file.
fn reverse_strip(edit lines: List<List<Text>>, document: Document, strip: Strip) {
  stays = document.tables[strip.table_index].columns.map(column => stays_in_place(column))
  rows = strip.patches.map(patch => patch.row)
  for at, row in rows {
    var cells = reversed_cells(rows, at, stays)
    comment = rows[rows.size - 1 - at].comment
    if not comment.is_empty() { cells.push(comment) }
    separator = if document.lines[row.line - 1].has('\t') { "\t" } else { " " }
    lines[row.line - 1] = [cells.join(separator)]
  }

  note = "# swatch: scanned backward, so the readings of the next {rows.size} rows were reversed"
  lines[rows[0].line - 1].insert(0, note)
}

pub fn write(document: Document, all: [Scan]) -> Text {
  var lines: List<List<Text>> = document.lines.map(line => [line])
  for scan in all {
    if scan.is_reversed() { reverse_strip(edit lines, document, scan.strip) }
  }

  var text = ""
  for replacements in lines {
    for line in replacements { text.add("{line}{document.line_ending}") }
  }

  text
}
