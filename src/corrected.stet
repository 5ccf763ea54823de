// Writes the corrected measurement file. It's the meter's own text with some lines changed, and no
// value in it is ever printed from a number.
import ./cgats { Document, Row, Table }
import ./naming
import ./notes
import ./scans { Scan }
import ./strips { Strip }

// These say where a patch is or what was meant to be there, and so aren't part of its reading.
fn stays_in_place(column: Str) -> Bool {
  claim result == names_the_place(column)

  naming.position_columns.has(column)
    or column is "STUDENT" | "SCALE" | "STRIP" | "STEP"
    or column.starts_with("RGB_")
    or column.starts_with("CMYK_")
}

// Returns the cells of one row of a strip whose readings are put last to first.
fn reversed_cells(rows: [Row], at: Int, stays: [Bool]) -> List<Text> {
  require 0 <= at < rows.size
  require rows[at].cells.size == stays.size and rows[rows.size - 1 - at].cells.size == stays.size
  claim result.size == stays.size
  claim every column in 0..stays.size {
    result[column] == rows[if stays[column] { at } else { rows.size - 1 - at }].cells[column]
  }

  own = rows[at].cells
  opposite = rows[rows.size - 1 - at].cells
  List.filled_by(stays.size, column => if stays[column] { own[column] } else { opposite[column] })
}

// The columns that NOTES.md says stay in place.
spec fn names_the_place(column: Str) -> Bool {
  column is "SAMPLE_ID" | "SAMPLE_NAME" | "SAMPLE_LOC" | "STUDENT" | "SCALE" | "STRIP" | "STEP"
    or column.starts_with("RGB_")
    or column.starts_with("CMYK_")
}

// The cells of `own`, once it has the reading of `opposite`.
spec fn exchanged(columns: [Text], own: Row, opposite: Row) -> List<Text> {
  require own.cells.size == columns.size and opposite.cells.size == columns.size
  claim result.size == columns.size

  // No color is mixed from two readings, and no patch changes hands.
  claim every at, name in columns {
    if name is "LAB_L" | "LAB_A" | "LAB_B" { result[at] == opposite.cells[at] }
  }

  claim every at, name in columns {
    if name == "STUDENT" { result[at] == own.cells[at] }
  }

  range_list(0, columns.size).map(at => {
    if names_the_place(columns[at]) { own.cells[at] } else { opposite.cells[at] }
  })
}

// The line has just those cells, and then the reading's comment.
spec fn is_exchanged(line: Str, columns: [Text], own: Row, opposite: Row) -> Bool {
  opaque
  if own.cells.size != columns.size or opposite.cells.size != columns.size { return false }
  cells = exchanged(columns, own, opposite)
  words = if opposite.comment.is_empty() { cells } else { cells + [opposite.comment] }
  line == words.join(" ") or line == words.join("\t")
}

// Returns a line for each of the strip's rows, with just the readings last to first.
fn exchanged_lines(document: Document, strip: Strip) -> List<Text> {
  require 0 <= strip.table_index < document.tables.size
  claim result.size == strip.patches.size
  claim every at, patch in strip.patches {
    opposite = strip.patches[strip.patches.size - 1 - at]
    is_exchanged(result[at], document.tables[strip.table_index].columns, patch.row, opposite.row)
  }

  columns = document.tables[strip.table_index].columns
  stays = columns.map(column => stays_in_place(column))
  rows = strip.patches.map(patch => patch.row)
  var lines = List<Text>()
  for at, row in rows {
    invariant lines.size == at
    invariant every done, line in lines {
      is_exchanged(line, columns, rows[done], rows[rows.size - 1 - done])
    }

    var cells = reversed_cells(rows, at, stays)
    prove cells == exchanged(columns, row, rows[rows.size - 1 - at])
    comment = rows[rows.size - 1 - at].comment
    if not comment.is_empty() { cells.push(comment) }
    separator = if document.lines[row.line - 1].has('\t') { "\t" } else { " " }
    lines.push(cells.join(separator))
  }

  lines
}

// The line is what belongs at this position of a reversed strip. If its numbers are its steps,
// that's the opposite row's very line, so each number keeps its own reading.
spec fn is_reversed_row(line: Str, document: Document, strip: Strip, at: Int) -> Bool {
  source = document.tables.get(strip.table_index) else return false
  own = strip.patches.get(at) else return false
  opposite = strip.patches[strip.patches.size - 1 - at]
  if strip.counts_down_to_one(source) {
    document.lines.get(opposite.row.line - 1) is some(original) and line == original
  } else {
    is_exchanged(line, source.columns, own.row, opposite.row)
  }
}

fn reversed_lines(document: Document, strip: Strip) -> List<Text> {
  claim result.size == strip.patches.size
  claim every at, line in result { is_reversed_row(line, document, strip, at) }

  if strip.counts_down_to_one(document.tables[strip.table_index]) {
    strip.patches.reversed().map(patch => copy document.lines[patch.row.line - 1])
  } else {
    exchanged_lines(document, strip)
  }
}

// What stands in place of the scan's row at this position is just what its verdict calls for.
spec fn is_row_corrected(written: [Text], document: Document, scan: Scan, at: Int) -> Bool {
  own = scan.strip.patches.get(at) else return false
  notes = if at == 0 { 1 } else { 0 }
  if scan.replaced_by is not none {
    written.size == notes and every note in written { note.starts_with("# swatch: left out") }
  } else if scan.verdict is :matched(_, :reversed(_)) {
    written.size == notes + 1
      and (at > 0 or written[0].starts_with("# swatch: scanned backward"))
      and is_reversed_row(written[notes], document, scan.strip, at)
  } else if scan.kind is :piece(_) {
    written.size == notes + 1
      and (at > 0 or written[0].starts_with("# swatch: found a strip"))
      and document.lines.get(own.row.line - 1) is some(original)
      and written[notes] == original
  } else {
    document.lines.get(own.row.line - 1) is some(original) and written == [original]
  }
}

// Returns what to write in place of each row of a scan that's left out, reversed or found by color.
fn changed_rows(document: Document, scan: Scan) -> List<List<Text>> {
  require scan.is_changed()
  claim result.size == scan.strip.patches.size
  claim every at, written in result { is_row_corrected(written, document, scan, at) }

  count = scan.strip.patches.size
  if scan.replaced_by is not none {
    var rows = List.filled(count, List<Text>())
    rows[0].push(notes.left_out(count))
    return rows
  }

  if scan.is_reversed() {
    var rows: List<List<Text>> = reversed_lines(document, scan.strip).map(line => [line])
    rows[0].insert(0, notes.reversed(count))
    return rows
  }

  var rows: List<List<Text>> = scan.strip.patches.map(patch => [document.lines[patch.row.line - 1]])
  rows[0].insert(0, notes.found_by_color(count))
  rows
}

fn put_rows(edit lines: List<List<Text>>, strip: Strip, rows: [List<Text>]) {
  proved require strip.is_in_order()
  require rows.size == strip.patches.size
  claim lines.size == old lines.size
  claim every at, patch in strip.patches { lines.get(patch.row.line - 1) == rows[at] }
  claim every index, written in lines { written == (old lines)[index] or strip.has_line(index + 1) }

  for at, patch in strip.patches { lines[patch.row.line - 1] = rows[at] }
}

spec fn declares_row_count(source: Table, line: Int) -> Bool {
  any keyword in source.keywords { keyword.name == "NUMBER_OF_SETS" and keyword.line == line }
}

fn declare_row_count(edit lines: List<List<Text>>, source: Table, count: Int) {
  claim lines.size == old lines.size
  claim every index, written in lines {
    written == (old lines)[index] or declares_row_count(source, index + 1)
  }

  for keyword in source.keywords {
    if keyword.name != "NUMBER_OF_SETS" { continue }
    var line = "NUMBER_OF_SETS {count}"
    if not keyword.comment.is_empty() { line.add(" {keyword.comment}") }
    lines[keyword.line - 1] = [line]
  }
}

spec fn is_scan_corrected(lines: [List<Text>], document: Document, scan: Scan) -> Bool {
  every at, patch in scan.strip.patches {
    lines.get(patch.row.line - 1) is some(written) and is_row_corrected(written, document, scan, at)
  }
}

fn with_rows_corrected(document: Document, all: [Scan]) -> List<List<Text>> {
  proved require scans.are_from(all, document)
  claim result.size == document.lines.size
  claim every scan in all { is_scan_corrected(result, document, scan) }
  claim every index, original in document.lines {
    result[index] == [original]
      or any scan in all { scan.is_changed() and scan.strip.has_line(index + 1) }
  }

  var lines: List<List<Text>> = document.lines.map(line => [line])
  for at, scan in all {
    invariant every done in 0..at { is_scan_corrected(lines, document, all[done]) }
    invariant every index, original in document.lines {
      lines[index] == [original] or any done in 0..at {
        all[done].is_changed() and all[done].strip.has_line(index + 1)
      }
    }

    if scan.is_changed() {
      put_rows(edit lines, scan.strip, changed_rows(document, scan))
    }
  }

  lines
}

// The line is NUMBER_OF_SETS, in a table that loses rows.
pub spec fn is_stale_count(document: Document, all: [Scan], line: Int) -> Bool {
  any scan in all {
    scan.replaced_by is not none
      and document.tables.get(scan.strip.table_index) is some(source)
      and declares_row_count(source, line)
  }
}

fn correct_counts(edit lines: List<List<Text>>, document: Document, all: [Scan]) {
  claim lines.size == old lines.size
  claim every index, written in lines {
    written == (old lines)[index] or is_stale_count(document, all, index + 1)
  }

  var left_out = Map<Int, Int>()  // How many rows each table loses.
  for scan in all {
    invariant every index, _ in left_out {
      any other in all {
        other.replaced_by is not none and other.strip.table_index == index
      }
    }

    if scan.replaced_by is none { continue }
    left_out.get_or_insert(scan.strip.table_index, 0) += scan.strip.patches.size
  }

  for table_index, count in left_out {
    source = document.tables[table_index]
    declare_row_count(edit lines, source, source.rows.size - count)
  }
}

// Returns what to write in place of each line of the meter's file.
pub fn new_lines(document: Document, all: [Scan]) -> List<List<Text>> {
  proved require scans.are_from(all, document)
  claim result.size == document.lines.size
  claim every scan in all { is_scan_corrected(result, document, scan) }

  // Every other line is left alone.
  claim every index, original in document.lines {
    result[index] == [original]
      or is_stale_count(document, all, index + 1)
      or any scan in all { scan.is_changed() and scan.strip.has_line(index + 1) }
  }

  var lines = with_rows_corrected(document, all)
  correct_counts(edit lines, document, all)
  lines
}

pub fn write(document: Document, all: [Scan]) -> Text {
  proved require scans.are_from(all, document)
  claim result == new_lines(document, all)
    .flat_map(lines => lines.flat_map(line => line.bytes + document.line_ending.bytes))

  var text = ""
  for replacements in new_lines(document, all) {
    for line in replacements { text.add("{line}{document.line_ending}") }
  }

  text
}
