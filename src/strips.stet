// Divides a measurement file's rows into the strips that were scanned.
import unicode
import ./cgats { Document, Row, Table }
import ./color { Lab }
import ./doubling { Doubled }
import ./naming { NameColumn, Position }
import ./notes
import ./numbering
import ./patches { Patch }

// Each is empty if the file doesn't give it.
pub data Labels { student: Text, scale: Text, strip: Text }

pub data Strip {
  table_index: Int,                // Which of the file's tables it's in.
  name_columns: List<NameColumn>,  // That table's position columns.
  labels: Labels,
  patches: List<Patch>,
  names: Names,
}

// What a strip's patch names say about it.
pub data Names {
  numbers: List<Int>?,  // Each patch's number, if they all have one.
  doubled: Doubled?,
  alone: Text,  // What they would call the strip, if it had the table to itself.
}

// Either the file marks a strip off, or it's cut out of one that is, as a pass or a piece. Beside a
// row such as "Paper", no numbers show where a scan ends, so `scan_numbers` is empty.
type Origin = marked_off(scan_numbers: [Int]) | cut_out

// Reads these rows' names as if their table had no other rows, so that a classmate's can't hide
// what they show. The one exception is in `numbers`.
fn read_names(table_columns: [NameColumn], rows: [Row], origin: Origin) -> Names {
  columns = table_columns.map(column => column.narrowed_to(rows))
  alone = naming.read_positions(columns, rows)

  // For a strip that's marked off, the table's whole column decides whether letters are its patch
  // numbers. So beside a "Paper" row, A1 B1 D1 E1 is numbered 1 1 1 1, and shows no skipped patch.
  // A pass or a piece with those names is numbered 1 2 4 5.
  numbers = match origin {
    :marked_off(_) => naming.read_positions(table_columns, rows).map(known => naming.numbers(known))
    :cut_out => alone.map(known => naming.numbers(known))
  }

  scan_numbers: [Int] = if origin is :marked_off(counted) { counted } else { [] }
  by_column = columns.map(column => rows.map(row => column.position(row)))
  Names {
    numbers,
    doubled: doubling.find(scan_numbers, by_column, alone else []),
    alone: naming.strip_name(alone else []),
  }
}

// Such a strip isn't divided, since no part of it can be trusted to be a whole scan.
pub fn Strip.is_doubled_mid_scan(self) -> Bool {
  @names.doubled is some(found) and found.is_mid_scan
}

// A classmate's row can take a strip's name away, but mustn't make it the same strip as another.
pub fn Strip.name_for_repeats(self) -> Text {
  unicode.name_key(if @labels.strip.is_empty() { @names.alone } else { @labels.strip })
}

pub fn Strip.colors(self) -> List<Lab> {
  claim result.size == @patches.size
  claim every at, patch in @patches { result[at] == patch.color }

  @patches.map(patch => patch.color)
}

pub spec fn Strip.rows(self) -> List<Row> { @patches.map(patch => patch.row) }

// Each patch, with the table that it's in and the labels that say whose it is.
pub spec fn Strip.labeled_patches(self) -> List<(Int, Labels, Patch)> {
  @patches.map(patch => (@table_index, @labels, patch))
}

// Its rows are in the table that it names, so that table's columns are theirs.
pub spec fn Strip.is_in(self, document: Document) -> Bool {
  every patch in @patches {
    document.tables.get(@table_index) is some(source) and source.rows.has(patch.row)
  }
}

pub spec fn Strip.has_line(self, line: Int) -> Bool {
  any patch in @patches { patch.row.line == line }
}

pub spec fn Strip.is_in_order(self) -> Bool {
  every at, patch in @patches {
    every earlier in 0..at { @patches[earlier].row.line < patch.row.line }
  }
}

// Cuts it into strips of `size` patches each.
pub fn Strip.divided(self, size: Int) -> List<Strip> {
  require size > 0
  claim result.flat_map(part => part.labeled_patches()) == @labeled_patches()

  var parts = List<Strip>(), start = 0
  while start < @patches.size {
    end = start + min(size, @patches.size - start)
    parts.push(@part(start, end))
    start = end
  }

  parts
}

fn Strip.rows_between(self, start: Int, end: Int) -> List<Row> {
  @patches[start..end].map(patch => patch.row)
}

// Some of its patches, as a strip with their own numbers. Passes and pieces are both made so.
pub fn Strip.part(self, start: Int, end: Int) -> Strip {
  require 0 <= start <= end <= @patches.size
  claim result.patches == @patches[start..end] and result.labels == @labels
  claim result.labeled_patches() == @labeled_patches()[start..end]

  Strip {
    table_index: @table_index,
    name_columns: @name_columns,
    labels: @labels,
    patches: @patches[start..end],
    names: read_names(@name_columns, @rows_between(start, end), :cut_out),
  }
}

// Whether some of its patches would be taken for one strip, if their table had no other rows. A row
// such as "Paper" may be all that keeps their names from dividing them.
pub fn Strip.holds_together(self, start: Int, end: Int) -> Bool {
  rows = @rows_between(start, end)
  columns = @name_columns.map(column => column.narrowed_to(rows))
  known = naming.read_positions(columns, rows) else return true
  name = unicode.name_key(known[0].strip)
  known.all(position => unicode.name_key(position.strip) == name)
    and numbering.first_scan_size(naming.numbers(known)) == known.size
}

// Whether its numbers count down by ones to 1. They're those of the STEP column if its table has
// one, and otherwise its patches'.
pub fn Strip.counts_down_to_one(self, source: Table) -> Bool {
  size = @patches.size
  if source.column("STEP") is some(column) {
    every at, patch in @patches {
      color.parse_number(cgats.unquoted(patch.row.cells[column])) == F64(size - at)
    }
  } else {
    @names.numbers is some(known) and every at, number in known { number == size - at }
  }
}

pub fn Strip.line_range(self) -> Text {
  first = @patches[0].row.line
  last = @patches[@patches.size - 1].row.line
  if first == last { "line {first}" } else { "lines {first}-{last}" }
}

// Labels that differ only in case are the same label.
fn Labels.key(self) -> List<Text> {
  [@student, @scale, @strip].map(name => unicode.name_key(name))
}

// A note ends a strip, or else the two on either side of a scan that was left out could be read
// back as one.
fn has_note_between(document: Document, above: Row, below: Row) -> Bool {
  document.lines[above.line..below.line - 1].any(line => notes.is_note(line))
}

// How many rows, from this one on, the note just above it says were reversed or found.
fn noted_count(document: Document, row: Row) -> Int? {
  notes.row_count(try document.lines.get(row.line - 2))
}

// Returns each row's labels. A patch's name gives its strip one, if it has no other.
fn read_labels(source: Table, positions: List<Position>?) -> List<Labels> {
  students = patches.labels(source, "STUDENT")
  scales = patches.labels(source, "SCALE")
  var names = patches.labels(source, "STRIP")
  if positions is some(known) {
    for at, position in known {
      if names[at].is_empty() { names[at] = position.strip }
    }
  }

  List.filled_by(source.rows.size, at => {
    Labels { student: students[at], scale: scales[at], strip: names[at] }
  })
}

// How many of these rows, from the first on, come before a note or a change of label.
fn section_size(document: Document, rows: [Row], labels: [Labels]) -> Int {
  require rows.size > 0
  claim 1 <= result <= rows.size

  key = labels[0].key()
  for at in 1..rows.size {
    if labels[at].key() != key or has_note_between(document, rows[at - 1], rows[at]) { return at }
  }

  rows.size
}

// A strip ends with its table, at a note, where a label changes, or where the patch numbers start
// again.
fn strips_in(document: Document, table_index: Int) -> List<Strip> {
  claim if succeeds {
    result.flat_map(strip => strip.rows()) == document.tables[table_index].rows
  }

  claim if succeeds {
    every strip in result { strip.is_in(document) }
  }

  source = document.tables[table_index]
  name_columns = naming.columns_of(source)
  positions = naming.read_positions(name_columns, source.rows)
  numbers = positions.map(known => naming.numbers(known))
  labels = read_labels(source, positions)
  all = patches.read_all(source)
  var found = List<Strip>(), start = 0, section_end = 0
  while start < all.size {
    // The strips so far hold just the rows before `start`.
    invariant found.flat_map(strip => strip.rows()) == source.rows[..start]

    if start == section_end {
      section_end += section_size(document, source.rows[start..], labels[start..])
    }

    var end = section_end
    if numbers is some(known) {
      // A strip ends where its note says, though the next may count on from it.
      rest = known[start..section_end]
      limit = noted_count(document, source.rows[start]) else rest.size
      end = start + numbering.first_scan_size(rest.first_items(limit))
    }

    scan_numbers: [Int] = if numbers is some(known) { known[start..end] } else { [] }
    found.push(Strip {
      table_index,
      name_columns,
      labels: labels[start],
      patches: all[start..end],
      names: read_names(name_columns, source.rows[start..end], :marked_off(scan_numbers)),
    })

    start = end
  }

  found
}

pub fn read_strips(document: Document) -> List<Strip> {
  // Every row of the file is in just one strip, in its order.
  claim if succeeds {
    result.flat_map(strip => strip.rows()) == cgats.all_rows(document.tables)
  }

  claim if succeeds {
    every strip in result { strip.is_in(document) }
  }

  var found = List<Strip>()
  for table_index in 0..document.tables.size { found.append(strips_in(document, table_index)) }

  found
}
