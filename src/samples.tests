// Builders for the files that several modules' tests use. A row is a line of cells, whose last
// three are its color.
import ./assignment
import ./cgats
import ./color { Coordinate, Lab }
import ./reviewing
import ./scans { Scan }
import ./strips

// The first row is on line 3.
pub fn table_text(columns: Str, rows: Str) -> Text {
  "BEGIN_DATA_FORMAT {columns} END_DATA_FORMAT\nBEGIN_DATA\n{rows}\nEND_DATA\n"
}

// `columns` are those before the color. The first row is on line 3.
pub fn color_table(columns: Str, rows: [Text]) -> Text {
  table_text("{columns} LAB_L LAB_A LAB_B", rows.join("\n"))
}

// Rows of grays, each given by its cells up to the lightness, as in "A1 20, A2 50".
pub fn gray_rows(listed: Str) -> List<Text> { listed.split_text(", ").map(row => "{row} 0 0") }

// Puts a patch name before each row: A1, A2 and so on for strip "A", or plain numbers for "".
pub fn numbered(strip: Str, rows: [Text]) -> List<Text> {
  List.filled_by(rows.size, at => "{strip}{at + 1} {rows[at]}")
}

// A table with one more column, its first, that counts the rows. As SAMPLE_ID, that's a rival to
// the rows' own names. As NOTE it means nothing, and only keeps every other cell in the same place.
pub fn counted_table(columns: Str, rows: [Text], has_row_ids: Bool) -> Text {
  color_table("{if has_row_ids { "SAMPLE_ID" } else { "NOTE" }} {columns}", numbered("", rows))
}

// Marks a strip by hand above each row that begins with one of these cells.
pub fn with_marks(text: Str, first_cells: [Text]) -> Text {
  lines = text.lines().map(line => {
    if first_cells.has(line.cut(' ').0) { "# swatch: strip\n{line}\n" } else { "{line}\n" }
  })

  lines.join("")
}

pub const three_grays: List<Text> = gray_rows("Gray 20, Gray 50, Gray 80")

// A gray scale of each length from 2 to 12, so that any part of a strip has one to fit.
pub const every_length: List<Text> = List
  .filled_by(11, index => {
    List.filled_by(index + 2, step => "Gray{index + 2} {40 + 3 * step} 0 0")
  })
  .join([])

// Reviews a measurement file. `targets` has the assignment's rows, which begin with their scale.
pub fn review_file(targets: [Text], text: Str) -> List<Scan> {
  scales = assignment.read_scales(cgats.parse(color_table("SCALE", targets)))
  reviewing.review(scales, strips.read_strips(cgats.parse(text)))
}

pub fn grays(lightnesses: [Coordinate]) -> List<Lab> {
  lightnesses.map(lightness => Lab { lightness, a: 0, b: 0 })
}

// The ways that one scan's patches may be named.
pub type Naming = strip_a | strip_b | plain | letters | letters_last | words | empty

// The cell for a patch, whose number is from 1 to 26.
pub fn Naming.cell(self, number: Int) -> Text {
  letter = "ABCDEFGHIJKLMNOPQRSTUVWXYZ".char_list()[number - 1]
  match self {
    :strip_a => "A{number}"
    :strip_b => "b-{number}"
    :plain => "{number}"
    :letters => "{letter}7"
    :letters_last => "8{letter}"
    :words => "Patch{letter}"
    :empty => `""`
  }
}

pub fn Naming.has_numbers(self) -> Bool { self is not :words | :empty }

pub fn ends_with_number(name: Str) -> Bool { name.bytes.last()?.is_digit() == true }
