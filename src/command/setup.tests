// What the tests of the whole command share. A strip or a scale is a list of rows, which begin as
// bare colors and gain cells in front.
import ../samples { gray_rows }

pub const gray = gray_rows("20, 37.5, 55, 72.5, 90")
pub const lighter_gray = gray_rows("21, 38.5, 56, 73.5, 91")  // It's near enough to be a repeat.
pub const red: List<Text> = ["45 60 35", "58 44 26", "71 28 16", "85 12 7"]
pub const five_step_red: List<Text> = ["45 60 35", "55 48 28", "65 36 21", "75 24 14", "85 12 7"]

// Steps count from 1.
pub fn repainted(colors: [Text], step: Int, paint: Text) -> List<Text> {
  colors[..step - 1] + [paint] + colors[step..]
}

// Puts each of the words of `names` before its row.
pub fn named(names: Str, rows: [Text]) -> List<Text> {
  cells = names.words().list()
  List.filled_by(rows.size, at => "{cells[at]} {rows[at]}")
}

// Some rows, and the student or the scale that they belong to.
pub type Group = (Text, List<Text>)

// Puts each group's label before its rows, in quotes if it needs them.
pub fn labeled(groups: [Group]) -> List<Text> {
  groups.flat_map(((label, rows)) => {
    cell = if label.is_empty() or label.has(' ') { "\"{label}\"" } else { copy label }
    rows.map(row => "{cell} {row}")
  })
}

// A table with the whole heading that a meter writes. `columns` are those before the color. Its
// first row is on line 7, or 8 if it names a student.
pub fn meter_table(columns: Str, rows: [Text], student: Str = "") -> Text {
  label = if student.is_empty() { "" } else { "STUDENT \"{student}\"\n" }
  format = "BEGIN_DATA_FORMAT\n{columns} LAB_L LAB_A LAB_B\nEND_DATA_FORMAT"
  body = "BEGIN_DATA\n{rows.join("\n")}\nEND_DATA"
  "CGATS.17\n{label}{format}\nNUMBER_OF_SETS {rows.size}\n{body}\n"
}

// A meter's table of several students' rows, whose patch names are in `column`.
pub fn class_table(students: [Group], column: Str = "SAMPLE_NAME") -> Text {
  meter_table("STUDENT {column}", labeled(students))
}
