// What the tests of the whole command share. A strip or a scale is a list of rows, which begin as
// bare colors and gain cells in front.
import server/scenarios { CommandResult, run_command }
import ../main
import ../samples { color_table, gray_rows, table_text }

pub const command = "targets scans --out fixed"

// Runs the real main on a simulated machine, which has both of the inputs that `command` names.
pub fn with_files(scales: [Group], measurements: [u8], scene: fn()) {
  targets = assignment_of(scales)
  scenarios.run(
    main.main,
    autostart: false,
    files: [("targets", targets), ("scans", measurements)],
    scene,
  )
}

pub fn run_for(student: Str) -> CommandResult { run_command("{command} --student '{student}'") }

pub fn refusal(message: Str) -> CommandResult {
  CommandResult { exit_code: 2, stderr: "swatch: {message}\n" }
}

pub const gray = gray_rows("20, 37.5, 55, 72.5, 90")
pub const lighter_gray = gray_rows("21, 38.5, 56, 73.5, 91")  // It's near enough to be a repeat.
pub const four_step_gray = gray_rows("20, 43, 67, 90")
pub const ten_step_gray = gray_rows("20, 27.8, 35.6, 43.3, 51.1, 58.9, 66.7, 74.4, 82.2, 90")
pub const red: List<Text> = ["45 60 35", "58 44 26", "71 28 16", "85 12 7"]
pub const five_step_red: List<Text> = ["45 60 35", "55 48 28", "65 36 21", "75 24 14", "85 12 7"]

pub const only_five: List<Group> = [("Five", gray)]
pub const five_and_four: List<Group> = [("Five", gray), ("Four", four_step_gray)]
pub const gray_and_red: List<Group> = [("Gray", gray), ("Red", red)]
pub const five_step_scales: List<Group> = [("Gray", gray), ("Red", five_step_red)]

pub const three_step_scales: List<Group> = [
  ("Gray", gray_rows("20, 50, 80")),
  ("Red", ["30 40 30", "50 48 36", "70 24 18"]),
]

// Work for the three-step scales. Ana's gray is backward, and Ben has no red.
pub const class = measured("""
  Ana A1 79.10 0 0
  Ana A2 50.0 0 0
  Ana A3 24.50 0 0
  Ben A1 20 0 0
  Ben A2 50 0 0
  Ben A3 80 0 0
  ana B1 30 40 30
  ana B2 4.5E1 40 30
  ana B3 70 24 18
  """)

// Steps count from 1.
pub fn repainted(colors: [Text], step: Int, paint: Text) -> List<Text> {
  colors[..step - 1] + [paint] + colors[step..]
}

// Puts each of the words of `names` before its row.
pub fn named(names: Str, rows: [Text]) -> List<Text> {
  cells = names.words().list()
  List.filled_by(rows.size, at => "{cells[at]} {rows[at]}")
}

// Some rows, and the student or the scale that they belong to.
pub type Group = (Text, List<Text>)

// Puts each group's label before its rows, in quotes if it needs them.
pub fn labeled(groups: [Group]) -> List<Text> {
  groups.flat_map(((label, rows)) => {
    cell = if label.is_empty() or label.has(' ') { "\"{label}\"" } else { copy label }
    rows.map(row => "{cell} {row}")
  })
}

pub fn assignment_of(scales: [Group]) -> Text { color_table("SCALE", labeled(scales)) }

// A bare table, whose first row is on line 3.
pub fn measured(rows: Str) -> Text { table_text("STUDENT SAMPLE_ID LAB_L LAB_A LAB_B", rows) }

// A table with the whole heading that a meter writes. `columns` are those before the color. Its
// first row is on line 7, or 8 if it names a student.
pub fn meter_table(columns: Str, rows: [Text], student: Str = "") -> Text {
  label = if student.is_empty() { "" } else { "STUDENT \"{student}\"\n" }
  format = "BEGIN_DATA_FORMAT\n{columns} LAB_L LAB_A LAB_B\nEND_DATA_FORMAT"
  body = "BEGIN_DATA\n{rows.join("\n")}\nEND_DATA"
  "CGATS.17\n{label}{format}\nNUMBER_OF_SETS {rows.size}\n{body}\n"
}

// A meter's table of several students' rows, whose patch names are in `column`.
pub fn class_table(students: [Group], column: Str = "SAMPLE_NAME") -> Text {
  meter_table("STUDENT {column}", labeled(students))
}
