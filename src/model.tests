// Makes up a class whose work is known, and checks that the command finds out just that. The
// expected answers come from how each strip was made, and use none of the program's rules.
import random
import server/scenarios { CommandResult, read_file, run_command }
import ./main
import ./samples { table_text }

table Student | label: Str | heading: Str {
  ana         | "Ana"      | "ana"
  ben         | "Ben Ruiz" | "ben ruiz"
  unnamed     | ""         | "unnamed student"
}

// A strip that gains or loses a patch is mostly as long as some other scale.
table Hue | steps: Int | a: Int | b: Int {
  gray    | 4          | 0      | 0
  red     | 4          | 1      | 0
  green   | 3          | -1     | 0
  blue    | 5          | 0      | -1
  yellow  | 6          | 0      | 1
}

const chroma = 60

fn Hue.lightness(self, step: Int) -> Int { 15 + 75 * step / (@steps - 1) }

// What the student did to the second step. Any two of these look different.
table Paint | lighter: Int | duller: Int {
  good      | 0            | 0
  light     | 7            | 0
  dark      | -7           | 0
  muddy     | -14          | 10
}

type Mishap = nothing | skipped_patch | doubled_patch

data Pass { student: Student, hue: Hue, paint: Paint, is_backward: Bool, mishap: Mishap }

// What shows where a strip begins. With the last three, rows are numbered straight through.
type Marks =
  | names_up
  | names_down
  | letters_up
  | letters_down
  | numbers
  | strip_column
  | unmarked
  | colors_alone

// With `both`, the column is left empty where the keyword says the same.
type StudentLabel = column | keyword | both | absent

type PositionColumn = sample_name | sample_id | sample_loc

// How the meter was set up for one table.
data Layout {
  marks: Marks = :names_up,
  student_label: StudentLabel = :column,
  position_column: PositionColumn = :sample_name,
  column_order: u8? = none,  // The seed that shuffles them.
  has_scale_column: Bool = false,
  has_other_columns: Bool = false,
  has_steps_down: Bool = false,  // In STEP, which is one of the other columns.
  has_row_count: Bool = true,
  has_comments: Bool = false,
  has_tabs: Bool = false,
  has_capitals: Bool = false,
}

// One table of the meter's file.
data Sheet { layout: Layout, first: Pass, others: List<Pass> }

// The passes, made to fit what this layout can record. Unmarked ones are of one whole strip, and
// any that only their colors tell apart are whole.
fn Sheet.passes(self) -> List<Pass> {
  drawn: List<Pass> = [@first] + @others
  drawn.map(pass => {
    var made = copy pass
    if @layout.marks == :unmarked {
      made = Pass { ..@first, is_backward: pass.is_backward, mishap: :nothing }
    }

    if @layout.marks == :colors_alone { made.mishap = :nothing }
    takes_keyword = @layout.student_label == :keyword
      or (@layout.student_label == :both and made.student == :unnamed)
    if takes_keyword { made.student = @first.student }
    if @layout.student_label == :absent { made.student = :unnamed }
    made
  })
}

fn Pass.is_whole(self) -> Bool { @mishap == :nothing }

// The step that the meter was on for each row.
fn Pass.scanned_steps(self) -> List<Int> {
  var steps = List.filled_by(@hue.steps, step => step)
  if @mishap == :skipped_patch { _ = steps.remove(0) }
  if @mishap == :doubled_patch { steps.push(@hue.steps - 1) }
  if @is_backward { steps.reversed() } else { steps }
}

// A column's name, and a row's text in it.
type Cell = (Text, Text)

// The trailing digits say which pass and step a value came from.
fn Pass.reading(self, number: Int, step: Int) -> List<Cell> {
  lightness = @hue.lightness(step) + if step == 1 { @paint.lighter } else { 0 }
  painted = chroma - if step == 1 { @paint.duller } else { 0 }
  digits = "0000000{number}{step}0"
  [
    ("LAB_L", "{lightness}.{digits}"),
    ("LAB_A", "{if @hue.a < 0 { "-" } else { "+" }}{(@hue.a * painted).abs()}.{digits}"),
    ("LAB_B", "{if @hue.b > 0 { "" } else { "-" }}{(@hue.b * painted).abs()}.{digits}"),
    ("SPECTRAL_400", "0.{digits}"),
  ]
}

fn Layout.quoted(self, label: Str) -> Text {
  "\"{if @has_capitals { label.upper_ascii() } else { copy label }}\""
}

// The cells that say where row `at` of a pass is. The table has `rows_above` before that pass.
fn Sheet.place(self, pass: Pass, rows_above: Int, at: Int) -> List<Cell> {
  position = match @layout.marks {
    :names_up => "A{at + 1}"
    :names_down => "A{pass.scanned_steps().size - at}"
    :letters_up => "{"ABCDEFG".char_list()[at]}1"
    :letters_down => "1{"abcdefg".char_list()[pass.scanned_steps().size - 1 - at]}"
    :numbers => "{at + 1}"
    :strip_column | :unmarked | :colors_alone => "{rows_above + at + 1}"
  }

  is_in_keyword = @layout.student_label == :both and pass.student == @first.student
  [
    (@layout.position_column.name.upper_ascii(), position),
    ("STUDENT", @layout.quoted(if is_in_keyword { "" } else { pass.student.label })),
    ("SCALE", @layout.quoted(pass.hue.name)),
    ("STRIP", "s{rows_above}"),
    ("STEP", "{if @layout.has_steps_down { pass.scanned_steps().size - at } else { at + 1 }}"),
    ("RGB_R", "{at * 40}"),
    ("CMYK_K", "{at * 10}"),
  ]
}

// Whether a backward scan's rows say truly which steps they are.
fn Layout.numbers_backward_steps(self) -> Bool {
  if @has_other_columns { @has_steps_down } else { @marks is :names_down | :letters_down }
}

fn Layout.columns(self) -> List<Text> {
  var columns: List<Text> = [@position_column.name.upper_ascii(), "LAB_L", "LAB_A", "LAB_B"]
  if @student_label is :column | :both { columns.insert(0, "STUDENT") }
  if @marks == :strip_column { columns.push("STRIP") }
  if @has_scale_column { columns.push("SCALE") }
  if @has_other_columns { columns.append(["STEP", "RGB_R", "CMYK_K", "SPECTRAL_400"]) }
  if @column_order is some(seed) {
    var rng = random.new(seed)
    rng.shuffle(edit columns)
  }

  columns
}

// A pass's rows, if the meter went over these steps.
fn Sheet.rows(self, pass: Pass, number: Int, rows_above: Int, steps: [Int]) -> List<Text> {
  columns = @layout.columns()
  List.filled_by(steps.size, at => {
    cells = Map.of_pairs(@place(pass, rows_above, at) + pass.reading(number, steps[at]))
    var words = columns.map(name => copy cells[name])
    if @layout.has_comments { words.push("# read from step {steps[at]}") }
    words.join(if @layout.has_tabs { "\t" } else { " " })
  })
}

// The lines above the rows.
fn Sheet.head(self, row_count: Int) -> List<Text> {
  var lines = List<Text>()
  if @layout.has_comments { lines.append(["CGATS.17", "", "  # Print studio"]) }
  if @layout.student_label is :keyword | :both {
    lines.push("STUDENT {@layout.quoted(@first.student.label)}")
  }

  comment = if @layout.has_comments { " # from the studio's log" } else { "" }
  if @layout.has_row_count { lines.push("NUMBER_OF_SETS {row_count}{comment}") }
  lines + ["BEGIN_DATA_FORMAT {@layout.columns().join(" ")} END_DATA_FORMAT", "BEGIN_DATA"]
}

// Whether the pass at this place in the sheet is known to be scanned again. An unnamed one may be
// anybody's, unless it's in the same table under the same name. A STRIP column names each anew.
fn Sheet.is_repeated(self, at: Int, later_sheets: [Sheet]) -> Bool {
  pass = @passes()[at]
  if pass.student == :unnamed and @layout.marks == :strip_column { return false }
  var others: List<Pass> = copy @passes()[at + 1..]
  if pass.student != :unnamed {
    others.append(later_sheets.flat_map(sheet => sheet.passes()))
  }

  pass.is_whole() and others.any(later => Pass { ..later, is_backward: pass.is_backward } == pass)
}

// Whether no label comes between the pass at this place in the sheet and one of other paint.
fn Sheet.is_found_by_color(self, at: Int) -> Bool {
  passes = @passes()
  pass = passes[at]
  @layout.marks == :colors_alone and any index, other in passes {
    (other.hue != pass.hue or other.paint != pass.paint)
      and passes[min(at, index)..=max(at, index)].all(between => {
        between.student == pass.student
          and (between.hue == pass.hue or not @layout.has_scale_column)
      })
  }
}

// How each line that's said about a pass begins.
fn Pass.remarks(self, is_left_out: Bool, is_found: Bool) -> List<Text> {
  if not @is_whole() { return ["Not graded"] }
  if is_left_out { return ["Left out"] }
  var remarks = List<Text>()
  if @is_backward { remarks.push("Reversed") }
  if is_found { remarks.push("Found by its colors") }
  if @paint.lighter > 0 { remarks.push("Step 2 is too light") }
  if @paint.lighter < 0 { remarks.push("Step 2 is too dark") }
  if @paint.duller > 0 and @hue != :gray { remarks.push("Step 2 is too dull") }
  if @paint == :good { remarks.push("No step is too light") }
  remarks
}

// The lines of the meter's file, and what the command should make of them.
data Class {
  scanned: List<Text> = [],
  corrected: List<Text> = [],
  remarks: List<(Student, Text)> = [],
  // What's told of each correction beside a classmate's report.
  notices: List<(Student, Text)> = [],
}

fn class_of(sheets: [Sheet]) -> Class {
  var class = Class {}, number = 0
  for index, sheet in sheets {
    var scanned = List<Text>(), corrected = List<Text>()
    for at, pass in sheet.passes() {
      steps = pass.scanned_steps()
      rows = sheet.rows(pass, number, scanned.size, steps)
      is_left_out = sheet.is_repeated(at, sheets[index + 1..])
      is_found = sheet.is_found_by_color(at)
      if is_left_out {
        corrected.push("# swatch: left out a scan of {rows.size} rows, which a later scan repeats")
      } else if pass.is_whole() and pass.is_backward {
        corrected.push(
          "# swatch: scanned backward, so the readings of the next {rows.size} rows were reversed"
        )
        if sheet.layout.numbers_backward_steps() {
          corrected.append(rows.reversed())
        } else {
          corrected.append(sheet.rows(pass, number, scanned.size, steps.sorted()))
        }
      } else {
        if is_found {
          corrected.push("# swatch: found a strip of {rows.size} rows by its colors")
        }

        corrected.extend(rows)
      }

      above = class.scanned.size + sheet.head(0).size + scanned.size
      for remark in pass.remarks(is_left_out, is_found) {
        about = "{pass.hue.name} on lines {above + 1}-{above + rows.size}"
        class.remarks.push((pass.student, "{about}: {remark}"))
      }

      if is_left_out or (pass.is_whole() and pass.is_backward) {
        change = if is_left_out { "left out as a repeat" } else { "reversed" }
        whose = "{if pass.student == :unnamed { "an " } else { "" }}{pass.student.heading}"
        place = "lines {above + 1}-{above + rows.size}"
        class.notices.push((pass.student, "swatch: {change} for {whose} on {place}"))
      }

      scanned.extend(rows)
      number += 1
    }

    kept = corrected.count(line => not line.starts_with("#"))
    class.scanned.append(sheet.head(scanned.size) + scanned + ["END_DATA"])
    class.corrected.append(sheet.head(kept) + corrected + ["END_DATA"])
  }

  class
}

// The beginnings of the lines under this student's name, with the scale and the lines of the
// meter's file that each is about.
fn remarks_in(report: Str, student: Student) -> List<(Student, Text)> {
  var remarks = List<(Student, Text)>(), name = "", about = ""
  for line in report.lines() {
    beginning = line.cut(':').0.cut(',').0.cut_text(" in lines").0.trim()
    if not line.starts_with(" ") {
      name = line.lower_ascii()
    } else if not line.starts_with("    ") {
      about = "{beginning} on {line.cut_text(" on ").1 else "no lines"}"
    } else if name == student.heading and not beginning.starts_with("One of") {
      remarks.push((student, "{about}: {beginning}"))
    }
  }

  remarks
}

fn targets() -> Text {
  rows = Hue.all.flat_map(hue => List.filled_by(hue.steps, step => {
    "{hue.name} {hue.lightness(step)} {hue.a * chroma} {hue.b * chroma}"
  }))

  table_text("SCALE LAB_L LAB_A LAB_B", rows.join("\n"))
}

// The lines on standard error, in lower case and without their strips' names.
fn notices_in(stderr: Str) -> List<Text> {
  stderr.lines().map(line => {
    "{line.cut_last(':').0.lower_ascii()} on {line.cut_text(" on ").1 else "no lines"}"
  })
}

// Compares a student's own report with their part of the class's, as it would be cut out by hand.
fn check_own_report(sheets: [Sheet], class: Class, whole_report: Str, student: Student) {
  outcome = run_command("targets scans -o {student.name} --student '{student.heading}'")
  own = sheets.flat_map(sheet => sheet.passes()).filter(pass => pass.student == student)
  if student == :unnamed or own.is_empty() {
    stderr = "swatch: no student named {student.heading} in scans\n"
    expect outcome == CommandResult { exit_code: 2, stderr }
    expect read_file(student.name) is none
    return
  }

  parts = whole_report.trim_end().split_text("\n\n").map(part => "{part}\n")
  expect parts.filter(part => part.lower_ascii().starts_with("{student.heading}\n"))
    == [outcome.stdout]
  expect outcome.exit_code == if own.all(pass => pass.is_whole()) { 0 } else { 1 }
  expect read_file(student.name) == read_file("fixed")
  expect notices_in(outcome.stderr)
    == class.notices.filter(notice => notice.0 != student).map(notice => notice.1)
}

fn check_class(sheets: [Sheet], line_ending: Str) {
  class = class_of(sheets)
  is_all_whole = sheets.all(sheet => sheet.passes().all(pass => pass.is_whole()))
  files = [("targets", targets()), ("scans", class.scanned.join(line_ending) + line_ending)]
  scenarios.run(
    main.main,
    autostart: false,
    files: files.map(file => (file.0[..], file.1.bytes)),
    () => {
      outcome = run_command("targets scans -o fixed")
      expect outcome.exit_code == if is_all_whole { 0 } else { 1 }
      for student in Student.all {
        expect remarks_in(outcome.stdout, student)
          == class.remarks.filter(remark => remark.0 == student)
        check_own_report(sheets, class, outcome.stdout, student)
      }

      fixed = read_file("fixed") else panic("the file is saved")
      expect fixed == class.corrected.join(line_ending) + line_ending

      _ = run_command("targets fixed -o again")
      expect read_file("again") == fixed
    },
  )
}

test "the report and the corrected file match a model of the class" (
  first: Pass,
  others: List<Pass>,
) with scenarios {
  check_class([Sheet { layout: Layout {}, first, others }], "\n")
}

test "the outputs match the model if letters run along the strips, or only colors tell them apart" (
  first: Pass,
  others: List<Pass>,
) with scenarios {
  marks: Marks = each(:letters_up, :letters_down, :colors_alone)
  check_class([Sheet { layout: Layout { marks }, first, others }], "\n")
}

test "rows that moved whole don't run on into the next strip when they're read again"
    with scenarios {
  first = Pass { student: :ana, hue: :gray, paint: :good, is_backward: true, mishap: :nothing }
  next = Pass { ..first, hue: :blue, is_backward: false }
  check_class([Sheet { layout: Layout { marks: :names_down }, first, others: [next] }], "\n")
}

type Sheets = List<Sheet> where 1 <= it.size <= 4

test "the outputs match the model for several tables, each laid out its own way" (
  sheets: Sheets,
  is_windows: Bool,
) with scenarios {
  check_class(sheets, if is_windows { "\r\n" } else { "\n" })
}
