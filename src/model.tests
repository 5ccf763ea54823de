// Makes up a class whose work is known, and checks that the command finds out just that. The
// expected answers come from how each strip was made, and use none of the program's rules.
import server/scenarios { read_file, run_command }
import ./main
import ./samples { table_text }

type Student = ana | ben

table Hue | a: Int {
  gray    | 0
  red     | 60
}

// What the student did to the second of four steps. Any two of these look different.
table Paint | lighter: Int | duller: Int {
  good      | 0            | 0
  light     | 7            | 0
  dark      | -7           | 0
  muddy     | -14          | 10
}

type Mishap = nothing | skipped_patch | doubled_patch

data Pass { student: Student, hue: Hue, paint: Paint, is_backward: Bool, mishap: Mishap }

const lightnesses = [15, 40, 65, 90]

fn Pass.is_whole(self) -> Bool { @mishap == :nothing }

// In the order of the steps. The trailing digits say which pass and step a value came from.
fn Pass.readings(self, number: Int) -> List<Text> {
  var readings = List<Text>()
  for step, target in lightnesses {
    lightness = target + if step == 1 { @paint.lighter } else { 0 }
    a = if step == 1 and @hue == :red { @hue.a - @paint.duller } else { @hue.a }
    readings.push("{lightness}.0000000{number}{step}0 +{a} -0.00")
  }

  match @mishap {
    :nothing => readings
    :skipped_patch => copy readings[1..]
    :doubled_patch => readings + [readings[3]]
  }
}

fn Pass.rows(self, readings: [Text]) -> List<Text> {
  List.filled_by(readings.size, at => "{@student.name} A{at + 1} {readings[at]}")
}

fn is_repeated(passes: [Pass], at: Int) -> Bool {
  pass = passes[at]
  pass.is_whole()
    and passes[at + 1..].any(later => Pass { ..later, is_backward: pass.is_backward } == pass)
}

// How each line that's said about a pass begins.
fn Pass.remarks(self, is_left_out: Bool) -> List<Text> {
  if not @is_whole() { return ["Not graded"] }
  if is_left_out { return ["Left out"] }
  var remarks = List<Text>()
  if @is_backward { remarks.push("Reversed") }
  if @paint.lighter > 0 { remarks.push("Step 2 is too light") }
  if @paint.lighter < 0 { remarks.push("Step 2 is too dark") }
  if @paint.duller > 0 and @hue == :red { remarks.push("Step 2 is too dull") }
  if @paint == :good { remarks.push("No step is too light") }
  remarks
}

// The beginnings of the lines under this student's name, with the scale that each is about.
fn remarks_in(report: Str, student: Student) -> List<Text> {
  var remarks = List<Text>(), name = "", scale = ""
  for line in report.lines() {
    beginning = line.cut(':').0.cut(',').0.trim()
    if not line.starts_with(" ") {
      name = line
    } else if not line.starts_with("    ") {
      scale = beginning
    } else if name == student.name and not beginning.starts_with("One of") {
      remarks.push("{scale}: {beginning}")
    }
  }

  remarks
}

fn targets() -> Text {
  rows = Hue.all.flat_map(hue => lightnesses.map(lightness => "{hue.name} {lightness} {hue.a} 0"))
  table_text("SCALE LAB_L LAB_A LAB_B", rows.join("\n"))
}

fn measured(rows: [Text]) -> Text {
  "NUMBER_OF_SETS {rows.size}\n"
    + table_text("STUDENT SAMPLE_NAME LAB_L LAB_A LAB_B", rows.join("\n"))
}

test "the report and the corrected file match a model" (first: Pass, others: List<Pass>)
    with scenarios {
  passes: List<Pass> = [first] + others
  var scanned = List<Text>(), expected = List<Text>(), changes = 0
  for at, pass in passes {
    readings = pass.readings(at)
    rows = pass.rows(if pass.is_backward { readings.reversed() } else { readings })
    scanned.extend(rows)
    if not pass.is_whole() {
      expected.extend(rows)
    } else if is_repeated(passes, at) {
      changes += 1
    } else {
      expected.extend(pass.rows(readings))
      if pass.is_backward { changes += 1 }
    }
  }

  files = [("targets", targets()), ("scans", measured(scanned))]
  scenarios.run(
    main.main,
    autostart: false,
    files: files.map(file => (file.0[..], file.1.bytes)),
    () => {
      outcome = run_command("targets scans -o fixed")
      expect outcome.exit_code == if passes.all(pass => pass.is_whole()) { 0 } else { 1 }
      for student in Student.all {
        var remarks = List<Text>()
        for at, pass in passes {
          if pass.student != student { continue }
          for remark in pass.remarks(is_repeated(passes, at)) {
            remarks.push("{pass.hue.name}: {remark}")
          }
        }

        expect remarks_in(outcome.stdout, student) == remarks
      }

      fixed = read_file("fixed") else panic("the file is saved")
      expect fixed.lines().filter(line => not line.starts_with("#")) == measured(expected).lines()
      expect fixed.count("# swatch:") == changes

      _ = run_command("targets fixed -o again")
      expect read_file("again") == fixed
    },
  )
}
