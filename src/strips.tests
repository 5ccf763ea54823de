import ./samples { color_table }

// Gives each row the same color.
fn labeled(columns: Str, rows: [Str]) -> Text {
  color_table(columns, rows.map(row => "{row} 50 0 0"))
}

// Each strip as student/name/size.
fn outline(text: Str) -> Text {
  found = read_strips(cgats.parse(text))
  found.map(strip => "{strip.labels.student}/{strip.labels.strip}/{strip.patches.size}").join(" ")
}

test "patch names give strips, and a name that starts again gives another scan" {
  column = each("SAMPLE_LOC", "SAMPLE_NAME", "SAMPLE_ID")
  expect outline(labeled(column, ["A9", "A10", "B1", "B2", "B1", "b2", "\"Red 1\"", "Red-2"]))
    == "/A/2 /B/2 /B/2 /Red/2"
}

test "patch names are preferred to numbers, whichever column has them" {
  expect outline(labeled("SAMPLE_NAME SAMPLE_ID", ["1 A1", "2 B2"])) == "/A/1 /B/1"
  expect outline(labeled("SAMPLE_NAME SAMPLE_ID", ["A1 1", "B2 2"])) == "/A/1 /B/1"
  expect outline(labeled("SAMPLE_NAME SAMPLE_ID", ["1 A1", "2 B1"])) == "/1/2"
  expect outline(labeled("SAMPLE_NAME SAMPLE_ID", ["A1 1", "B1 2"])) == "/1/2"
}

test "plain numbers divide strips only where they start again" {
  expect outline(labeled("SAMPLE_ID", ["1", "2", "4", "1", "2"])) == "//3 //2"
}

test "names that aren't all positions divide nothing" {
  expect outline(labeled("SAMPLE_NAME", ["black", "gray2", "gray1", "white"])) == "//4"
  expect outline(labeled("SAMPLE_NAME", [`"5R 4/8"`, `"5R 5/12"`, `"5R 6/10"`])) == "//3"
}

fn named(listed: Str) -> Text { labeled("SAMPLE_NAME", listed.words().list()) }

test "where letters run along the strips, the numbers name them" {
  column = each("SAMPLE_LOC", "SAMPLE_NAME", "SAMPLE_ID")
  expect outline(labeled(column, ["A1", "b01", `"1C"`, "2c", "2b", "2a", "C2", "B2", "A2"]))
    == "/1/3 /2/3 /2/3"
}

test "letters only run along strips with an A, more shared numbers, and no other kind of name" {
  expect outline(named("A1 B1 C1 C2")) == "/1/3 /2/1"
  expect outline(named("A1 B1 B2")) == "/A/1 /B/2"
  expect outline(named("B1 C1 D1")) == "/B/1 /C/1 /D/1"
  expect outline(named("5R 5Y 5G")) == "//3"
  expect outline(named("A1 B1 C1 A2 B2 Paper")) == "//6"
  expect outline(named("A1 B1") + named("A1 A2")) == "/1/2 /A/2"
}

test "a strip is read as its whole column is, whatever its own names are like" {
  lettered = read_strips(cgats.parse(named("A1 B1 B1 C1 B2 C2 E2")))
  expect lettered[0].names.doubled?.number == 2 and lettered[1].names.numbers == [2, 3, 5]

  rows = ["x A1", "x B1", "x D1", "y Paper"]
  expect read_strips(cgats.parse(labeled("STRIP SAMPLE_NAME", rows)))[0].names.numbers == [1, 1, 1]
}

test "a strip's numbers may count down" {
  expect outline(labeled("SAMPLE_NAME", ["N9", "N5", "N1", "N9", "N5", "N1"])) == "/N/3 /N/3"
}

test "a change of student, strip or scale begins a strip" {
  rows = ["Ana 1 x", "ANA 1 x", "Ana 2 x", "Ben 2 x", "Ben 2 y", "Ana 1 x"]
  expect outline(labeled("STUDENT STRIP SCALE", rows)) == "Ana/1/2 Ana/2/1 Ben/2/1 Ben/2/1 Ana/1/1"
}

test "a keyword labels the rows of its own table that have no label" {
  first = labeled("STUDENT", [`""`, "Ben"])
  expect outline("STUDENT Ana\n{first}{first}") == "Ana//1 Ben//1 //1 Ben//1"
}

test "a stray patch doesn't take the first patch of the scan after it" {
  expect outline(labeled("SAMPLE_NAME", ["A3", "A1", "A2", "A3", "A4", "A5"])) == "/A/1 /A/5"
  expect outline(labeled("SAMPLE_NAME", ["A1", "A2", "A3", "A3", "A1", "A2", "A3"]))
    == "/A/3 /A/1 /A/3"
  expect outline(labeled("SAMPLE_ID", ["1", "2", "3", "1", "3", "2", "1"])) == "//3 //1 //3"
}

test "a scan keeps its last patch, unless the next is longer and counts evenly from it" {
  expect outline(labeled("SAMPLE_ID", ["1", "2", "3", "2", "1"])) == "//3 //2"
  expect outline(labeled("SAMPLE_NAME", ["N9", "N5", "N1", "N2", "N4", "N6", "N8"])) == "/N/3 /N/4"
}

test "a strip that was reversed has no more rows than its note says" {
  text = labeled("SAMPLE_NAME", ["A1", "A2", "A3", "A4", "A3", "A2", "A1"])
  expect outline(text) == "/A/4 /A/3"
  for (count, expected) in [(3, "/A/3 /A/4"), (5, "/A/4 /A/3"), (0, "/A/4 /A/3")] {
    note = "# swatch: scanned backward, so the readings of the next {count} rows were reversed"
    expect outline(text.replace("BEGIN_DATA\n", "BEGIN_DATA\n{note}\n")) == expected
  }
}

// The strips of a file whose patches have these numbers. The first is on line 3.
fn numbered(numbers: [Int]) -> List<Strip> {
  rows = numbers.map(number => "A{number} 50 0 0")
  read_strips(cgats.parse(color_table("SAMPLE_NAME", rows)))
}

type Steps = Int where 3 <= it <= 9

// What a student does with the meter, whose numbers may count either way.
type Attempt =
  | whole(is_down: Bool)
  | abandoned(is_down: Bool, u8)
  | with_doubled_patch(is_down: Bool, u8)
  | one_patch(u8)

fn counted(steps: Steps, is_down: Bool) -> List<Int> {
  List.filled_by(steps, at => if is_down { steps - at } else { at + 1 })
}

fn Attempt.numbers(self, steps: Steps) -> List<Int> {
  match self {
    :whole(is_down) => counted(steps, is_down)
    :abandoned(is_down, drawn) => copy counted(steps, is_down)[..1 + drawn % (steps - 1)]
    :with_doubled_patch(is_down, drawn) => {
      all = counted(steps, is_down)
      all[..=drawn % steps] + all[drawn % steps..]
    }
    :one_patch(drawn) => [1 + drawn % steps]
  }
}

test "a whole scan is one strip, whatever was read before and after it" (
  steps: Steps,
  first: Attempt,
  others: List<Attempt>,
) {
  attempts: List<Attempt> = [first] + others
  numbers = attempts.flat_map(attempt => attempt.numbers(steps))
  found = numbered(numbers)

  // The rows are searched, since pieces can add up to a whole scan. If two whole scans share a
  // row, the earlier one has it.
  var at = 0
  while at < numbers.size {
    if [true, false].any(is_down => numbers[at..].starts_with(counted(steps, is_down))) {
      lines = List.filled_by(steps, step => 3 + at + step)
      expect found.any(strip => strip.patches.map(patch => patch.row.line) == lines)
      at += steps
    } else {
      at += 1
    }
  }
}

type Letter = Int where 0 <= it <= 3
type Number = Int where 1 <= it <= 4

test "a piece is read as its rows would be alone, even beside a row such as Paper" (
  first: (Letter, Number),
  others: List<(Letter, Number)>,
  is_one_letter: Bool,
) {
  drawn: List<(Letter, Number)> = [first] + others
  names = drawn.map(((letter, number)) => {
    "{["", "A", "a", "B"][if is_one_letter { first.0 } else { letter }]}{number}"
  })

  run = read_strips(cgats.parse(named("Paper {names.join(" ")}")))[0]
  for size in 1..=min(names.size, 6) {
    alone = read_strips(cgats.parse(named(names[..size].join(" "))))
    expect run.holds_together(1, 1 + size) == (alone.size == 1)
    piece = run.part(1, 1 + size)
    if alone is [only] {
      expect piece.names.numbers == only.names.numbers and piece.names.doubled == only.names.doubled
    }
  }
}

// The doubled patch of a strip that has these cells for SAMPLE_LOC and SAMPLE_NAME, beside a Paper
// row.
fn doubled_among(cells: [Str]) -> Doubled? {
  rows = cells.map(names => "Ana {names}") + ["Studio Paper Paper"]
  text = color_table("STUDENT SAMPLE_LOC SAMPLE_NAME", rows.map(row => "{row} 50 0 0"))
  read_strips(cgats.parse(text))[0].names.doubled
}

fn doubled_name(listed: Str) -> Doubled? {
  cells = listed.words().map(name => "x {name}")
  doubled_among(cells.map(names => names[..]))
}

test doubled_name {
  "A1 a02 A-2 A3"           => Doubled { number: 2, is_mid_scan: true }
  "1A 1B 1B 1C"             => Doubled { number: 2, is_mid_scan: true }
  "A1 Gray A3 A3 A4"        => Doubled { number: 3, is_mid_scan: true }
  `A2 A3 A3 "" A7`          => Doubled { number: 3, is_mid_scan: true }
  "A1 A2 A2 A1 B1 B3 B3 B4" => Doubled { number: 3, is_mid_scan: true }
  "A1 A2 A3 A3 A2 A1"       => Doubled { number: 3, is_mid_scan: false }
  "Black A2 A2 White"       => Doubled { number: 2, is_mid_scan: false }
  "A2 A2 A2"                => Doubled { number: 2, is_mid_scan: false }
  "A1 A2 B2 B3"             => none
  "A2 Gray A2"              => none
  "Gray Gray 5R 5R"         => none
}

test "under one STRIP label, a number twice in a row is doubled, whatever its letters" {
  rows = ["x A1", "x A2", "x B2", "x B3"]
  found = read_strips(cgats.parse(labeled("STRIP SAMPLE_NAME", rows)))
  expect found.map(strip => strip.names.doubled) == [Doubled { number: 2, is_mid_scan: true }]
}

test "any column may show a doubled patch, unless it only names the strips" {
  expect doubled_among(["A1 1", "A2 2", "A3 2", "A4 3"])?.number == 2
  expect doubled_among(["1 B1", "2 B1", "3 1", "4 1"])?.number == 1
  expect doubled_among(["A1 7", "A2 7", "A3 7"]) is none
  expect doubled_among(["A1 Gray1", "A2 Gray1", "B1 Gray2", "B2 Gray2"]) is none
}
