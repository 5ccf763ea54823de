import ./samples {
  Naming, color_table, counted_table, ends_with_number, gray_rows, review_file, table_text,
  three_grays,
}

fn correct(text: Str) -> Text { write(cgats.parse(text), review_file(three_grays, text)) }

const columns = "SAMPLE_ID RGB_R LAB_L LAB_A LAB_B SPECTRAL_400"

test "whole readings move with their digits, and names and device values stay" {
  scanned = """
    A1\t51\t080.10\t-0.00\t+.5\t0.61230  # glossy
    A2  128  5E1  "0"  0,10  0.2
    A3 204 20.123456789012345678 1. 0 n/a
    """
  expected = """
    # swatch: scanned backward, so the readings of the next 3 rows were reversed
    A1\t51\t20.123456789012345678\t1.\t0\tn/a
    A2 128 5E1 "0" 0,10 0.2
    A3 204 080.10 -0.00 +.5 0.61230 # glossy
    """
  expect correct(table_text(columns, scanned)) == table_text(columns, expected)
}

const reversal = "# swatch: scanned backward, so the readings of the next 3 rows were reversed"

test "rows that count down to 1 move whole, with their spacing and their comments" {
  rows = [
    "A3\t204\t080.10\t0\t0\tx  # glossy",
    `  "a2"  128  5E1  "0"  0,10  y`,
    "A01 51 20. 0 0 z",
  ]
  expect correct(table_text(columns, rows.join("\n")))
    == table_text(columns, "{reversal}\n{rows.reversed().join("\n")}")
}

// What's beside the darkest reading, once a backward scan of rows with these cells is corrected.
fn beside_darkest(names: Str, cells: [Str]) -> Text {
  rows = List.filled_by(cells.size, at => "{cells[at]} {80 - 30 * (at % 3)} 0 0")
  text = correct(color_table(names, rows))
  line = text.lines().first_where(line => line.ends_with(" 20 0 0")) else panic("a scan is kept")
  line.trim_suffix(" 20 0 0")
}

test "numbers that don't count down by ones to 1 stay in place" {
  cells = each(["4", "3", "2"], ["2", "1", "0"], ["5", "3", "1"], ["3.5", "2.5", "1.5"])
  expect beside_darkest(each("SAMPLE_ID", "STEP"), cells) == cells[0]
}

test "a STEP column's numbers are taken in place of the patches'" {
  expect beside_darkest("SAMPLE_ID STEP", ["N3 1", "N2 2", "N1 3"]) == "N3 1"
  expect beside_darkest("SAMPLE_ID STEP", ["A3 x", "A2 y", "A1 z"]) == "A3 x"
  expect beside_darkest("SAMPLE_ID STEP", [`A1 "3"`, "A2 2,0", "A3 1.0"]) == "A3 1.0"
}

test "a pass, or a strip beside a row such as Paper, goes by its own numbers" {
  expect beside_darkest("STEP", ["3", "2", "1", "3", "2", "1"]) == "1"
  expect beside_darkest("SAMPLE_ID", ["6", "5", "4", "3", "2", "1"]) == "1"
  expect beside_darkest("STRIP SAMPLE_ID", ["a A3", "a A2", "a A1", "b Paper"]) == "a A1"
}

// Whether a name comes twice in a row, while the numbered names on either side count through it
// along its strip. Each number has one digit, so one strip's names sort as their numbers do.
fn doubles_patch_mid_scan(names: [Text]) -> Bool {
  for at in 1..names.size {
    name = names[at]
    if name != names[at - 1] or not ends_with_number(name) { continue }
    before = names[..at - 1].last_where(other => ends_with_number(other)) else continue
    after = names[at + 1..].first_where(other => ends_with_number(other)) else continue
    is_one_strip = [before, after].all(other => other[..other.size - 1] == name[..name.size - 1])
    if is_one_strip and (before < name < after or before > name > after) { return true }
  }

  false
}

test "passes are left as they were if a patch is doubled where they meet, and the count goes on" {
  // The second pass's A7 is meant as a letter along strip 7, but reads as a patch of strip A.
  rows = gray_rows(`"" 80, A2 50, A3 20, A3 80, "" 50, A7 20, A1 80, A2 50, A3 20`)
  scanned = color_table("SAMPLE_NAME", rows)
  expect doubles_patch_mid_scan(rows.map(row => copy row.cut(' ').0))
  expect correct(scanned) == scanned
}

test "the last pass is corrected by its own numbers, unless any names double a patch mid-scan" (
  earlier: List<(Naming, Naming, Naming)>,
  own: Naming,
  counts_down: Bool,
  has_row_ids: Bool,
) {
  // The empty name keeps the others from dividing the passes.
  var cells: List<Text> = [`""`, "A2", "A3"]
  for names in earlier {
    cells.append([names.0.cell(3), names.1.cell(2), names.2.cell(1)])
  }

  cells.append(List.filled_by(3, at => own.cell(if counts_down { 3 - at } else { at + 1 })))

  // Of two columns that only count, SAMPLE_NAME is the one that's used.
  rows = List.filled_by(cells.size, at => "{cells[at]} {80 - 30 * (at % 3)} 0 0")
  scanned = "STUDENT Ana\n" + counted_table("SAMPLE_NAME", rows, has_row_ids)
  text = correct(scanned)
  if doubles_patch_mid_scan(cells) {
    expect text == scanned
    return
  }

  kept = cgats.parse(text).tables[0].rows
  expect kept.map(row => row.cells[2]) == ["20", "50", "80"]
  numbers = if counts_down and not own.has_numbers() { [3, 2, 1] } else { [1, 2, 3] }
  expect kept.map(row => row.cells[1]) == numbers.map(number => own.cell(number))
}

test "all else is kept as it was, even a backward strip that's a patch short" {
  rows = "  A1  1 20 0 0 x\n# wet\n\nA2 1 50 0 0 x \nA3 1 80 0 0 x\nB1 1 80 0 0 x\nB2 1 20 0 0 x"
  text = "IT8.7/2\nODD  \"a  b\" # c\n{table_text(columns, rows)}# end\n".replace(
    "\n",
    each("\n", "\r\n"),
  )
  expect correct(text) == text
}

test "a repeated scan is left out, and its own table's row count follows" {
  first = table_text(columns, "A1 0 80 0 0 x\nA2 0 50 0 0 x\nA3 0 20 0 0 x\nB1 0 9 90 9 x")
  second = "STUDENT Ana\nNUMBER_OF_SETS 3\n"
    + table_text(columns, "A1 0 21 0 0 y\nA2 0 51 0 0 y\nA3 0 81 0 0 y")
  rest = "# swatch: left out a scan of 3 rows, which a later scan repeats\nB1 0 9 90 9 x"
  expect correct("STUDENT Ana\nNUMBER_OF_SETS 4\n{first}{second}")
    == "STUDENT Ana\nNUMBER_OF_SETS 1\n{table_text(columns, rest)}{second}"
}

test "the strips on either side of one that was left out stay apart" {
  short = "A 20 0 0\nA 80 0 0"
  whole = "B 20 0 0\nB 50 0 0\nB 80 0 0"
  text = correct(table_text("STRIP LAB_L LAB_A LAB_B", [short, whole, short, whole].join("\n")))
  expect strips.read_strips(cgats.parse(text)).map(strip => strip.patches.size) == [2, 2, 3]
}

const finding = "# swatch: found a strip of 3 rows by its colors"

test "each strip that's found by its colors gets just one comment, and goes by its own numbers" {
  kept = " 6  20.0 0 0 # wet\n5\t50 0 0\n\n4 80 0 0"
  scanned = "9 20 0 0\n8 50 0 0\n7 80 0 0\n# dry\n{kept}\n3 80 0 0\n2 60 0 0\n1 20 0 0"
  expected = "# swatch: left out a scan of 3 rows, which a later scan repeats\n# dry\n"
    + "{finding}\n{kept}\n{reversal}\n1 20 0 0\n2 60 0 0\n3 80 0 0"
  expect correct(table_text("SAMPLE_ID LAB_L LAB_A LAB_B", scanned))
    == table_text("SAMPLE_ID LAB_L LAB_A LAB_B", expected)
}

test "a strip that was found by its colors doesn't lose a row to the next when it's read again" {
  run = "6 20 0 0\n5 50 0 0\n4 80 0 0\n3 20 0 0\n2 60 0 0\n1 80 0 0"
  next = "2 20 0 0\n3 40 0 0\n4 80 0 0"
  text = correct(table_text("SAMPLE_ID LAB_L LAB_A LAB_B", "{run}\n{next}"))
  expect text.count(finding) == 2
  expect strips.read_strips(cgats.parse(text)).map(strip => strip.patches.size) == [3, 3, 3]
}

// Some text that a meter might write, as one cell.
fn as_cell(text: Str) -> Text {
  inside = text.replace("\n", "\t").replace("\r", "#")
  is_bare = not inside.is_empty() and inside.find_in(ascii_set(" \t\"#")) is none
  if is_bare { inside } else { "\"" + inside.replace("\"", "\"\"") + "\"" }
}

test "a reversed row reads back as the cells that were moved" (dark: Text, light: Text) {
  notes = [as_cell(dark), `""`, as_cell(light)]
  scanned = "A1 80.0 0 0 {notes[2]} # \"wet\nA2\t50 0 0 {notes[1]}\nA3 020 0 0 {notes[0]}"
  text = correct(table_text("SAMPLE_ID LAB_L LAB_A LAB_B NOTE", scanned))
  expect cgats.parse(text).tables[0].rows == [
    Row { line: 4, cells: ["A1", "020", "0", "0", notes[0]], comment: "" },
    Row { line: 5, cells: ["A2", "50", "0", "0", notes[1]], comment: "" },
    Row { line: 6, cells: ["A3", "80.0", "0", "0", notes[2]], comment: "# \"wet" },
  ]
}

test "a corrected row count keeps its comment" {
  scan = "A1 0 20 0 0 x\nA2 0 50 0 0 x\nA3 0 80 0 0 x"
  text = correct("NUMBER_OF_SETS 6 # still wet\n" + table_text(columns, "{scan}\n{scan}"))
  expect text.lines()[0] == "NUMBER_OF_SETS 3 # still wet"
}
