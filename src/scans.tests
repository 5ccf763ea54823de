import ./samples {
  Naming, color_table, counted_table, ends_with_number, gray_rows, review_file, three_grays,
  with_marks,
}

// What becomes of unmarked rows of these grays.
fn outline(lightnesses: [Int]) -> Text {
  rows = lightnesses.map(lightness => "{lightness} 0 0")
  reviewed = review_file(three_grays, color_table("", rows))
  reviewed.map(scan => "{scan.strip.patches.size} {scan.is_graded()}").join(", ")
}

test "passes over one strip are told apart, even with nothing to mark them" {
  expect outline([20, 50, 80, 21, 51, 81]) == "3 false, 3 true"
  expect outline([20, 50, 80, 81, 51, 21, 19, 50, 80]) == "3 false, 3 false, 3 true"
}

test "different strips with nothing to mark them are told apart, if each patch is within 20 of its step" {
  expect outline([20, 50, 80, 20, 60, 80]) == "3 true, 3 true"
  expect outline([20, 50, 80, 100, 70, 0]) == "3 true, 3 true"
}

test "a long strip that's neither passes nor pieces is left whole, and isn't graded" {
  expect outline([20, 20, 50, 50, 80, 80]) == "6 false"
  expect outline([20, 50, 80, 20, 71, 80]) == "6 false"
  expect outline([20, 50, 80, 20, 50]) == "5 false"
}

// The strip that these names would put a scan in, if it had a table to itself.
table strip_named_by(naming: Naming) -> Str {
  :strip_a                   => "A"
  :strip_b                   => "b"
  :letters                   => "7"
  :letters_last              => "8"
  :plain or :words or :empty => ""
}

test "an unnamed scan is left out just for a later one of its own strip, whatever is beside it" (
  namings: List<Naming>,
  is_marked: Bool,
  has_row_ids: Bool,
) {
  rows = gray_rows("Paper 95") + namings.flat_map(naming => {
    gray_rows("{naming.cell(1)} 20, {naming.cell(2)} 50, {naming.cell(3)} 80")
  })

  // The first scan is always marked off from the Paper row.
  first_rows = List.filled_by(if is_marked { namings.size } else { 1 }, at => "{2 + 3 * at}")
  text = with_marks(counted_table("SAMPLE_NAME", rows, has_row_ids), first_rows)
  reviewed = review_file(three_grays, text)
  expect reviewed[1..].map(scan => scan.is_graded()) == List.filled_by(namings.size, at => {
    namings[at + 1..].all(later => strip_named_by(later) != strip_named_by(namings[at]))
  })
}

// Which of these unnamed scans of one paint are graded, if each is marked off beside a Paper row.
fn graded_beside_paper(scans: [Str]) -> List<Bool> {
  rows = scans.map(names => {
    cells = names.words().list()
    "# swatch: strip\n{cells[0]} 20 0 0\n{cells[1]} 50 0 0\n{cells[2]} 80 0 0"
  })

  text = color_table("SAMPLE_NAME", gray_rows("Paper 95") + rows)
  review_file(three_grays, text)[1..].map(scan => scan.is_graded())
}

test "a scan whose names are those of several strips only repeats one that has the same" {
  expect graded_beside_paper(["A1 A2 B1", each("A1 A2 A3", "1 2 3", "A1 A2 C1")]) == [true, true]
  expect graded_beside_paper(["A1 a2 B1", "a1 A2 b1"]) == [false, true]
}

// A gray scale of each length from 2 to 12, so that any piece of a strip has one to fit.
const every_length: List<Text> = List
  .filled_by(11, index => {
    List.filled_by(index + 2, step => "Gray{index + 2} {40 + 3 * step} 0 0")
  })
  .join([])

type Steps = Int where 3 <= it <= 9

// Each of these picks a patch between the first and the last, to be read once more or skipped.
type Slips = List<u8> where 1 <= it.size <= 3

test "a scan that read patches again on its way stays whole, and is matched to no scale" (
  steps: Steps,
  slips: Slips,
  counts_down: Bool,
  is_backward: Bool,
  is_labeled: Bool,
) {
  visited = (List.filled_by(steps, at => at) + slips.map(slip => 1 + slip % (steps - 2))).sorted()
  rows = visited.map(at => {
    number = if counts_down { steps - at } else { at + 1 }
    step = if is_backward { steps - 1 - at } else { at }
    "A{number} {40 + 3 * step} 0 0"
  })

  // The label names the scale that it has come to be as long as.
  label = if is_labeled { "SCALE Gray{rows.size}\n" } else { "" }
  reviewed = review_file(every_length, label + color_table("SAMPLE_NAME", rows))
  expect reviewed.all(scan => scan.verdict is not :matched(_, _))
  expect reviewed.map(scan => scan.strip.patches.size) == [rows.size]
}

// Ana's scans, where her rows have these names and follow her classmates'. Each row is the next
// step of a gray, so that any part of them fits some scale.
fn scans_beside(classmates: [Naming], names: [Text], has_row_ids: Bool) -> List<Scan> {
  others = classmates.flat_map(naming => [1, 2].map(number => "Ben {naming.cell(number)}"))
  cells = others + names.map(name => "Ana {name}")
  rows = List.filled_by(cells.size, at => "{cells[at]} {40 + 3 * max(at - others.size, 0)} 0 0")
  text = counted_table("STUDENT SAMPLE_NAME", rows, has_row_ids)
  review_file(every_length, text).filter(scan => scan.strip.labels.student == "Ana")
}

test "no part of a scan that read patches again is graded, whatever a classmate's rows are named" (
  steps: Steps,
  slips: Slips,
  counts_down: Bool,
  classmates: List<Naming>,
  has_row_ids: Bool,
) {
  own: Naming = each(:strip_a, :plain, :letters, :letters_last)
  numbers =
    (List.filled_by(steps, at => at + 1) + slips.map(slip => 2 + slip % (steps - 2))).sorted()
  names = numbers.map(number => own.cell(number))
  found = scans_beside(classmates, if counts_down { names.reversed() } else { names }, has_row_ids)
  expect found.all(scan => scan.verdict is not :matched(_, _))
}

type Number = Int where 1 <= it <= 3
type Names = List<(Naming, Number)> where 1 <= it.size <= 10

test "no graded scan has a numbered name twice in a row, however it and the table are named" (
  drawn: Names,
  doubled_at: u8,
  classmates: List<Naming>,
  has_row_ids: Bool,
) {
  var names = drawn.map(((naming, number)) => naming.cell(number))
  at = doubled_at % names.size
  names.insert(at, copy names[at])
  for scan in scans_beside(classmates, names, has_row_ids) {
    if scan.verdict is not :matched(_, _) { continue }
    cells = scan.strip.patches.map(patch => copy patch.row.cells[2])
    for index in 1..cells.size {
      expect not (ends_with_number(cells[index]) and cells[index] == cells[index - 1])
    }
  }
}

test "a scan that skipped patches on its way is a miscount of its own scale" (
  steps: Steps,
  slips: Slips,
  first_number: u8,
  counts_down: Bool,
  is_backward: Bool,
  has_paper_row: Bool,
) {
  visited =
    List.filled_by(steps, at => at).filter(at => slips.all(slip => at != 1 + slip % (steps - 2)))
  rows = visited.map(at => {
    number = first_number + if counts_down { steps - 1 - at } else { at }
    step = if is_backward { steps - 1 - at } else { at }
    "Ana A{number} {40 + 3 * step} 0 0"
  })

  paper = if has_paper_row { gray_rows("Studio Paper 95") } else { [] }
  verdict = review_file(every_length, color_table("STUDENT SAMPLE_NAME", rows + paper))[0].verdict

  // If what's left counts evenly, as A1 A3 A5 does, nothing shows that a patch is missing.
  if List.filled_by(visited.size, at => at * visited[1]) == visited {
    expect verdict is :matched(_, _)
  } else {
    expect verdict == :miscounted(steps - 2)
  }
}

// The verdicts on Ana's grays of these numbers and lightnesses, as in "1 40, 2 43", among scales of
// 3, 4 and 7 steps.
fn numbered_verdicts(listed: Str) -> List<Verdict> {
  targets = every_length.filter(row => row.cut(' ').0 is "Gray3" | "Gray4" | "Gray7")
  text = "STUDENT Ana\n" + color_table("SAMPLE_ID", gray_rows(listed))
  review_file(targets, text).map(scan => scan.verdict)
}

test "a strip that skipped a patch isn't cut into passes, and no pass may skip one" {
  expect numbered_verdicts("1 40, 2 43, 3 46, 5 40, 6 43, 7 46") == [:miscounted(2)]
  expect numbered_verdicts("1 40, 2 43, 4 49, 21 40, 22 43, 24 49") is [:miscounted(_)]

  // This gap is between the passes, and spans no scale.
  expect numbered_verdicts("1 40, 2 43, 3 46, 21 40, 22 43, 23 46")
    is [:matched(_, _), :matched(_, _)]
}

test "a pass that skipped a patch isn't graded, whatever the other is named" (
  own: Naming,
  other: (Naming, Naming),
  is_first: Bool,
) {
  skipping = "{own.cell(1)} 40, {own.cell(2)} 43, {own.cell(4)} 46"
  rest = "Black 40, {other.0.cell(2)} 43, {other.1.cell(3)} 46"
  found = numbered_verdicts(if is_first { "{skipping}, {rest}" } else { "{rest}, {skipping}" })
  expect found.all(verdict => verdict is not :matched(_, _)) == own.has_numbers()
}

test "letters are patch numbers in a pass that has no A of its own" {
  expect numbered_verdicts("A1 40, B1 43, C1 46, E1 40, F1 43, H1 46") is [:miscounted(_)]
}

test "the widest gap that numbers can have spans no scale" {
  expect numbered_verdicts("0 40, 1 43, {Int.max_value()} 46") is [:matched(_, _)]
}

// The sizes of the strips that are found by their colors. Both files are given as for `gray_rows`.
fn piece_sizes(assigned: Str, listed: Str, keyword: Str = "") -> List<Int> {
  text = "{keyword}\n" + color_table("SAMPLE_ID", gray_rows(listed))
  reviewed = review_file(gray_rows(assigned), text)
  reviewed.filter(scan => scan.kind is :piece(_)).map(scan => scan.strip.patches.size)
}

const dark_and_light = "Dark 10, Dark 20, Dark 30, Light 80, Light 90"

test "one patch is never a piece, even if a scale has one step" {
  expect piece_sizes("{dark_and_light}, Middle 55", "1 10, 2 20, 3 30, 4 55, 5 80, 6 90") == []
}

test "a piece is held to its SCALE label" {
  expect piece_sizes(dark_and_light, "1 10, 2 20, 3 30, 4 80, 5 90") == [3, 2]
  expect piece_sizes(dark_and_light, "1 10, 2 20, 3 30, 4 80, 5 90", "SCALE Dark") == []

  alike = "Two 40, Two 50, Three 40, Three 45, Three 50"
  listed = "1 40, 2 45, 3 50, 4 40, 5 49, 6 50"
  expect piece_sizes(alike, listed, each("", "SCALE Blue")) == []
  expect piece_sizes(alike, listed, "SCALE Three") == [3, 3]
}

test "a piece has to be within 20 of the scale, and in the direction, that it's graded by" {
  // The second strip is within 20 backward, but that isn't clearly better.
  flat = "Flat 48, Flat 52"
  expect piece_sizes(flat, "1 48, 2 52, 3 68, 4 60") == [2, 2]
  expect piece_sizes(flat, "1 48, 2 52, 3 69, 4 60") == []

  // The first is within 20 of Other at each patch, but nearer to Dark on average.
  other = "Other 25, Other 35, Other 45"
  listed = "1 10, 2 20, 3 51, 4 80, 5 90"
  expect piece_sizes("{other}, Light 80, Light 90", listed) == [3, 2]
  expect piece_sizes("{other}, {dark_and_light}", listed) == []
}

test "neither a run nor a piece may have doubled or skipped a patch" {
  expect piece_sizes(dark_and_light, "1 10, 2 20, 3 30, 3 80, 4 90") == []

  in_piece = "1 10, 2 20, 4 30, 5 80, 6 90"
  expect piece_sizes(dark_and_light, in_piece) == [3, 2]
  expect piece_sizes("{dark_and_light}, Four 10, Four 20, Four 25, Four 30", in_piece) == []

  between = "1 10, 2 20, 3 30, 5 80, 6 90"
  six = "Six 10, Six 20, Six 30, Six 55, Six 80, Six 90"
  expect piece_sizes(dark_and_light, between) == [3, 2]
  expect piece_sizes("{dark_and_light}, {six}", between) == []
}

test "a piece goes by its own numbers, though other rows of the run have none" {
  scales = "{dark_and_light}, Four 10, Four 20, Four 25, Four 30"
  expect piece_sizes(scales, "A1 10, A2 20, A3 30, Pale 80, White 90") == [3, 2]
  expect piece_sizes(scales, "A1 10, A2 20, {each("A4", "A1", "B3")} 30, Pale 80, White 90") == []
  expect piece_sizes(scales, "A1 10, A2 20, A2 20, A3 30, Pale 80, White 90") == []
}

test "a pass whose names share a number has read no patch twice" {
  expect numbered_verdicts("Black 40, Gray 43, White 46, B3 40, B7 43, C7 46")
    is [:matched(_, _), :matched(_, _)]
}

test "pieces replace a scale that's matched whole from exactly two thirds, and 2 less" {
  halves = "Dark 10, Dark 20, Light 70, Light 80"
  listed = "1 10, 2 20, 3 70, 4 80"
  expect piece_sizes("{halves}, Four 10, Four 28, Four 70, Four 80", listed) == [2, 2]
  expect piece_sizes("{halves}, Four 10, Four 27.999999, Four 70, Four 80", listed) == []

  smudged = "1 15, 2 25, 3 75, 4 85"
  expect piece_sizes("{halves}, Four 0, Four 20, Four 70, Four 80", smudged) == [2, 2]
  expect piece_sizes("{halves}, Four 0.000001, Four 20, Four 70, Four 80", smudged) == []
}

fn scales_matched(assigned: Str, listed: Str) -> List<Int?> {
  text = color_table("SAMPLE_ID", gray_rows(listed))
  review_file(gray_rows(assigned), text).map(scan => scan.scale())
}

test "passes replace a scale that's matched whole if they fit any better, even under a name" {
  listed = "A1 10, A2 20, A3 10, A4 20"
  twice = "Two 10, Two 20, Four 10, Four 20, Four 10"
  expect scales_matched("{twice}, Four 20.000001", listed) == [0, 0]
  expect scales_matched("{twice}, Four 20", listed) == [1]
}

test "of two ways to make passes that fit as well, the first scale's is taken" {
  listed = "1 10, 2 20, 3 10, 4 20, 5 10, 6 20, 7 10, 8 20"
  (two, four) = ("Two 10, Two 20", "Four 10, Four 20, Four 10, Four 20")
  expect scales_matched("Pale 80, Pale 90, {two}, {four}", listed) == [1, 1, 1, 1]
  expect scales_matched("Pale 80, Pale 90, {four}, {two}", listed) == [1, 1]
}
