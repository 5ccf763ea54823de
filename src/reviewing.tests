import ./samples {
  Naming, color_table, counted_table, gray_rows, review_file, three_grays, with_marks,
}

// The strip that these names would put a scan in, if it had a table to itself.
table strip_named_by(naming: Naming) -> Str {
  :strip_a                   => "A"
  :strip_b                   => "b"
  :letters                   => "7"
  :letters_last              => "8"
  :plain or :words or :empty => ""
}

test "an unnamed scan is left out just for a later one of its own strip, whatever is beside it" (
  namings: List<Naming>,
  is_marked: Bool,
  has_row_ids: Bool,
) {
  rows = gray_rows("Paper 95") + namings.flat_map(naming => {
    gray_rows("{naming.cell(1)} 20, {naming.cell(2)} 50, {naming.cell(3)} 80")
  })

  // The first scan is always marked off from the Paper row.
  first_rows = List.filled_by(if is_marked { namings.size } else { 1 }, at => "{2 + 3 * at}")
  text = with_marks(counted_table("SAMPLE_NAME", rows, has_row_ids), first_rows)
  reviewed = review_file(three_grays, text)
  expect reviewed[1..].map(scan => scan.is_graded()) == List.filled_by(namings.size, at => {
    namings[at + 1..].all(later => strip_named_by(later) != strip_named_by(namings[at]))
  })
}

// Which of these unnamed scans of one paint are graded, if each is marked off beside a Paper row.
fn graded_beside_paper(scans: [Str]) -> List<Bool> {
  rows = scans.map(names => {
    cells = names.words().list()
    "# swatch: strip\n{cells[0]} 20 0 0\n{cells[1]} 50 0 0\n{cells[2]} 80 0 0"
  })

  text = color_table("SAMPLE_NAME", gray_rows("Paper 95") + rows)
  review_file(three_grays, text)[1..].map(scan => scan.is_graded())
}

test "a scan whose names are those of several strips only repeats one that has the same" {
  expect graded_beside_paper(["A1 A2 B1", each("A1 A2 A3", "1 2 3", "A1 A2 C1")]) == [true, true]
  expect graded_beside_paper(["A1 a2 B1", "a1 A2 b1"]) == [false, true]
}
