import ./samples {
  Naming, color_table, counted_table, ends_with_number, every_length, gray_rows, review_file,
}

type Steps = Int where 3 <= it <= 9

// Each of these picks a patch between the first and the last, to be read once more or skipped.
type Slips = List<u8> where 1 <= it.size <= 3

test "a scan that read patches again on its way stays whole, and is matched to no scale" (
  steps: Steps,
  slips: Slips,
  counts_down: Bool,
  is_backward: Bool,
  is_labeled: Bool,
) {
  visited = (List.filled_by(steps, at => at) + slips.map(slip => 1 + slip % (steps - 2))).sorted()
  rows = visited.map(at => {
    number = if counts_down { steps - at } else { at + 1 }
    step = if is_backward { steps - 1 - at } else { at }
    "A{number} {40 + 3 * step} 0 0"
  })

  // The label names the scale that it has come to be as long as.
  label = if is_labeled { "SCALE Gray{rows.size}\n" } else { "" }
  reviewed = review_file(every_length, label + color_table("SAMPLE_NAME", rows))
  expect reviewed.all(scan => scan.verdict is not :matched(_, _))
  expect reviewed.map(scan => scan.strip.patches.size) == [rows.size]
}

// Ana's scans, where her rows have these names and follow her classmates'. Each row is the next
// step of a gray, so that any part of them fits some scale.
fn scans_beside(classmates: [Naming], names: [Text], has_row_ids: Bool) -> List<Scan> {
  others = classmates.flat_map(naming => [1, 2].map(number => "Ben {naming.cell(number)}"))
  cells = others + names.map(name => "Ana {name}")
  rows = List.filled_by(cells.size, at => "{cells[at]} {40 + 3 * max(at - others.size, 0)} 0 0")
  text = counted_table("STUDENT SAMPLE_NAME", rows, has_row_ids)
  review_file(every_length, text).filter(scan => scan.strip.labels.student == "Ana")
}

test "no part of a scan that read patches again is graded, whatever a classmate's rows are named" (
  steps: Steps,
  slips: Slips,
  counts_down: Bool,
  classmates: List<Naming>,
  has_row_ids: Bool,
) {
  own: Naming = each(:strip_a, :plain, :letters, :letters_last)
  numbers =
    (List.filled_by(steps, at => at + 1) + slips.map(slip => 2 + slip % (steps - 2))).sorted()
  names = numbers.map(number => own.cell(number))
  found = scans_beside(classmates, if counts_down { names.reversed() } else { names }, has_row_ids)
  expect found.all(scan => scan.verdict is not :matched(_, _))
}

type Number = Int where 1 <= it <= 3
type Names = List<(Naming, Number)> where 1 <= it.size <= 10

test "no graded scan has a numbered name twice in a row, however it and the table are named" (
  drawn: Names,
  doubled_at: u8,
  classmates: List<Naming>,
  has_row_ids: Bool,
) {
  var names = drawn.map(((naming, number)) => naming.cell(number))
  at = doubled_at % names.size
  names.insert(at, copy names[at])
  for scan in scans_beside(classmates, names, has_row_ids) {
    if scan.verdict is not :matched(_, _) { continue }
    cells = scan.strip.patches.map(patch => copy patch.row.cells[2])
    for index in 1..cells.size {
      expect not (ends_with_number(cells[index]) and cells[index] == cells[index - 1])
    }
  }
}

test "a scan that skipped patches on its way is a miscount of its own scale" (
  steps: Steps,
  slips: Slips,
  first_number: u8,
  counts_down: Bool,
  is_backward: Bool,
  has_paper_row: Bool,
) {
  visited =
    List.filled_by(steps, at => at).filter(at => slips.all(slip => at != 1 + slip % (steps - 2)))
  rows = visited.map(at => {
    number = first_number + if counts_down { steps - 1 - at } else { at }
    step = if is_backward { steps - 1 - at } else { at }
    "Ana A{number} {40 + 3 * step} 0 0"
  })

  paper = if has_paper_row { gray_rows("Studio Paper 95") } else { [] }
  verdict = review_file(every_length, color_table("STUDENT SAMPLE_NAME", rows + paper))[0].verdict

  // If what's left counts evenly, as A1 A3 A5 does, nothing shows that a patch is missing.
  if List.filled_by(visited.size, at => at * visited[1]) == visited {
    expect verdict is :matched(_, _)
  } else {
    expect verdict == :miscounted(steps - 2)
  }
}

test "the widest gap that numbers can have spans no scale" {
  text = color_table("SAMPLE_ID", gray_rows("0 40, 1 43, {Int.max_value()} 46"))
  expect review_file(every_length, text).map(scan => scan.verdict) is [:matched(_, _)]
}
