import ./samples { color_table, gray_rows, review_file }

// The sizes of the strips that are found by their colors. Both files are given as for `gray_rows`.
fn piece_sizes(assigned: Str, listed: Str, keyword: Str = "") -> List<Int> {
  text = "{keyword}\n" + color_table("SAMPLE_ID", gray_rows(listed))
  reviewed = review_file(gray_rows(assigned), text)
  reviewed.filter(scan => scan.kind is :piece(_)).map(scan => scan.strip.patches.size)
}

const dark_and_light = "Dark 10, Dark 20, Dark 30, Light 80, Light 90"

test "one patch is never a piece, even if a scale has one step" {
  expect piece_sizes("{dark_and_light}, Middle 55", "1 10, 2 20, 3 30, 4 55, 5 80, 6 90") == []
}

test "a piece is held to its SCALE label" {
  expect piece_sizes(dark_and_light, "1 10, 2 20, 3 30, 4 80, 5 90") == [3, 2]
  expect piece_sizes(dark_and_light, "1 10, 2 20, 3 30, 4 80, 5 90", "SCALE Dark") == []

  alike = "Two 40, Two 50, Three 40, Three 45, Three 50"
  listed = "1 40, 2 45, 3 50, 4 40, 5 49, 6 50"
  expect piece_sizes(alike, listed, each("", "SCALE Blue")) == []
  expect piece_sizes(alike, listed, "SCALE Three") == [3, 3]
}

test "a piece has to be within 20 of the scale, and in the direction, that it's graded by" {
  // The second strip is within 20 backward, but that isn't clearly better.
  flat = "Flat 48, Flat 52"
  expect piece_sizes(flat, "1 48, 2 52, 3 68, 4 60") == [2, 2]
  expect piece_sizes(flat, "1 48, 2 52, 3 69, 4 60") == []

  // The first is within 20 of Other at each patch, but nearer to Dark on average.
  other = "Other 25, Other 35, Other 45"
  listed = "1 10, 2 20, 3 51, 4 80, 5 90"
  expect piece_sizes("{other}, Light 80, Light 90", listed) == [3, 2]
  expect piece_sizes("{other}, {dark_and_light}", listed) == []
}

test "neither a run nor a piece may have doubled or skipped a patch" {
  expect piece_sizes(dark_and_light, "1 10, 2 20, 3 30, 3 80, 4 90") == []

  in_piece = "1 10, 2 20, 4 30, 5 80, 6 90"
  expect piece_sizes(dark_and_light, in_piece) == [3, 2]
  expect piece_sizes("{dark_and_light}, Four 10, Four 20, Four 25, Four 30", in_piece) == []

  between = "1 10, 2 20, 3 30, 5 80, 6 90"
  six = "Six 10, Six 20, Six 30, Six 55, Six 80, Six 90"
  expect piece_sizes(dark_and_light, between) == [3, 2]
  expect piece_sizes("{dark_and_light}, {six}", between) == []
}

test "a piece goes by its own numbers, though other rows of the run have none" {
  scales = "{dark_and_light}, Four 10, Four 20, Four 25, Four 30"
  expect piece_sizes(scales, "A1 10, A2 20, A3 30, Pale 80, White 90") == [3, 2]
  expect piece_sizes(scales, "A1 10, A2 20, {each("A4", "A1", "B3")} 30, Pale 80, White 90") == []
  expect piece_sizes(scales, "A1 10, A2 20, A2 20, A3 30, Pale 80, White 90") == []
}

test "pieces replace a scale that's matched whole from exactly two thirds, and 2 less" {
  halves = "Dark 10, Dark 20, Light 70, Light 80"
  listed = "1 10, 2 20, 3 70, 4 80"
  expect piece_sizes("{halves}, Four 10, Four 28, Four 70, Four 80", listed) == [2, 2]
  expect piece_sizes("{halves}, Four 10, Four 27.999999, Four 70, Four 80", listed) == []

  smudged = "1 15, 2 25, 3 75, 4 85"
  expect piece_sizes("{halves}, Four 0, Four 20, Four 70, Four 80", smudged) == [2, 2]
  expect piece_sizes("{halves}, Four 0.000001, Four 20, Four 70, Four 80", smudged) == []
}
