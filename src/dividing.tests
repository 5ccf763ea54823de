import ./samples { color_table, review_file, three_grays }

// What becomes of unmarked rows of these grays.
fn outline(lightnesses: [Int]) -> Text {
  rows = lightnesses.map(lightness => "{lightness} 0 0")
  reviewed = review_file(three_grays, color_table("", rows))
  reviewed.map(scan => "{scan.strip.patches.size} {scan.is_graded()}").join(", ")
}

test "passes over one strip are told apart, even with nothing to mark them" {
  expect outline([20, 50, 80, 21, 51, 81]) == "3 false, 3 true"
  expect outline([20, 50, 80, 81, 51, 21, 19, 50, 80]) == "3 false, 3 false, 3 true"
}

test "different unmarked strips are told apart, if each patch is within 20 of its step" {
  expect outline([20, 50, 80, 20, 60, 80]) == "3 true, 3 true"
  expect outline([20, 50, 80, 100, 70, 0]) == "3 true, 3 true"
}

test "a long strip that's neither passes nor pieces is left whole, and isn't graded" {
  expect outline([20, 20, 50, 50, 80, 80]) == "6 false"
  expect outline([20, 50, 80, 20, 71, 80]) == "6 false"
  expect outline([20, 50, 80, 20, 50]) == "5 false"
}
