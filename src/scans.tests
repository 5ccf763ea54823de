import ./cgats
import ./samples { table_text }

// Reviews unmarked rows of these grays against a scale of 20, 50 and 80.
fn outline(lightnesses: [Int]) -> Text {
  targets = table_text("SCALE LAB_L LAB_A LAB_B", "Gray 20 0 0\nGray 50 0 0\nGray 80 0 0")
  rows = lightnesses.map(lightness => "{lightness} 0 0").join("\n")
  found = strips.read_strips(cgats.parse(table_text("LAB_L LAB_A LAB_B", rows)))
  reviewed = review(assignment.read_scales(cgats.parse(targets)), found)
  reviewed.map(scan => "{scan.strip.patches.size} {scan.is_graded()}").join(", ")
}

test "passes over one strip are told apart, even with nothing to mark them" {
  expect outline([20, 50, 80, 21, 51, 81]) == "3 false, 3 true"
  expect outline([20, 50, 80, 81, 51, 21, 19, 50, 80]) == "3 false, 3 false, 3 true"
}

test "any other long strip is left whole, and isn't graded" {
  expect outline([20, 20, 50, 50, 80, 80]) == "6 false"
  expect outline([20, 50, 80, 20, 60, 80]) == "6 false"
  expect outline([20, 50, 80, 20, 50]) == "5 false"
}
