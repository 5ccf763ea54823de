import ./color { Coordinate }
import ./samples { grays }

fn scan(lightnesses: [Coordinate], student: Str = "ana", scale: Int = 0) -> Reading? {
  Reading { owner: :named(student), scale, colors: grays(lightnesses) }
}

test "the last of several scans replaces the others" {
  expect replacements([scan([20, 80]), none, scan([21, 79]), scan([23, 77])]) == [3, none, 3, none]
}

test "a strip with one step changed is kept" {
  expect replacements([scan([20, 80]), scan([20, 83.01])]) == [none, none]
}

test "small differences don't add up from scan to scan" {
  expect replacements([scan([20]), scan([22]), scan([24])]) == [none, 2, none]
}

test "another student's strip, or one for another scale, is no repeat" {
  expect replacements([scan([20]), scan([20], "ben"), scan([20], scale: 1)]) == [none, none, none]
}
