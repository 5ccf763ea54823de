expect parse_coordinate("50.10") == 50.1
expect parse_coordinate("-3,25") == -3.25
expect parse_coordinate("+1.5E1") == 15
expect parse_coordinate("0.12345678901234567890") == 0.123457

test "what isn't a color coordinate is refused" {
  expect parse_coordinate(each("", "-", "nan", "inf", "1,000.5", "1000.1", "1e300", "5x")) is none
}

expect Lab { lightness: 50, a: -30, b: 40 }.chroma() == 50

test "distances are those of CIE 1994" {
  gray = Lab { lightness: 50, a: 0, b: 0 }
  red = Lab { lightness: 50, a: 40, b: 0 }
  expect distance(gray, Lab { lightness: 53, a: 0, b: 4 }) == 5
  expect distance(gray, red) == 40
  expect distance(red, gray) == 14.285714            // 40 / (1 + 0.045 * 40)
  expect distance(red, Lab { ..red, a: -40 }) == 50  // 80 / (1 + 0.015 * 40)
}

test "the furthest colors have a distance" {
  low = Lab { lightness: -1000, a: each(-1000, 0), b: each(-1000, 0) }
  expect distance(low, Lab { lightness: 1000, a: 1000, b: 1000 }) > 2000
}

test "only another color is at a distance" (first: Lab, second: Lab) {
  expect distance(first, first) == 0
  expect distance(first, second) >= (first.lightness - second.lightness).abs()
}
