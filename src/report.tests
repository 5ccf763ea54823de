import ./cgats { Row }
import ./color { Coordinate, Units }

// The chromas that are quoted for a patch and its target, if both have these millionths.
fn quoted_chromas(a: Int, b: Int) -> List<Text> {
  lab = Lab { lightness: 50, a: Coordinate(Units.units(a)), b: Coordinate(Units.units(b)) }
  patch = Patch {
    row: Row { line: 1, cells: [], comment: "" },
    color: lab,
    written_lightness: "50",
  }

  fault_text(:too_dull, patch, patch)
    .trim_prefix("too dull: chroma ")
    .split_text(", target ")
    .map(number => copy number)
}

type Hundredths = Int where 1 <= it < 100_000

test "a chroma is quoted to the nearest hundredth, however near halfway it is" (
  hundredths: Hundredths,
  b: u16,
) {
  halfway = 10_000 * hundredths + 5000
  a = each(halfway - 2..=halfway + 1)
  for quoted in quoted_chromas(a, b) {
    shown = (Units.read(quoted) else panic("it's a number")).units
    expect (shown - 5000).pow(2) <= a.pow(2) + Int(b).pow(2) <= (shown + 5000).pow(2)
  }
}

test "an exact tie goes the way of its nearest float" {
  expect quoted_chromas(20_305_000, 0) == ["20.30", "20.30"]
  expect quoted_chromas(12_183_000, -16_244_000) == ["20.30", "20.30"]
  expect quoted_chromas(0, 20_125_000) == ["20.13", "20.13"]
}
