// CIELAB colors, and how far apart they look.

// Six places are more than a meter resolves. They're exact, so a step that's just at a tolerance
// isn't pushed over it by rounding.
pub type Units = Decimal(6)

// Real colors are within about 150 of zero. Meters do give a lightness a little outside 0 to 100.
pub type Coordinate = Units where -1000 <= it <= 1000

// No two colors within those bounds are further apart than this.
pub type Distance = Units where 0 <= it <= 4000

pub data Lab { lightness: Coordinate, a: Coordinate, b: Coordinate }

// Accepts a decimal comma too, which some meters write in some countries.
pub fn parse_number(text: Str) -> F64? { text.replace(",", ".").to_float() }

pub fn parse_coordinate(text: Str) -> Coordinate? {
  number = try parse_number(text)
  Coordinate.of(try Units.from_float(number, :half_even))
}

// How vivid the color is: its distance from gray, rounded down to six places.
pub fn Lab.chroma(self) -> Units {
  spec squared = @a.units * @a.units + @b.units * @b.units
  claim 0 <= result <= 1500
  claim result.units * result.units <= squared < (result.units + 1) * (result.units + 1)

  Units.units((@a.units * @a.units + @b.units * @b.units).isqrt())
}

// The prover follows rounding through a product, but not through `powi`.
fn square(value: F64) -> F64 { value * value }

// The CIE 1994 color difference, with the weights for graphic arts. It forgives a loss of chroma
// more the more vivid the reference is, so a dull red stays nearer to red than to gray.
pub fn distance(reference: Lab, sample: Lab) -> Distance {
  claim never panics
  claim if sample == reference { result == 0 }
  claim if (reference.lightness - sample.lightness).abs() > 3.1 { result > 3 }

  chroma = F64(reference.chroma())
  lightness_gap = F64(reference.lightness - sample.lightness)
  chroma_gap = chroma - F64(sample.chroma())
  flat_squared = square(F64(reference.a - sample.a)) + square(F64(reference.b - sample.b))

  // Rounding can take this just below zero when the hues are the same.
  hue_squared = max(flat_squared - square(chroma_gap), 0.0)
  squared = square(lightness_gap)
    + square(chroma_gap / (1.0 + 0.045 * chroma))
    + hue_squared / square(1.0 + 0.015 * chroma)
  prove 0.0 <= chroma <= 1501.0
  prove -2001.0 <= lightness_gap <= 2001.0
  prove -1502.0 <= chroma_gap <= 1502.0
  prove 0.0 <= flat_squared <= 8.1e6
  prove 0.0 <= hue_squared <= 8.2e6
  prove 0.0 <= squared <= 1.5e7
  prove 0.0 <= (squared.sqrt() * 1e6).round() <= 3.9e9
  spec is_far = (reference.lightness - sample.lightness).abs() > 3.1
  prove if reference.lightness - sample.lightness > 3.1 { lightness_gap >= 3.09 }
  prove if reference.lightness - sample.lightness < -3.1 { lightness_gap <= -3.09 }
  prove if is_far { square(lightness_gap) >= 9.5 }
  prove if is_far { squared >= 9.4 }
  prove if is_far { (squared.sqrt() * 1e6).round() >= 3.05e6 }
  millionths = (squared.sqrt() * 1e6).round().to_int(0, 4_000_000_000)
    else panic("coordinates are bounded, so their distance is")
  Units.units(millionths)
}

// Shows a computed value to two places. Measured values are shown by their own text instead.
pub fn rounded(value: Units) -> Text { F64(value).to_fixed(2) }

// Shows the chroma to two places. If cutting it to six made it look like a tie, it's past halfway.
pub fn Lab.rounded_chroma(self) -> Text {
  chroma = @chroma()
  if chroma.units * chroma.units == @a.units * @a.units + @b.units * @b.units {
    return rounded(chroma)
  }

  rounded(chroma.round(2, :half_up) else panic("a chroma is at most 1500"))
}
