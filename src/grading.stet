// Decides what's wrong with one painted step.
import ./color { Lab, Units }

pub type Tolerance = Units where it >= 0, "can't be negative"

pub data Tolerances { lightness: Tolerance, chroma: Tolerance }

pub type Fault = too_light | too_dark | too_dull

pub fn faults(target: Lab, painted: Lab, allowed: Tolerances) -> List<Fault> {
  claim result.has(:too_light) == (painted.lightness > target.lightness + allowed.lightness)
  claim result.has(:too_dark) == (painted.lightness < target.lightness - allowed.lightness)
  claim result.has(:too_dull) == (painted.chroma() < target.chroma() - allowed.chroma)

  // Nobody is sent both ways at once, faulted for a perfect step, or told to brighten a gray.
  claim not (result.has(:too_light) and result.has(:too_dark))
  claim if painted == target { result.is_empty() }
  claim if target.a == 0 and target.b == 0 { not result.has(:too_dull) }

  var found = List<Fault>()
  if painted.lightness - target.lightness > allowed.lightness { found.push(:too_light) }
  if target.lightness - painted.lightness > allowed.lightness { found.push(:too_dark) }
  if target.chroma() - painted.chroma() > allowed.chroma { found.push(:too_dull) }
  found
}
