// Lists every way to cut a short strip of grays, and chooses among them by README.md's words. Only
// matching one uncut part to its scale is left to the program.
import random { Rng }
import ./color { Coordinate }
import ./matching
import ./samples { color_table, grays, numbered, review_file }

type Grays = List<Int>

// Some patches that are matched to a scale. Their lightnesses are in the order of its steps.
data Part { scale: Int, painted: Grays, errors: List<Int> }

fn matched(scales: [Grays], lightnesses: [Int]) -> Part? {
  targets = scales.map(steps => grays(steps.map(step => Coordinate(step))))
  verdict = matching.recognize(targets, grays(lightnesses.map(patch => Coordinate(patch))))
  :matched(fit, direction) = verdict else return none
  painted = if direction is :reversed(_) { lightnesses.reversed() } else { copy lightnesses }
  errors = List.filled_by(painted.size, step => (painted[step] - scales[fit.scale][step]).abs())
  Part { scale: fit.scale, painted, errors }
}

// Every way to cut them into matched parts of at least two patches.
fn all_ways(scales: [Grays], lightnesses: [Int]) -> List<List<Part>> {
  if lightnesses.is_empty() { return [[]] }
  var ways = List<List<Part>>()
  for size in 2..=lightnesses.size {
    first = matched(scales, lightnesses[..size]) else continue
    ways.append(all_ways(scales, lightnesses[size..]).map(rest => [first] + rest))
  }

  ways
}

fn are_passes(way: [Part]) -> Bool {
  last = way[way.size - 1]
  way.all(
    pass => pass.scale == last.scale
      and every step, lightness in pass.painted { (lightness - last.painted[step]).abs() <= 3 }
  )
}

fn total_error(way: [Part]) -> Int { way.sum(part => part.errors.sum()) }

// The sizes of the scans that the strip should be taken for.
fn expected_sizes(scales: [Grays], lightnesses: [Int], has_name: Bool) -> List<Int> {
  size = lightnesses.size
  whole = matched(scales, lightnesses).map(part => part.errors.sum())
  ways = all_ways(scales, lightnesses).filter(way => way.size > 1)
  by_color = ways.filter(way => way.all(part => part.errors.all(error => error <= 20)))
  passes = ways.filter(way => are_passes(way)).sorted_by(way => (total_error(way), way[0].scale))
  if passes.first() is some(way) {
    if whole is some(error) and total_error(way) >= error { return [size] }
    return way.map(part => part.painted.size)
  }

  [way] = by_color else return [size]
  if has_name { return [size] }
  if whole is some(error)
      and (3 * total_error(way) > 2 * error or error - total_error(way) < 2 * size) {
    return [size]
  }

  way.map(part => part.painted.size)
}

fn actual_sizes(scales: [Grays], lightnesses: [Int], has_name: Bool) -> List<Int> {
  targets = List.filled_by(scales.size, at => scales[at].map(step => "S{at} {step} 0 0")).join([])
  rows = numbered(if has_name { "A" } else { "" }, lightnesses.map(lightness => "{lightness} 0 0"))
  review_file(targets, color_table("SAMPLE_ID", rows)).map(scan => scan.strip.patches.size)
}

// Each is moved by up to an amount that's often small, or nothing, so that there are ties.
fn smudged(edit rng: Rng, lightnesses: [Int]) -> Grays {
  most = [0, 0, 1, 2, 5, 9, 25][rng.below(7)]
  lightnesses.map(lightness => lightness - most + rng.below(2 * most + 1))
}

test "a strip is graded whole, as passes or as pieces, just as listing every way says" (seed: u32) {
  var rng = random.new(seed)
  for _ in 0..20 {
    var scales = List.filled_by(1 + rng.below(2), _ => {
      List.filled_by(2 + rng.below(2), _ => rng.below(100))
    })

    parts = List.filled_by(2 + rng.below(3), _ => {
      steps = scales[rng.below(scales.size)]
      if rng.below(4) == 0 { steps.reversed() } else { copy steps }
    })

    // Other scales may be like the whole strip, or like its first two parts.
    for count in [2, parts.size] {
      if rng.below(3) > 0 { scales.push(smudged(edit rng, parts[..count].join([]))) }
    }

    rng.shuffle(edit scales)
    lightnesses = smudged(edit rng, parts.join([]))
    has_name = rng.below(4) == 0
    expect (scales, lightnesses, actual_sizes(scales, lightnesses, has_name))
      == (scales, lightnesses, expected_sizes(scales, lightnesses, has_name))
  }
}
