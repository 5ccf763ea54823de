// Decides which scale a strip was painted for, and which way round it was scanned.
import ./color { Lab, Units }

// A strip that's further than this from a scale, on average, isn't an attempt at it.
const match_limit: Units = 20

// How much more a strip has to resemble a scale of another length to be taken for a miscount.
const miscount_margin: Units = 5

// A strip that fits better backward by no more than this isn't worth a warning.
const doubt_margin: Units = 1

// A fit is only clearly better if its average falls by at least this.
const clear_margin: Units = 2

// `average` is the mean distance from a step's target to its patch.
pub data Fit { scale: Int, average: Units }

// A reversed strip's patches are graded, and written, last to first. Each case with a value holds
// the average of the direction that was turned down.
pub type Direction =
  | as_scanned
  | doubtful(backward: Units)  // It's left as scanned, since backward is only a little better.
  | reversed(forward: Units)

pub type Verdict = matched(Fit, Direction) | miscounted(scale: Int) | unrecognized

fn mean(distances: [Units]) -> Units {
  require distances.size > 0

  // It's within half a millionth of the exact mean.
  spec total = distances.sum(distance => distance.units)
  claim -distances.size <= 2 * (result.units * distances.size - total) <= distances.size

  distances.sum().div(distances.size, :half_even)
}

fn average_distance(targets: [Lab], colors: [Lab]) -> Units {
  // This is what keeps a strip from being stretched or cut to fit.
  proved require targets.size == colors.size
  claim result >= 0
  claim if colors == targets { result == 0 }

  mean(List.filled_by(targets.size, step => color.distance(targets[step], colors[step])))
}

// The nearest scale to these colors in this order, of those with a step for each of them.
fn best_fit(scales: [List<Lab>], colors: [Lab]) -> Fit? {
  claim (result is none) == scales.all(targets => targets.size != colors.size)
  claim if result is some(fit) {
    0 <= fit.scale < scales.size
      and scales[fit.scale].size == colors.size
      and fit.average == average_distance(scales[fit.scale], colors)
  }

  claim if result is some(fit) {
    every targets in scales {
      if targets.size == colors.size { fit.average <= average_distance(targets, colors) }
    }
  }

  var best: Fit? = none
  for scale, targets in scales {
    if targets.size != colors.size { continue }
    average = average_distance(targets, colors)
    if best is some(fit) and fit.average <= average { continue }
    best = Fit { scale, average }
  }

  best
}

// Whether reversing or dividing a strip gains enough. The differences are averages, or else totals
// over `patches`. The ratio keeps a badly painted strip as it is, and the margin one that fits
// nearly as well either way.
pub fn is_clearly_better(proposed: Units, current: Units, patches: Int = 1) -> Bool {
  claim result
    == (3 * proposed.units <= 2 * current.units
      and proposed.units + 2_000_000 * patches <= current.units)

  proposed * 3 <= current * 2 and current - proposed >= clear_margin * patches
}

// The two directions compete over all the scales. So if the assignment has a scale and its mirror
// image, a strip is taken as scanned.
fn orient(scales: [List<Lab>], colors: [Lab]) -> (Fit, Direction)? {
  forward = try best_fit(scales, colors)
  backward = try best_fit(scales, colors.reversed())
  if is_clearly_better(backward.average, forward.average) {
    (backward, :reversed(forward.average))
  } else if backward.average < forward.average - doubt_margin {
    (forward, :doubtful(backward.average))
  } else {
    (forward, :as_scanned)
  }
}

// How unlike a scale some colors are, whatever their order and number: the average distance from
// a patch to its nearest target, or from a target to its nearest patch, whichever is more. It names
// the scale of a strip that isn't graded. It also decides whether a strip that's as long as some
// scale is graded, or is a miscount of another.
fn unlikeness(targets: [Lab], colors: [Lab]) -> Units {
  claim result >= 0

  from_patches =
    colors.filter_map(patch => targets.map(target => color.distance(target, patch)).min())
  from_targets =
    targets.filter_map(target => colors.map(patch => color.distance(target, patch)).min())
  max(mean(from_patches), mean(from_targets))
}

spec fn is_candidate(targets: [Lab], steps: Int?) -> Bool {
  if steps is some(count) { targets.size == count } else { true }
}

// The scale that some colors are most like, whatever their order and number, if they're like any.
// With `steps`, only the scales that have that many are tried.
pub fn likeliest_scale(scales: [List<Lab>], colors: [Lab], steps: Int? = none) -> Int? {
  claim (result is none) == every targets in scales {
    not is_candidate(targets, steps) or unlikeness(targets, colors) > 20
  }

  // No other is more like them, and no earlier one is as like.
  claim if result is some(scale) {
    0 <= scale < scales.size
      and is_candidate(scales[scale], steps)
      and every other, targets in scales {
        if is_candidate(targets, steps) {
          unlikeness(scales[scale], colors) <= unlikeness(targets, colors)
            and (other >= scale or unlikeness(scales[scale], colors) < unlikeness(targets, colors))
        }
      }
  }

  var best: (Int, Units)? = none
  for scale, targets in scales {
    invariant if best is some((chosen, least)) {
      0 <= chosen < scale and least == unlikeness(scales[chosen], colors) and least <= match_limit
    }

    invariant every other in 0..scale {
      if is_candidate(scales[other], steps) {
        match best {
          none => unlikeness(scales[other], colors) > match_limit
          some((chosen, least)) => least <= unlikeness(scales[other], colors)
            and (other >= chosen or least < unlikeness(scales[other], colors))
        }
      }
    }

    if steps is some(count) and targets.size != count { continue }
    distance = unlikeness(targets, colors)
    if distance > match_limit or (best is some((_, least)) and least <= distance) { continue }
    best = (scale, distance)
  }

  best.map(((scale, _)) => scale)
}

// A strip that lost a patch may happen to be as long as some other scale. This finds the scale of
// another length that it's more like than `rival`, the best of its own length.
fn miscounted_scale(scales: [List<Lab>], colors: [Lab], rival: Int?) -> Int? {
  claim if result is some(scale) {
    0 <= scale < scales.size and scales[scale].size != colors.size
  }

  scale = try likeliest_scale(scales, colors)
  if scales[scale].size == colors.size { return none }
  distance = unlikeness(scales[scale], colors)
  if rival is some(other) and unlikeness(scales[other], colors) - distance < miscount_margin {
    return none
  }

  scale
}

// The rule as README.md words it: at most two thirds as far, and at least 2 units nearer.
spec fn clearly_beats(backward: Units, forward: Units) -> Bool {
  3 * backward.units <= 2 * forward.units and backward.units + 2_000_000 <= forward.units
}

// Matches a strip by its colors alone. `scales` has each scale's targets.
pub fn recognize(scales: [List<Lab>], colors: [Lab]) -> Verdict {
  // Patches are only ever paired with steps one to one.
  claim if result is :matched(fit, _) {
    0 <= fit.scale < scales.size and scales[fit.scale].size == colors.size
  }

  claim if result is :miscounted(scale) {
    0 <= scale < scales.size and scales[scale].size != colors.size
  }

  // A strip is reversed only if that's clearly better than every way to take it as scanned.
  claim if result is :matched(fit, :reversed(_)) {
    fit.average == average_distance(scales[fit.scale], colors.reversed())
      and every targets in scales {
        if targets.size == colors.size {
          clearly_beats(fit.average, average_distance(targets, colors))
        }
      }
  }

  // One that fits some scale to within 2 units as it stands is never reversed.
  claim every targets in scales {
    if targets.size == colors.size and average_distance(targets, colors) < 2 {
      result is not :matched(_, :reversed(_))
    }
  }

  // A strip that isn't reversed goes with its nearest scale, and no scale fits it clearly better
  // backward.
  claim if result is :matched(fit, :as_scanned | :doubtful(_)) {
    fit.average == average_distance(scales[fit.scale], colors) and every targets in scales {
      if targets.size == colors.size {
        fit.average <= average_distance(targets, colors)
          and not clearly_beats(average_distance(targets, colors.reversed()), fit.average)
      }
    }
  }

  // It gets no warning only if backward is at most 1 unit better.
  claim if result is :matched(fit, :as_scanned) {
    every targets in scales {
      if targets.size == colors.size {
        fit.average <= average_distance(targets, colors.reversed()) + 1
      }
    }
  }

  // A reversed one goes with the scale that's then nearest.
  claim if result is :matched(fit, :reversed(_)) {
    every targets in scales {
      if targets.size == colors.size { fit.average <= average_distance(targets, colors.reversed()) }
    }
  }

  // It's matched only if its nearest scale is within 20. Then it always is, unless it's at least
  // 5 units more like a scale of another length.
  claim if best_fit(scales, colors) is some(forward)
      and best_fit(scales, colors.reversed()) is some(backward) {
    nearest = if clearly_beats(backward.average, forward.average) { backward } else { forward }
    match result {
      :matched(fit, _) => fit == nearest and nearest.average <= 20
      :unrecognized => nearest.average > 20
      :miscounted(other) => nearest.average > 20
        or unlikeness(scales[other], colors) + 5 <= unlikeness(scales[nearest.scale], colors)
    }
  }

  // A strip that lost or gained a patch isn't passed off as a scale that it's much less like.
  claim every likely in scales {
    distance = unlikeness(likely, colors)
    has_no_rival = every targets in scales {
      if targets.size == colors.size { unlikeness(targets, colors) >= distance + 5 }
    }

    if distance <= 20 and has_no_rival { result is :miscounted(_) }
  }

  // Nobody is told that perfect work looks like no scale, whichever way they scanned it.
  claim every targets in scales {
    if colors == targets or colors.reversed() == targets { result is not :unrecognized }
  }

  oriented = orient(scales, colors)
  var near: (Fit, Direction)? = none
  if oriented is some((fit, _)) and fit.average <= match_limit { near = oriented }
  if miscounted_scale(scales, colors, near.map(((fit, _)) => fit.scale)) is some(scale) {
    return :miscounted(scale)
  }

  (fit, direction) = near else return :unrecognized
  :matched(fit, direction)
}

// Matches a strip that's labeled with its scale, however far from it the colors are.
pub fn compare_with(scales: [List<Lab>], scale: Int, colors: [Lab]) -> Verdict {
  require 0 <= scale < scales.size
  claim (result is :matched(_, _)) == (scales[scale].size == colors.size)
  claim if result is :matched(fit, _) { fit.scale == scale } else { result == :miscounted(scale) }
  claim if result is :matched(_, direction) {
    (direction is :reversed(_)) == clearly_beats(
      average_distance(scales[scale], colors.reversed()),
      average_distance(scales[scale], colors),
    )
  }

  (fit, direction) = orient(scales[scale..scale + 1], colors) else return :miscounted(scale)
  :matched(Fit { ..fit, scale }, direction)
}
