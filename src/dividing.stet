// Decides whether a strip is one scan, several passes or several pieces.
import ./assignment
import ./color
import ./matching
import ./scans
import ./strips

pub fn scans_of(
  strip: strips.Strip,
  scales: [assignment.Scale],
  targets: [List<color.Lab>],
) -> List<scans.Scan> {
  claim scans.labeled_patches(result) == strip.labeled_patches()
  claim every scan in result { scans.is_judged(scan, scales, targets) }

  spec whole = scans.Scan { strip, verdict: scans.verdict_for(strip, scales, targets) }
  spec is_matched = whole.verdict is :matched(_, _)
  spec is_refused = strip.is_doubled_mid_scan() or scans.skipped_scale(strip, targets) is not none
  spec is_run = strip.labels.strip.is_empty()
    and not is_refused
    and scans.best_passes(strip, scales, targets) is none

  // Only a run is divided by color, and it is exactly when there's one way. If it matches a scale
  // whole, that way also has to fit clearly better.
  spec is_found = is_run
    and scans.has_one_way(strip, scales, targets)
    and if is_matched {
      scans.found_by_color(strip, scales, targets) is some(pieces)
        and matching.is_clearly_better(
          scans.total_difference(pieces, targets),
          scans.total_difference([whole], targets),
          strip.patches.size,
        )
    }

  claim every scan in result {
    match scan.kind {
      :ordinary => not is_found and (is_matched or not is_run)
      :unmatched_run => is_run and not is_matched and not is_found and scan.strip == strip
      :piece(run_lines) => is_found and run_lines == strip.line_range()
    }
  }

  claim every scan in result {
    if scan.kind is :piece(_) {
      scan.strip.labels.strip.is_empty()
        and scans.fits_closely(scan.strip.patches, scan.verdict, targets)
    }
  }

  // The best passes are always taken, unless it fits a scale as well whole.
  claim if not is_refused and scans.best_passes(strip, scales, targets) is some(passes) {
    if is_matched
        and scans.total_difference([whole], targets) <= scans.total_difference(passes, targets) {
      result == [whole]
    } else {
      result == passes
    }
  }

  // Otherwise a strip stays whole, unless its last pass repeats every other.
  claim (result is [only] and only.strip == strip)
    or (every scan in result { scan.kind is :piece(_) })
    or (every pass in result { scans.is_repeat(pass, result[result.size - 1]) })

  // Work that could be graded whole is never cut up into parts that fit no better.
  claim if is_matched and strip.patches.size > 0 {
    result == [whole]
      or scans.total_difference(result, targets) < scans.total_difference([whole], targets)
  }

  // One that skipped patches, or doubled one partway through a scan, always stays whole.
  claim if is_refused { result is [only] and only.strip == strip }

  verdict = scans.verdict_for(strip, scales, targets)
  undivided: List<scans.Scan> = [scans.Scan { strip, verdict }]
  if strip.is_doubled_mid_scan() or scans.skipped_scale(strip, targets) is not none {
    return undivided
  }

  if scans.best_passes(strip, scales, targets) is some(passes) {
    is_better = verdict is not :matched(_, _)
      or scans.total_difference(passes, targets) < scans.total_difference(undivided, targets)
    return if is_better { passes } else { undivided }
  }

  if not strip.labels.strip.is_empty() { return undivided }
  if verdict is not :matched(_, _) {
    return scans.found_by_color(strip, scales, targets)
      else [scans.Scan { strip, verdict, kind: :unmatched_run }]
  }

  // Most strips fit so well that even perfect pieces wouldn't be clearly better.
  difference = scans.total_difference(undivided, targets)
  size = strip.patches.size
  if matching.is_clearly_better(0, difference, size)
      and scans.found_by_color(strip, scales, targets) is some(pieces)
      and matching.is_clearly_better(scans.total_difference(pieces, targets), difference, size) {
    return pieces
  }

  undivided
}
