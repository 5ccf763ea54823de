// Decides whether a strip is one scan, several passes or several pieces.
import ./assignment { Scale }
import ./color { Lab }
import ./matching
import ./passes { best_passes }
import ./pieces { fits_closely, found_by_color, has_one_way }
import ./scans { Scan, is_repeat, labeled_patches, total_difference }
import ./strips { Strip }
import ./verdicts { is_judged, skipped_scale, verdict_for }

pub fn scans_of(strip: Strip, scales: [Scale], targets: [List<Lab>]) -> List<Scan> {
  claim labeled_patches(result) == strip.labeled_patches()
  claim every scan in result { is_judged(scan, scales, targets) }

  spec whole = Scan { strip, verdict: verdict_for(strip, scales, targets) }
  spec is_matched = whole.verdict is :matched(_, _)
  spec is_refused = strip.is_doubled_mid_scan() or skipped_scale(strip, targets) is not none
  spec is_run =
    strip.labels.strip.is_empty() and not is_refused and best_passes(strip, scales, targets) is none

  // Only a run is divided by color, and it is exactly when there's one way. If it matches a scale
  // whole, that way also has to fit clearly better.
  spec is_found = is_run
    and has_one_way(strip, scales, targets)
    and if is_matched {
      found_by_color(strip, scales, targets) is some(pieces)
        and matching.is_clearly_better(
          total_difference(pieces, targets),
          total_difference([whole], targets),
          strip.patches.size,
        )
    }

  claim every scan in result {
    match scan.kind {
      :ordinary => not is_found and (is_matched or not is_run)
      :unmatched_run => is_run and not is_matched and not is_found and scan.strip == strip
      :piece(run_lines) => is_found and run_lines == strip.line_range()
    }
  }

  claim every scan in result {
    if scan.kind is :piece(_) {
      scan.strip.labels.strip.is_empty() and fits_closely(scan.strip.patches, scan.verdict, targets)
    }
  }

  // The best passes are always taken, unless it fits a scale as well whole.
  claim if not is_refused and best_passes(strip, scales, targets) is some(passes) {
    if is_matched and total_difference([whole], targets) <= total_difference(passes, targets) {
      result == [whole]
    } else {
      result == passes
    }
  }

  // Otherwise a strip stays whole, unless its last pass repeats every other.
  claim (result is [only] and only.strip == strip)
    or (every scan in result { scan.kind is :piece(_) })
    or (every pass in result { is_repeat(pass, result[result.size - 1]) })

  // Work that could be graded whole is never cut up into parts that fit no better.
  claim if is_matched and strip.patches.size > 0 {
    result == [whole] or total_difference(result, targets) < total_difference([whole], targets)
  }

  // One that skipped patches, or doubled one partway through a scan, always stays whole.
  claim if is_refused { result is [only] and only.strip == strip }

  verdict = verdict_for(strip, scales, targets)
  undivided: List<Scan> = [Scan { strip, verdict }]
  if strip.is_doubled_mid_scan() or skipped_scale(strip, targets) is not none { return undivided }

  if best_passes(strip, scales, targets) is some(passes) {
    is_better = verdict is not :matched(_, _)
      or total_difference(passes, targets) < total_difference(undivided, targets)
    return if is_better { passes } else { undivided }
  }

  if not strip.labels.strip.is_empty() { return undivided }
  if verdict is not :matched(_, _) {
    return found_by_color(strip, scales, targets)
      else [Scan { strip, verdict, kind: :unmatched_run }]
  }

  // Most strips fit so well that even perfect pieces wouldn't be clearly better.
  difference = total_difference(undivided, targets)
  size = strip.patches.size
  if matching.is_clearly_better(0, difference, size)
      and found_by_color(strip, scales, targets) is some(pieces)
      and matching.is_clearly_better(total_difference(pieces, targets), difference, size) {
    return pieces
  }

  undivided
}
